// The bytes that a readback has found wrong.

import ./address { cell_count, rows_per_slot, slot_count }

pub data Damage {
  cells: [Bool; cell_count] = [false; cell_count],
  slots: [[Bool; rows_per_slot]; slot_count] = [[false; rows_per_slot]; slot_count],
}

pub fn Damage.is_empty(self) -> Bool {
  claim result == (not @cells.has(true) and every rows in @slots { not rows.has(true) })

  not @cells.has(true) and @slots.all(rows => not rows.has(true))
}

// Returns how many cells and slots have a wrong byte.
pub fn Damage.count(self) -> Int {
  @cells.count(is_wrong => is_wrong) + @slots.count(rows => rows.has(true))
}

// Whether some byte is wrong in both.
pub fn Damage.overlaps(self, other: Damage) -> Bool {
  claim result == @shares_a_byte_with(other)

  for cell in 0..cell_count {
    if @cells[cell] and other.cells[cell] { return true }
  }

  for slot in 0..slot_count {
    for row in 0..rows_per_slot {
      if @slots[slot][row] and other.slots[slot][row] { return true }
    }
  }

  false
}

pub fn Damage.add(edit self, other: Damage) {
  claim is_union(@cells, old @cells, other.cells)
  claim every slot, rows in @slots { is_union(rows, (old @slots)[slot], other.slots[slot]) }
  claim if not (other.is_empty() or (old self).shares_a_byte_with(other)) {
    @right_bytes() < (old self).right_bytes()
  }

  mark(edit @cells, other.cells)
  for slot in 0..slot_count {
    invariant @right_bytes() <= (old self).right_bytes()
    invariant if adds_to(old @cells, other.cells)
        or any done in 0..slot { adds_to((old @slots)[done], other.slots[done]) } {
      @right_bytes() < (old self).right_bytes()
    }

    mark(edit @slots[slot], other.slots[slot])
  }
}

fn mark(edit is_wrong: [Bool], more: [Bool]) {
  proved require is_wrong.size == more.size
  claim is_union(is_wrong, old is_wrong, more)
  claim right_in(is_wrong) <= right_in(old is_wrong)
  claim if adds_to(old is_wrong, more) { right_in(is_wrong) < right_in(old is_wrong) }

  for at, is_marked in more {
    if is_marked { is_wrong[at] = true }
  }
}

pub spec fn Damage.shares_a_byte_with(self, other: Damage) -> Bool {
  (any cell, is_wrong in @cells { is_wrong and other.cells[cell] }) or any slot, rows in @slots {
    any row, is_wrong in rows { is_wrong and other.slots[slot][row] }
  }
}

pub spec fn Damage.right_bytes(self) -> Int {
  right_in(@cells) + @slots.sum(rows => right_in(rows))
}

spec fn right_in(is_wrong: [Bool]) -> Int { is_wrong.count(flag => not flag) }

spec fn is_union(both: [Bool], first: [Bool], second: [Bool]) -> Bool {
  both.size == first.size == second.size
    and every at, flag in both { flag == (first[at] or second[at]) }
}

spec fn adds_to(is_wrong: [Bool], more: [Bool]) -> Bool {
  any at, flag in more { flag and is_wrong.get(at) == false }
}
