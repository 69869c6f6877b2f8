// Rewrites the bytes that a readback has found wrong, with no reset.

part of memory

// Rewrites the wrong bytes. A slot is taken off the screen for that, as it is for any other load.
fn Memory.mend(edit self, damage: Damage) {
  proved require @is_between_runs()
  claim if succeeds {
    @is_between_runs() and @cells == old @cells and @slots == old @slots
  }

  claim if fails { Bus.check failed _ }
  claim @doubts == old @doubts

  // Every wrong byte is written again.
  claim if succeeds {
    every cell in 0..cell_count {
      if damage.cells[cell] { was_written(:text(cell)) }
    }
  }

  claim if succeeds { @has_rewritten_slots(slot_count, damage) }

  // A cell only gets the code that it should have, or a blank while its slot is at risk. Nothing is
  // reset or cleared.
  claim never uses Pins.set except [Bus.write, Bus.skip]
  claim before Bus.write(_, at, byte) {
    if at is :text(cell) {
      byte == (old @cells)[cell] or (byte == blank and is_hidden_by(damage, (old @cells)[cell]))
    }
  }

  claim before Memory.write_rows(_, slot, bitmap, _, _) {
    damage.slots[slot].has(true) and (old @slots)[slot] == bitmap
  }

  // The wrong cells go first, since an upset can make one show any slot.
  wanted = @cells
  is_waiting = slots_at_risk_from(damage)
  @write_stale_cells(without_slots(wanted, wanted, is_waiting), damage.cells)

  for slot, is_wrong in damage.slots {
    invariant @is_between_runs() and @slots == old @slots
    invariant @cells == without_slots(wanted, wanted, is_waiting)
    invariant @has_rewritten_slots(slot, damage)

    some(loaded) = @slots[slot] else continue
    first = is_wrong.find(true) else continue
    last = is_wrong.find_last_where(row => row) else continue
    @write_rows(slot, loaded, first, last + 1)
  }

  @write_cells(wanted)
}

// Returns which slots could be changed by rewriting the wrong rows.
fn slots_at_risk_from(damage: Damage) -> [Bool; slot_count] {
  claim every slot, is_at_risk in result { is_at_risk == is_hidden_by(damage, Code(slot)) }

  var is_waiting = [false; slot_count]
  for slot, is_wrong in damage.slots {
    if is_wrong.has(true) {
      Risk(slot, writes_last_row: is_wrong[last_row]).mark(edit is_waiting)
    }
  }

  is_waiting
}

// This code shows a wrong slot, or the slot after one whose last row is wrong.
spec fn is_hidden_by(damage: Damage, code: Code) -> Bool {
  code < slot_count
    and (damage.slots[code].has(true)
      or damage.slots[(Int(code) + slot_count - 1) % slot_count][last_row])
}

spec fn Memory.has_rewritten_slots(self, count: Int, damage: Damage) -> Bool {
  every slot in 0..slot_count {
    every row in 0..rows_per_slot {
      if slot < count and @slots[slot] is not none and damage.slots[slot][row] {
        was_written(row_address(slot, row))
      }
    }
  }
}
