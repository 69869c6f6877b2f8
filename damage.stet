// The bytes that a readback has found wrong.

import ./address { cell_count, rows_per_slot, slot_count }

pub data Damage {
  cells: [Bool; cell_count] = [false; cell_count],
  slots: [[Bool; rows_per_slot]; slot_count] = [[false; rows_per_slot]; slot_count],
}

pub fn Damage.is_empty(self) -> Bool { self == Damage {} }

// Returns how many cells and slots have a wrong byte.
pub fn Damage.count(self) -> Int {
  @cells.count(is_wrong => is_wrong) + @slots.count(rows => rows.has(true))
}

// Whether some byte is wrong in both.
pub fn Damage.overlaps(self, other: Damage) -> Bool {
  for cell in 0..cell_count {
    if @cells[cell] and other.cells[cell] { return true }
  }

  for slot in 0..slot_count {
    for row in 0..rows_per_slot {
      if @slots[slot][row] and other.slots[slot][row] { return true }
    }
  }

  false
}

pub fn Damage.add(edit self, other: Damage) {
  for cell in 0..cell_count {
    if other.cells[cell] { @cells[cell] = true }
  }

  for slot in 0..slot_count {
    for row in 0..rows_per_slot {
      if other.slots[slot][row] { @slots[slot][row] = true }
    }
  }
}
