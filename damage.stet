// The bytes that a readback has found wrong.

import ./address { cell_count, rows_per_slot, slot_count }

pub data Damage {
  cells: [Bool; cell_count] = [false; cell_count],
  slots: [[Bool; rows_per_slot]; slot_count] = [[false; rows_per_slot]; slot_count],
}

pub fn Damage.is_empty(self) -> Bool { self == Damage {} }

// Returns how many cells and slots have a wrong byte.
pub fn Damage.count(self) -> Int {
  @cells.count(is_wrong => is_wrong) + @slots.count(rows => rows.has(true))
}
