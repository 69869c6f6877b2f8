// Keeps a record of what the controller holds. This file resets it and writes cells, and each other
// job is a part.

part memory/loads, memory/mends, memory/readbacks, memory/updates

import ./address {
  Address, Cell, PatternRow, Slot, cell_count, parking_place, row_address, rows_per_slot,
  slot_count,
}
import ./bitmap { Bitmap, Row }
import ./bus { Bus, Fault, was_read_back }
import ./controller { Controller }
import ./damage { Damage }
import ./doubts { Doubts }
import ./pins { Pins }
import ./plan
import ./wire { Wire }

// What a cell holds: a slot's number, or a letter of the fixed alphabet. The controller also shows
// the slots for 8 to 15, so those are ruled out.
pub type Code = u8 where it < slot_count or it >= ' '

const blank: Code = ' '
const last_row = rows_per_slot - 1

// A slot's bitmap only matters if some cell has its code.
pub data Picture { cells: [Code; cell_count], slots: [Bitmap; slot_count] }

// The record can't be trusted at first, or after a fault, until `reset` has succeeded.
pub type Memory {
  bus: Bus,
  pub readonly cells: [Code; cell_count] = [blank; cell_count],
  // A slot is none until it's first loaded.
  pub readonly slots: [Bitmap?; slot_count] = [none; slot_count],
  pub readonly doubts: Doubts = Doubts(),
}

pub fn Memory.new() -> Memory { Memory { bus: Bus() } }

// Blanks every cell. Each slot that's in doubt is then loaded and read again, before an update can
// give it other dots.
pub fn Memory.reset(edit self) fails Fault {
  claim if succeeds { @is_between_runs() }
  claim @doubts.follow_from(old @doubts)

  self = Memory { bus: bus.reset(), doubts: @doubts }
  for slot in 0..slot_count {
    some(bitmap) = @doubts.bitmaps[slot] else continue
    @load_slot(slot, bitmap)
    _ = @doubts.read_slot(edit @bus, slot, bitmap)
  }
}

fn Memory.write_cells(edit self, wanted: [Code; cell_count]) {
  proved require @is_between_runs()
  claim if succeeds { @cells == wanted and @is_between_runs() }
  claim @slots == old @slots
  claim before Bus.write(_, at, byte) {
    at is :text(cell) and byte == wanted[cell] and old @cells != wanted
  }

  if @cells != wanted { @write_stale_cells(wanted, is_wrong: [false; cell_count]) }
}

// Writes the cells that differ from the record, and those where the record is known to be wrong.
fn Memory.write_stale_cells(edit self, wanted: [Code; cell_count], is_wrong: [Bool; cell_count]) {
  proved require @is_between_runs()
  claim if succeeds { @cells == wanted and @is_between_runs() }
  claim @slots == old @slots
  claim before Bus.write(_, at, byte) { at is :text(cell) and byte == wanted[cell] }
  claim if succeeds {
    every cell in 0..cell_count {
      if is_wrong[cell] { was_written(:text(cell)) }
    }
  }

  var is_stale = [false; cell_count]
  for cell in 0..cell_count {
    is_stale[cell] = is_wrong[cell] or @cells[cell] != wanted[cell]
  }

  route = plan.cheapest(@bus.cursor, is_stale)
  for at, cell in route.cells() {
    invariant @is_true()
    invariant @bus.cursor == plan.cursor_after(old @bus.cursor, route.cells()[..at])
    invariant every other in 0..cell_count {
      @cells[other] == wanted[other] or route.cells()[at..].has(other)
    }

    invariant every done in route.cells()[..at] { was_written(:text(done)) }

    @bus.write(:text(cell), wanted[cell])
    @cells[cell] = wanted[cell]
  }
}

// Returns as much of the wanted text as can be shown without the waiting slots. A cell that's to
// show one of them stays as it is for now, or goes blank if it's showing one already.
fn without_slots(
  wanted: [Code; cell_count],
  current: [Code; cell_count],
  is_waiting: [Bool; slot_count],
) -> [Code; cell_count] {
  claim every cell, code in result {
    not uses_any(code, is_waiting)
      and (code == wanted[cell]
        or code == current[cell]
        or (code == blank
          and uses_any(wanted[cell], is_waiting)
          and uses_any(current[cell], is_waiting)))
  }

  var codes = wanted
  for cell in 0..cell_count {
    if uses_any(wanted[cell], is_waiting) {
      codes[cell] = if uses_any(current[cell], is_waiting) { blank } else { current[cell] }
    }
  }

  codes
}

fn uses_any(code: Code, slots: [Bool; slot_count]) -> Bool { code < slot_count and slots[code] }

spec fn Memory.chip(self) -> Controller { @bus.wire.chip }

// Every cell has the picture's code, and every slot that's shown has the picture's bitmap.
pub spec fn Memory.holds(self, picture: Picture) -> Bool {
  @cells == picture.cells and every code in @cells {
    if code < slot_count { @slots[code] == picture.slots[code] }
  }
}

// The same is true of the controller, whose second line begins at 0x40.
pub spec fn Memory.has_sent(self, picture: Picture) -> Bool {
  every cell, code in picture.cells {
    @chip().text[if cell < 40 { cell } else { cell - 40 + 0x40 }] == code
      and if code < slot_count {
        every row, dots in picture.slots[code].rows { @chip().patterns[code * 8 + row] == dots }
      }
  }
}

spec fn was_written(at: Address) -> Bool {
  any Bus.write(_, to, _) returned _ { to == at }
}

pub spec fn Memory.is_between_runs(self) -> Bool { @is_true() and @bus.cursor.can_check() }

// The record is what the bytes that were sent have left in the controller.
spec fn Memory.is_true(self) -> Bool {
  @bus.is_tracking() and @has_true_cells() and every slot in 0..slot_count { @has_true_slot(slot) }
}

// The two lines are at 0x00 to 0x27 and 0x40 to 0x67, and nothing is written outside them.
spec fn Memory.has_true_cells(self) -> Bool {
  every index, code in @chip().text {
    code
      == if index < 0x28 {
        @cells[index]
      } else if 0x40 <= index < 0x68 {
        @cells[index - 0x40 + 40]
      } else {
        blank
      }
  }
}

spec fn Memory.has_true_slot(self, slot: Slot) -> Bool {
  if @slots[slot] is some(loaded) {
    every row in 0..rows_per_slot {
      @chip().patterns[slot * rows_per_slot + row] == loaded.rows[row]
    }
  }
}
