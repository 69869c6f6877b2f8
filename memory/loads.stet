// Writes dots to a slot, and says which slots have to be off the screen meanwhile.

part of memory

// The slots that a load could change, which no cell may show until it's over.
data Risk { slot: Slot, spill: Slot? }

// A stray pulse makes a run one byte longer, and nothing can tell until that byte has landed. So a
// load that writes a slot's last row may spill into the next slot.
fn Risk.new(slot: Slot, writes_last_row: Bool) -> Risk {
  Risk { slot, spill: if writes_last_row { (slot + 1) % slot_count } else { none } }
}

fn Risk.mark(self, edit is_waiting: [Bool; slot_count]) {
  is_waiting[@slot] = true
  if @spill is some(next) { is_waiting[next] = true }
}

fn Risk.is_shown_by(self, cells: [Code; cell_count]) -> Bool {
  cells.has(Code(@slot)) or (@spill is some(next) and cells.has(Code(next)))
}

fn Memory.risk_of_loading(self, slot: Slot, bitmap: Bitmap) -> Risk {
  keeps_last_row = @slots[slot] is some(loaded) and loaded.rows[last_row] == bitmap.rows[last_row]
  Risk(slot, writes_last_row: not keeps_last_row)
}

// Whether no cell shows anything that this load could change.
fn Memory.can_load(self, slot: Slot, bitmap: Bitmap) -> Bool {
  not @risk_of_loading(slot, bitmap).is_shown_by(@cells)
}

// Writes one run, from the first row that differs to the last.
fn Memory.load_slot(edit self, slot: Slot, bitmap: Bitmap) {
  proved require @is_between_runs() and @can_load(slot, bitmap)
  claim if succeeds { @is_between_runs() and @slots[slot] == bitmap }
  claim if fails { @slots == old @slots }
  claim @cells == old @cells
  claim every other in 0..slot_count { other == slot or @slots[other] == (old @slots)[other] }
  claim before Bus.write(_, at, _) { at is :pattern(_) }

  var start = 0, end = rows_per_slot
  if @slots[slot] is some(loaded) {
    while start < end and loaded.rows[start] == bitmap.rows[start] {
      invariant every row in 0..start { loaded.rows[row] == bitmap.rows[row] }

      start += 1
    }

    while start < end and loaded.rows[end - 1] == bitmap.rows[end - 1] {
      invariant every row in end..rows_per_slot { loaded.rows[row] == bitmap.rows[row] }

      end -= 1
    }
  }

  @write_rows(slot, bitmap, start, end)
}

// Gives a slot this bitmap in one run. The rows outside `first..end` have to be right already.
fn Memory.write_rows(edit self, slot: Slot, bitmap: Bitmap, first: Int, end: Int) {
  proved require 0 <= first <= end <= rows_per_slot and @is_between_runs()
  proved require not @cells.has(Code(slot))
    and not (first < end == rows_per_slot and @cells.has(Code((slot + 1) % slot_count)))
  proved require every row in 0..rows_per_slot {
    first <= row < end or (@slots[slot] is some(loaded) and loaded.rows[row] == bitmap.rows[row])
  }

  claim if succeeds { @is_between_runs() and @slots[slot] == bitmap }
  claim if fails { @slots == old @slots }
  claim @cells == old @cells
  claim every other in 0..slot_count { other == slot or @slots[other] == (old @slots)[other] }
  claim before Bus.write(_, at, _) { at is :pattern(_) }
  claim if succeeds {
    every row in first..end { was_written(row_address(slot, row)) }
  }

  // The status can't be checked at the last row of every other slot, so a run can't begin there.
  var start = first
  if start == last_row and not row_address(slot, last_row).can_check() { start -= 1 }

  for row in start..end {
    // Without these and the steps below, the proof takes a long search, which an install may not
    // make.
    invariant @bus.is_tracking() and @has_true_cells()
    invariant every done in start..row { was_written(row_address(slot, done)) }
    invariant every index in 0..64 {
      @chip().patterns[index]
        == if slot * rows_per_slot + start <= index < slot * rows_per_slot + row {
          bitmap.rows[index - slot * rows_per_slot]
        } else {
          (old self).chip().patterns[index]
        }
    }

    invariant if row == start {
      @bus.cursor.can_check()
    } else {
      @bus.cursor == row_address(slot, row - 1).next()
    }

    @write_row(slot * rows_per_slot + row, bitmap.rows[row])
  }

  // Nor can one end there. Writing that row again could spill, so it's skipped.
  if not @bus.cursor.can_check() { @bus.skip() }
  @slots[slot] = bitmap
  prove @has_true_slot(slot)
  prove every other in 0..slot_count { other == slot or @has_true_slot(other) }
}

// This is the only function that writes to a slot.
fn Memory.write_row(edit self, row: PatternRow, dots: Row) {
  // A slot is never redefined while a cell shows it, even if a stray pulse adds a byte to the run.
  proved require every code in @cells {
    Int(code) != row / rows_per_slot and Int(code) != (row + 1) / rows_per_slot % slot_count
  }

  proved require @bus.is_tracking() and @has_true_cells()
  proved require address.can_reach(@bus.cursor, :pattern(row))

  @bus.write(:pattern(row), dots)
}
