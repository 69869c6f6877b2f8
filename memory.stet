// Keeps a record of what the controller holds, and sends the differences from a new picture.

import ./address {
  Address, Cell, PatternRow, Slot, cell_count, parking_place, row_address, rows_per_slot,
  slot_count,
}
import ./bitmap { Bitmap, Row }
import ./bus { Bus, Fault, was_read_back }
import ./controller { Controller }
import ./damage { Damage }
import ./doubts { Doubts }
import ./pins { Pins }
import ./plan
import ./wire { Wire }

// What a cell holds: a slot's number, or a letter of the fixed alphabet. The controller also shows
// the slots for 8 to 15, so those are ruled out.
pub type Code = u8 where it < slot_count or it >= ' '

const blank: Code = ' '
const last_row = rows_per_slot - 1

// A slot's bitmap only matters if some cell has its code.
pub data Picture { cells: [Code; cell_count], slots: [Bitmap; slot_count] }

// The record can't be trusted at first, or after a fault, until `reset` has succeeded.
pub type Memory {
  bus: Bus,
  pub readonly cells: [Code; cell_count] = [blank; cell_count],
  // A slot is none until it's first loaded.
  pub readonly slots: [Bitmap?; slot_count] = [none; slot_count],
  pub readonly doubts: Doubts = Doubts(),
}

pub fn Memory.new() -> Memory { Memory { bus: Bus() } }

// Blanks every cell. Each slot that's in doubt is then loaded and read again, before an update can
// give it other dots.
pub fn Memory.reset(edit self) fails Fault {
  claim if succeeds { @is_between_runs() }
  claim @doubts.follow_from(old @doubts)

  self = Memory { bus: bus.reset(), doubts: @doubts }
  for slot in 0..slot_count {
    some(bitmap) = @doubts.bitmaps[slot] else continue
    @load_slot(slot, bitmap)
    _ = @doubts.read_slot(edit @bus, slot, bitmap)
  }
}

pub fn Memory.update(edit self, picture: Picture) fails Fault {
  proved require @is_between_runs()
  claim if succeeds { @holds(picture) and @is_between_runs() }
  claim if succeeds { wire.has_seen_both_levels() }
  claim @doubts == old @doubts

  // The pins are tested after the last write.
  claim if succeeds {
    after Bus.write(_, _, _) returned _ { Bus.test_pins returned _ }
  }

  // Nothing is written if nothing has changed, and no slot is loaded unless it has to be.
  claim before Bus.write(_, _, _) { not (old self).holds(picture) }
  claim before Memory.load_slot(_, slot, _) { (old self).lacks(slot, picture) }

  // A cell only gets its old code or its new one, or a blank if neither can be shown for now.
  claim before Bus.write(_, at, byte) {
    if at is :text(cell) { (old self).may_pass_through(cell, byte, picture) }
  }

  // Noise may have struck since the last update, and then the first write could land anywhere.
  @bus.check()
  if @bus.cursor == parking_place and not @has_changes(picture) { return }

  @load_hidden_slots(picture)

  // The loads that remain could change slots that are on the screen, so those cells have to be
  // rewritten first.
  is_waiting = @slots_at_risk(picture)

  // The loads so far have put no other slot at risk.
  prove every slot in 0..slot_count {
    if is_waiting[slot] { (old self).must_hide(Code(slot), picture) }
  }

  if is_waiting.has(true) {
    @write_cells(without_slots(picture.cells, @cells, is_waiting))

    // Now nothing on the screen is in the way.
    prove every slot in 0..slot_count {
      if @needs_loading(slot, picture) { @can_load(slot, picture.slots[slot]) }
    }

    @load_hidden_slots(picture)
  }

  @write_cells(picture.cells)
  @bus.test_pins()
}

// Mends any setting or byte that has changed, and returns how many cells and slots were wrong. It
// fails unless the controller then holds all that the record says.
pub fn Memory.read_back(edit self) -> Int fails Fault {
  proved require @is_between_runs()

  // Only a mend writes, and only after a reading that found something wrong.
  claim never uses Pins.set except [Bus.renew_settings, Memory.find_damage, Memory.mend]
  claim before Memory.mend(_, damage) {
    not damage.is_empty() and last Memory.find_damage returned found and found == damage
  }

  claim if succeeds { @is_between_runs() and Bus.renew_settings returned _ }
  claim if succeeds { @cells == old @cells and @slots == old @slots }
  claim if succeeds { last Memory.find_damage returned found and found.is_empty() }

  claim if succeeds {
    after Memory.find_damage(_) returned found {
      found.is_empty() or Memory.mend(_, found) returned _
    }
  }

  // It leaves no slot in doubt, and never ends a doubt by reading other dots.
  claim if succeeds {
    @doubts.are_settled() and (old @doubts).can_settle(old @slots)
  }

  // Apart from such a doubt, wrong bytes only make it fail if one of them is wrong again after its
  // mend.
  claim if fails and (old @doubts).can_settle(old @slots) {
    Bus.check failed _ or (last Memory.find_damage returned found and was_mended_before(found))
  }

  claim if succeeds {
    result
      == range_list(0, cell_count).count(cell => was_cell_mended(cell))
        + range_list(0, slot_count).count(slot => was_slot_mended(slot))
  }

  if not @doubts.can_settle(@slots) { fail :wrong_memory }

  @bus.renew_settings()

  // Each reading after the first checks a mend. Noise comes in bursts, so it may also find a byte
  // that has only just gone wrong, which gets a mend of its own. No byte gets two.
  var mended = Damage {}
  loop {
    decreases mended.right_bytes()
    invariant @is_between_runs() and @cells == old @cells and @slots == old @slots
    invariant @doubts.can_settle(@slots)
    invariant every cell, is_wrong in mended.cells { is_wrong == was_cell_mended(cell) }
    invariant every slot, rows in mended.slots {
      every row, is_wrong in rows { is_wrong == was_row_mended(slot, row) }
    }

    damage = @find_damage()
    if damage.is_empty() {
      prove mended.cells == range_list(0, cell_count).map(cell => was_cell_mended(cell))
      prove every slot in 0..slot_count { mended.slots[slot].has(true) == was_slot_mended(slot) }
      prove mended.slots.map(rows => rows.has(true))
        == range_list(0, slot_count).map(slot => was_slot_mended(slot))
      prove mended.cells.count(is_wrong => is_wrong)
        == range_list(0, cell_count).count(cell => was_cell_mended(cell))
      prove mended.slots.count(rows => rows.has(true))
        == range_list(0, slot_count).count(slot => was_slot_mended(slot))
      return mended.count()
    }

    if damage.overlaps(mended) { fail :wrong_memory }

    @mend(damage)
    mended.add(damage)
  }
}

// Compares every cell and loaded slot with the record.
fn Memory.find_damage(edit self) -> Damage {
  proved require @is_between_runs() and @doubts.can_settle(@slots)
  claim if succeeds {
    every slot, rows in result.slots {
      @doubts.bitmaps[slot] == if rows.has(true) { @slots[slot] } else { none }
    }
  }

  claim if succeeds { @is_between_runs() }
  claim @cells == old @cells and @slots == old @slots
  claim Wire.write never called
  claim if succeeds {
    every slot, rows in result.slots { @slots[slot] is not none or not rows.has(true) }
  }

  claim if fails { Bus.check failed _ }
  claim if succeeds {
    was_read_back(:text(0), @cells, result.cells) and @has_read_slots(slot_count, result)
  }

  var damage = Damage {}
  for slot in 0..slot_count {
    some(loaded) = @slots[slot] else continue
    damage.slots[slot] = @doubts.read_slot(edit @bus, slot, loaded)
  }

  @bus.read_back(:text(0), @cells, edit damage.cells)
  @bus.test_pins()
  damage
}

// Rewrites the wrong bytes. A slot is taken off the screen for that, as it is for any other load.
fn Memory.mend(edit self, damage: Damage) {
  proved require @is_between_runs()
  claim if succeeds {
    @is_between_runs() and @cells == old @cells and @slots == old @slots
  }

  claim if fails { Bus.check failed _ }
  claim @doubts == old @doubts

  // Every wrong byte is written again.
  claim if succeeds {
    every cell in 0..cell_count {
      if damage.cells[cell] { was_written(:text(cell)) }
    }
  }

  claim if succeeds { @has_rewritten_slots(slot_count, damage) }

  // A cell only gets the code that it should have, or a blank while its slot is at risk. Nothing is
  // reset or cleared.
  claim never uses Pins.set except [Bus.write, Bus.skip]
  claim before Bus.write(_, at, byte) {
    if at is :text(cell) {
      byte == (old @cells)[cell] or (byte == blank and is_hidden_by(damage, (old @cells)[cell]))
    }
  }

  claim before Memory.write_rows(_, slot, bitmap, _, _) {
    damage.slots[slot].has(true) and (old @slots)[slot] == bitmap
  }

  // The wrong cells go first, since an upset can make one show any slot.
  wanted = @cells
  is_waiting = slots_at_risk_from(damage)
  @write_stale_cells(without_slots(wanted, wanted, is_waiting), damage.cells)

  for slot, is_wrong in damage.slots {
    invariant @is_between_runs() and @slots == old @slots
    invariant @cells == without_slots(wanted, wanted, is_waiting)
    invariant @has_rewritten_slots(slot, damage)

    some(loaded) = @slots[slot] else continue
    first = is_wrong.find(true) else continue
    last = is_wrong.find_last_where(row => row) else continue
    @write_rows(slot, loaded, first, last + 1)
  }

  @write_cells(wanted)
}

// Returns which slots could be changed by rewriting the wrong rows.
fn slots_at_risk_from(damage: Damage) -> [Bool; slot_count] {
  claim every slot, is_at_risk in result { is_at_risk == is_hidden_by(damage, Code(slot)) }

  var is_waiting = [false; slot_count]
  for slot, is_wrong in damage.slots {
    if is_wrong.has(true) {
      Risk(slot, writes_last_row: is_wrong[last_row]).mark(edit is_waiting)
    }
  }

  is_waiting
}

// Returns as much of the wanted text as can be shown without the waiting slots. A cell that's to
// show one of them stays as it is for now, or goes blank if it's showing one already.
fn without_slots(
  wanted: [Code; cell_count],
  current: [Code; cell_count],
  is_waiting: [Bool; slot_count],
) -> [Code; cell_count] {
  claim every cell, code in result {
    not uses_any(code, is_waiting)
      and (code == wanted[cell]
        or code == current[cell]
        or (code == blank
          and uses_any(wanted[cell], is_waiting)
          and uses_any(current[cell], is_waiting)))
  }

  var codes = wanted
  for cell in 0..cell_count {
    if uses_any(wanted[cell], is_waiting) {
      codes[cell] = if uses_any(current[cell], is_waiting) { blank } else { current[cell] }
    }
  }

  codes
}

fn uses_any(code: Code, slots: [Bool; slot_count]) -> Bool { code < slot_count and slots[code] }

fn Memory.has_changes(self, picture: Picture) -> Bool {
  @cells != picture.cells
    or @cells.any(code => code < slot_count and @slots[code] != picture.slots[code])
}

fn Memory.needs_loading(self, slot: Slot, picture: Picture) -> Bool {
  @slots[slot] != picture.slots[slot] and picture.cells.has(Code(slot))
}

// The slots that a load could change, which no cell may show until it's over.
data Risk { slot: Slot, spill: Slot? }

// A stray pulse makes a run one byte longer, and nothing can tell until that byte has landed. So a
// load that writes a slot's last row may spill into the next slot.
fn Risk.new(slot: Slot, writes_last_row: Bool) -> Risk {
  Risk { slot, spill: if writes_last_row { (slot + 1) % slot_count } else { none } }
}

fn Risk.mark(self, edit is_waiting: [Bool; slot_count]) {
  is_waiting[@slot] = true
  if @spill is some(next) { is_waiting[next] = true }
}

fn Risk.is_shown_by(self, cells: [Code; cell_count]) -> Bool {
  cells.has(Code(@slot)) or (@spill is some(next) and cells.has(Code(next)))
}

fn Memory.risk_of_loading(self, slot: Slot, bitmap: Bitmap) -> Risk {
  keeps_last_row = @slots[slot] is some(loaded) and loaded.rows[last_row] == bitmap.rows[last_row]
  Risk(slot, writes_last_row: not keeps_last_row)
}

// Returns which slots could be changed by the loads that are still to be done.
fn Memory.slots_at_risk(self, picture: Picture) -> [Bool; slot_count] {
  claim every slot, is_at_risk in result { is_at_risk == @must_hide(Code(slot), picture) }

  var is_waiting = [false; slot_count]
  for slot in 0..slot_count {
    if @needs_loading(slot, picture) {
      @risk_of_loading(slot, picture.slots[slot]).mark(edit is_waiting)
    }
  }

  is_waiting
}

// Whether no cell shows anything that this load could change.
fn Memory.can_load(self, slot: Slot, bitmap: Bitmap) -> Bool {
  not @risk_of_loading(slot, bitmap).is_shown_by(@cells)
}

fn Memory.load_hidden_slots(edit self, picture: Picture) {
  proved require @is_between_runs()
  claim if succeeds { @is_between_runs() }
  claim if succeeds {
    every slot in 0..slot_count { @is_loaded_or_blocked(slot, old self, picture) }
  }

  claim @cells == old @cells
  claim every slot in 0..slot_count {
    @slots[slot] == (old @slots)[slot] or not @needs_loading(slot, picture)
  }

  claim before Memory.load_slot(_, slot, _) { (old self).lacks(slot, picture) }
  claim before Bus.write(_, at, _) { at is :pattern(_) and not (old self).holds(picture) }

  for slot in 0..slot_count {
    // The prover can find the last three by itself, but it takes half a minute.
    invariant @is_between_runs()
    invariant @cells == old @cells
    invariant every other in slot..slot_count { @slots[other] == (old @slots)[other] }
    invariant every other in 0..slot {
      @is_loaded_or_blocked(other, old self, picture)
        and (@slots[other] == (old @slots)[other] or @slots[other] == picture.slots[other])
    }

    if @needs_loading(slot, picture) and @can_load(slot, picture.slots[slot]) {
      @load_slot(slot, picture.slots[slot])
    }
  }
}

// Writes one run, from the first row that differs to the last.
fn Memory.load_slot(edit self, slot: Slot, bitmap: Bitmap) {
  proved require @is_between_runs() and @can_load(slot, bitmap)
  claim if succeeds { @is_between_runs() and @slots[slot] == bitmap }
  claim if fails { @slots == old @slots }
  claim @cells == old @cells
  claim every other in 0..slot_count { other == slot or @slots[other] == (old @slots)[other] }
  claim before Bus.write(_, at, _) { at is :pattern(_) }

  var start = 0, end = rows_per_slot
  if @slots[slot] is some(loaded) {
    while start < end and loaded.rows[start] == bitmap.rows[start] {
      invariant every row in 0..start { loaded.rows[row] == bitmap.rows[row] }

      start += 1
    }

    while start < end and loaded.rows[end - 1] == bitmap.rows[end - 1] {
      invariant every row in end..rows_per_slot { loaded.rows[row] == bitmap.rows[row] }

      end -= 1
    }
  }

  @write_rows(slot, bitmap, start, end)
}

// Gives a slot this bitmap in one run. The rows outside `first..end` have to be right already.
fn Memory.write_rows(edit self, slot: Slot, bitmap: Bitmap, first: Int, end: Int) {
  proved require 0 <= first <= end <= rows_per_slot and @is_between_runs()
  proved require not @cells.has(Code(slot))
    and not (first < end == rows_per_slot and @cells.has(Code((slot + 1) % slot_count)))
  proved require every row in 0..rows_per_slot {
    first <= row < end or (@slots[slot] is some(loaded) and loaded.rows[row] == bitmap.rows[row])
  }

  claim if succeeds { @is_between_runs() and @slots[slot] == bitmap }
  claim if fails { @slots == old @slots }
  claim @cells == old @cells
  claim every other in 0..slot_count { other == slot or @slots[other] == (old @slots)[other] }
  claim before Bus.write(_, at, _) { at is :pattern(_) }
  claim if succeeds {
    every row in first..end { was_written(row_address(slot, row)) }
  }

  // The status can't be checked at the last row of every other slot, so a run can't begin there.
  var start = first
  if start == last_row and not row_address(slot, last_row).can_check() { start -= 1 }

  for row in start..end {
    // Without these and the steps below, the proof takes a long search, which an install may not
    // make.
    invariant @bus.is_tracking() and @has_true_cells()
    invariant every done in start..row { was_written(row_address(slot, done)) }
    invariant every index in 0..64 {
      @chip().patterns[index]
        == if slot * rows_per_slot + start <= index < slot * rows_per_slot + row {
          bitmap.rows[index - slot * rows_per_slot]
        } else {
          (old self).chip().patterns[index]
        }
    }

    invariant if row == start {
      @bus.cursor.can_check()
    } else {
      @bus.cursor == row_address(slot, row - 1).next()
    }

    @write_row(slot * rows_per_slot + row, bitmap.rows[row])
  }

  // Nor can one end there. Writing that row again could spill, so it's skipped.
  if not @bus.cursor.can_check() { @bus.skip() }
  @slots[slot] = bitmap
  prove @has_true_slot(slot)
  prove every other in 0..slot_count { other == slot or @has_true_slot(other) }
}

// This is the only function that writes to a slot.
fn Memory.write_row(edit self, row: PatternRow, dots: Row) {
  // A slot is never redefined while a cell shows it, even if a stray pulse adds a byte to the run.
  proved require every code in @cells {
    Int(code) != row / rows_per_slot and Int(code) != (row + 1) / rows_per_slot % slot_count
  }

  proved require @bus.is_tracking() and @has_true_cells()
  proved require address.can_reach(@bus.cursor, :pattern(row))

  @bus.write(:pattern(row), dots)
}

fn Memory.write_cells(edit self, wanted: [Code; cell_count]) {
  proved require @is_between_runs()
  claim if succeeds { @cells == wanted and @is_between_runs() }
  claim @slots == old @slots
  claim before Bus.write(_, at, byte) {
    at is :text(cell) and byte == wanted[cell] and old @cells != wanted
  }

  if @cells != wanted { @write_stale_cells(wanted, is_wrong: [false; cell_count]) }
}

// Writes the cells that differ from the record, and those where the record is known to be wrong.
fn Memory.write_stale_cells(edit self, wanted: [Code; cell_count], is_wrong: [Bool; cell_count]) {
  proved require @is_between_runs()
  claim if succeeds { @cells == wanted and @is_between_runs() }
  claim @slots == old @slots
  claim before Bus.write(_, at, byte) { at is :text(cell) and byte == wanted[cell] }
  claim if succeeds {
    every cell in 0..cell_count {
      if is_wrong[cell] { was_written(:text(cell)) }
    }
  }

  var is_stale = [false; cell_count]
  for cell in 0..cell_count {
    is_stale[cell] = is_wrong[cell] or @cells[cell] != wanted[cell]
  }

  route = plan.cheapest(@bus.cursor, is_stale)
  for at, cell in route.cells() {
    invariant @is_true()
    invariant @bus.cursor == plan.cursor_after(old @bus.cursor, route.cells()[..at])
    invariant every other in 0..cell_count {
      @cells[other] == wanted[other] or route.cells()[at..].has(other)
    }

    invariant every done in route.cells()[..at] { was_written(:text(done)) }

    @bus.write(:text(cell), wanted[cell])
    @cells[cell] = wanted[cell]
  }
}

spec fn Memory.chip(self) -> Controller { @bus.wire.chip }

// Every cell has the picture's code, and every slot that's shown has the picture's bitmap.
pub spec fn Memory.holds(self, picture: Picture) -> Bool {
  @cells == picture.cells and every code in @cells {
    if code < slot_count { @slots[code] == picture.slots[code] }
  }
}

// The same is true of the controller, whose second line begins at 0x40.
pub spec fn Memory.has_sent(self, picture: Picture) -> Bool {
  every cell, code in picture.cells {
    @chip().text[if cell < 40 { cell } else { cell - 40 + 0x40 }] == code
      and if code < slot_count {
        every row, dots in picture.slots[code].rows { @chip().patterns[code * 8 + row] == dots }
      }
  }
}

spec fn Memory.may_pass_through(self, cell: Cell, code: u8, picture: Picture) -> Bool {
  (current, wanted) = (@cells[cell], picture.cells[cell])
  code == current
    or code == wanted
    or (code == blank and @must_hide(current, picture) and @must_hide(wanted, picture))
}

// This code shows a slot that's to be loaded, or the slot after one whose last row is to be
// written.
spec fn Memory.must_hide(self, code: Code, picture: Picture) -> Bool {
  previous: Slot = (Int(code) + slot_count - 1) % slot_count
  keeps_last_row = @slots[previous] is some(loaded)
    and loaded.rows[last_row] == picture.slots[previous].rows[last_row]
  code < slot_count
    and (@lacks(code, picture) or (@lacks(previous, picture) and not keeps_last_row))
}

// The picture shows this slot, with dots that it doesn't have yet.
spec fn Memory.lacks(self, slot: Slot, picture: Picture) -> Bool {
  (any code in picture.cells { Int(code) == slot }) and @slots[slot] != picture.slots[slot]
}

// A slot that still needs loading is as it was before, and the screen is in the way.
spec fn Memory.is_loaded_or_blocked(self, slot: Slot, before: Memory, picture: Picture) -> Bool {
  if @needs_loading(slot, picture) {
    @slots[slot] == before.slots[slot] and not @can_load(slot, picture.slots[slot])
  }
}

// This code shows a wrong slot, or the slot after one whose last row is wrong.
spec fn is_hidden_by(damage: Damage, code: Code) -> Bool {
  code < slot_count
    and (damage.slots[code].has(true)
      or damage.slots[(Int(code) + slot_count - 1) % slot_count][last_row])
}

spec fn was_written(at: Address) -> Bool {
  any Bus.write(_, to, _) returned _ { to == at }
}

spec fn Memory.has_rewritten_slots(self, count: Int, damage: Damage) -> Bool {
  every slot in 0..slot_count {
    every row in 0..rows_per_slot {
      if slot < count and @slots[slot] is not none and damage.slots[slot][row] {
        was_written(row_address(slot, row))
      }
    }
  }
}

spec fn was_cell_mended(cell: Int) -> Bool {
  any Memory.mend(_, damage) returned _ { damage.cells.get(cell) == true }
}

spec fn was_row_mended(slot: Int, row: Int) -> Bool {
  any Memory.mend(_, damage) returned _ {
    damage.slots.get(slot) is some(rows) and rows.get(row) == true
  }
}

spec fn was_slot_mended(slot: Int) -> Bool {
  any row in 0..rows_per_slot { was_row_mended(slot, row) }
}

spec fn was_mended_before(found: Damage) -> Bool {
  any Memory.mend(_, damage) returned _ { found.shares_a_byte_with(damage) }
}

spec fn Memory.has_read_slots(self, count: Int, damage: Damage) -> Bool {
  every slot in 0..slot_count {
    if slot < count and @slots[slot] is some(loaded) {
      was_read_back(row_address(slot, 0), loaded.rows, damage.slots[slot])
    }
  }
}

pub spec fn Memory.is_between_runs(self) -> Bool { @is_true() and @bus.cursor.can_check() }

// The record is what the bytes that were sent have left in the controller.
spec fn Memory.is_true(self) -> Bool {
  @bus.is_tracking() and @has_true_cells() and every slot in 0..slot_count { @has_true_slot(slot) }
}

// The two lines are at 0x00 to 0x27 and 0x40 to 0x67, and nothing is written outside them.
spec fn Memory.has_true_cells(self) -> Bool {
  every index, code in @chip().text {
    code
      == if index < 0x28 {
        @cells[index]
      } else if 0x40 <= index < 0x68 {
        @cells[index - 0x40 + 40]
      } else {
        blank
      }
  }
}

spec fn Memory.has_true_slot(self, slot: Slot) -> Bool {
  if @slots[slot] is some(loaded) {
    every row in 0..rows_per_slot {
      @chip().patterns[slot * rows_per_slot + row] == loaded.rows[row]
    }
  }
}
