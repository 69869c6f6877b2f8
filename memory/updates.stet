// Brings the controller up to date with a new picture, in an order that keeps each slot off the
// screen while it's loaded.

part of memory

// Sends whatever differs between the record and the picture.
pub fn Memory.update(edit self, picture: Picture) fails Fault {
  proved require @is_between_runs()
  claim if succeeds { @holds(picture) and @is_between_runs() }
  claim if succeeds { wire.has_seen_both_levels() }
  claim @doubts == old @doubts

  // The pins are tested after the last write.
  claim if succeeds {
    after Bus.write(_, _, _) returned _ { Bus.test_pins returned _ }
  }

  // Nothing is written if nothing has changed, and no slot is loaded unless it has to be.
  claim before Bus.write(_, _, _) { not (old self).holds(picture) }
  claim before Memory.load_slot(_, slot, _) { (old self).lacks(slot, picture) }

  // A cell only gets its old code or its new one, or a blank if neither can be shown for now.
  claim before Bus.write(_, at, byte) {
    if at is :text(cell) { (old self).may_pass_through(cell, byte, picture) }
  }

  // Noise may have struck since the last update, and then the first write could land anywhere.
  @bus.check()
  if @bus.cursor == parking_place and not @has_changes(picture) { return }

  @load_hidden_slots(picture)

  // The loads that remain could change slots that are on the screen, so those cells have to be
  // rewritten first.
  is_waiting = @slots_at_risk(picture)

  // The loads so far have put no other slot at risk.
  prove every slot in 0..slot_count {
    if is_waiting[slot] { (old self).must_hide(Code(slot), picture) }
  }

  if is_waiting.has(true) {
    @write_cells(without_slots(picture.cells, @cells, is_waiting))

    // Now nothing on the screen is in the way.
    prove every slot in 0..slot_count {
      if @needs_loading(slot, picture) { @can_load(slot, picture.slots[slot]) }
    }

    @load_hidden_slots(picture)
  }

  @write_cells(picture.cells)
  @bus.test_pins()
}

fn Memory.has_changes(self, picture: Picture) -> Bool {
  @cells != picture.cells
    or @cells.any(code => code < slot_count and @slots[code] != picture.slots[code])
}

fn Memory.needs_loading(self, slot: Slot, picture: Picture) -> Bool {
  @slots[slot] != picture.slots[slot] and picture.cells.has(Code(slot))
}

// Returns which slots could be changed by the loads that are still to be done.
fn Memory.slots_at_risk(self, picture: Picture) -> [Bool; slot_count] {
  claim every slot, is_at_risk in result { is_at_risk == @must_hide(Code(slot), picture) }

  var is_waiting = [false; slot_count]
  for slot in 0..slot_count {
    if @needs_loading(slot, picture) {
      @risk_of_loading(slot, picture.slots[slot]).mark(edit is_waiting)
    }
  }

  is_waiting
}

fn Memory.load_hidden_slots(edit self, picture: Picture) {
  proved require @is_between_runs()
  claim if succeeds { @is_between_runs() }
  claim if succeeds {
    every slot in 0..slot_count { @is_loaded_or_blocked(slot, old self, picture) }
  }

  claim @cells == old @cells
  claim every slot in 0..slot_count {
    @slots[slot] == (old @slots)[slot] or not @needs_loading(slot, picture)
  }

  claim before Memory.load_slot(_, slot, _) { (old self).lacks(slot, picture) }
  claim before Bus.write(_, at, _) { at is :pattern(_) and not (old self).holds(picture) }

  for slot in 0..slot_count {
    // The prover can find the last three by itself, but it takes half a minute.
    invariant @is_between_runs()
    invariant @cells == old @cells
    invariant every other in slot..slot_count { @slots[other] == (old @slots)[other] }
    invariant every other in 0..slot {
      @is_loaded_or_blocked(other, old self, picture)
        and (@slots[other] == (old @slots)[other] or @slots[other] == picture.slots[other])
    }

    if @needs_loading(slot, picture) and @can_load(slot, picture.slots[slot]) {
      @load_slot(slot, picture.slots[slot])
    }
  }
}

spec fn Memory.may_pass_through(self, cell: Cell, code: u8, picture: Picture) -> Bool {
  (current, wanted) = (@cells[cell], picture.cells[cell])
  code == current
    or code == wanted
    or (code == blank and @must_hide(current, picture) and @must_hide(wanted, picture))
}

// This code shows a slot that's to be loaded, or the slot after one whose last row is to be
// written.
spec fn Memory.must_hide(self, code: Code, picture: Picture) -> Bool {
  previous: Slot = (Int(code) + slot_count - 1) % slot_count
  keeps_last_row = @slots[previous] is some(loaded)
    and loaded.rows[last_row] == picture.slots[previous].rows[last_row]
  code < slot_count
    and (@lacks(code, picture) or (@lacks(previous, picture) and not keeps_last_row))
}

// The picture shows this slot, with dots that it doesn't have yet.
spec fn Memory.lacks(self, slot: Slot, picture: Picture) -> Bool {
  (any code in picture.cells { Int(code) == slot }) and @slots[slot] != picture.slots[slot]
}

// A slot that still needs loading is as it was before, and the screen is in the way.
spec fn Memory.is_loaded_or_blocked(self, slot: Slot, before: Memory, picture: Picture) -> Bool {
  if @needs_loading(slot, picture) {
    @slots[slot] == before.slots[slot] and not @can_load(slot, picture.slots[slot])
  }
}
