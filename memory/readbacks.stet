// Compares the controller with the record, until a reading finds nothing left to mend.

part of memory

// Mends any setting or byte that has changed, and returns how many cells and slots were wrong. It
// fails unless the controller then holds all that the record says.
pub fn Memory.read_back(edit self) -> Int fails Fault {
  proved require @is_between_runs()

  // Only a mend writes, and only after a reading that found something wrong.
  claim never uses Pins.set except [Bus.renew_settings, Memory.find_damage, Memory.mend]
  claim before Memory.mend(_, damage) {
    not damage.is_empty() and last Memory.find_damage returned found and found == damage
  }

  claim if succeeds { @is_between_runs() and Bus.renew_settings returned _ }
  claim if succeeds { @cells == old @cells and @slots == old @slots }
  claim if succeeds { last Memory.find_damage returned found and found.is_empty() }

  claim if succeeds {
    after Memory.find_damage(_) returned found {
      found.is_empty() or Memory.mend(_, found) returned _
    }
  }

  // It leaves no slot in doubt, and never ends a doubt by reading other dots.
  claim if succeeds {
    @doubts.are_settled() and (old @doubts).can_settle(old @slots)
  }

  // Apart from such a doubt, wrong bytes only make it fail if one of them is wrong again after its
  // mend.
  claim if fails and (old @doubts).can_settle(old @slots) {
    Bus.check failed _ or (last Memory.find_damage returned found and was_mended_before(found))
  }

  claim if succeeds {
    result
      == range_list(0, cell_count).count(cell => was_cell_mended(cell))
        + range_list(0, slot_count).count(slot => was_slot_mended(slot))
  }

  if not @doubts.can_settle(@slots) { fail :wrong_memory }

  @bus.renew_settings()

  // Each reading after the first checks a mend. Noise comes in bursts, so it may also find a byte
  // that has only just gone wrong, which gets a mend of its own. No byte gets two.
  var mended = Damage {}
  loop {
    decreases mended.right_bytes()
    invariant @is_between_runs() and @cells == old @cells and @slots == old @slots
    invariant @doubts.can_settle(@slots)
    invariant every cell, is_wrong in mended.cells { is_wrong == was_cell_mended(cell) }
    invariant every slot, rows in mended.slots {
      every row, is_wrong in rows { is_wrong == was_row_mended(slot, row) }
    }

    damage = @find_damage()
    if damage.is_empty() {
      // The code counts flags, and the claim counts the cells and slots that were given to `mend`.
      // The first three steps say that those are the same lists, and the last two that their counts
      // are then the same, which the prover doesn't find by itself.
      prove mended.cells == range_list(0, cell_count).map(cell => was_cell_mended(cell))
      prove every slot in 0..slot_count { mended.slots[slot].has(true) == was_slot_mended(slot) }
      prove mended.slots.map(rows => rows.has(true))
        == range_list(0, slot_count).map(slot => was_slot_mended(slot))
      prove mended.cells.count(is_wrong => is_wrong)
        == range_list(0, cell_count).count(cell => was_cell_mended(cell))
      prove mended.slots.count(rows => rows.has(true))
        == range_list(0, slot_count).count(slot => was_slot_mended(slot))
      return mended.count()
    }

    if damage.overlaps(mended) { fail :wrong_memory }

    @mend(damage)
    mended.add(damage)
  }
}

// Compares every cell and loaded slot with the record.
fn Memory.find_damage(edit self) -> Damage {
  proved require @is_between_runs() and @doubts.can_settle(@slots)
  claim if succeeds {
    every slot, rows in result.slots {
      @doubts.bitmaps[slot] == if rows.has(true) { @slots[slot] } else { none }
    }
  }

  claim if succeeds { @is_between_runs() }
  claim @cells == old @cells and @slots == old @slots
  claim Wire.write never called
  claim if succeeds {
    every slot, rows in result.slots { @slots[slot] is not none or not rows.has(true) }
  }

  claim if fails { Bus.check failed _ }
  claim if succeeds {
    was_read_back(:text(0), @cells, result.cells) and @has_read_slots(slot_count, result)
  }

  var damage = Damage {}
  for slot in 0..slot_count {
    some(loaded) = @slots[slot] else continue
    damage.slots[slot] = @doubts.read_slot(edit @bus, slot, loaded)
  }

  @bus.read_back(:text(0), @cells, edit damage.cells)
  @bus.test_pins()
  damage
}

spec fn was_cell_mended(cell: Int) -> Bool {
  any Memory.mend(_, damage) returned _ { damage.cells.get(cell) == true }
}

spec fn was_row_mended(slot: Int, row: Int) -> Bool {
  any Memory.mend(_, damage) returned _ {
    damage.slots.get(slot) is some(rows) and rows.get(row) == true
  }
}

spec fn was_slot_mended(slot: Int) -> Bool {
  any row in 0..rows_per_slot { was_row_mended(slot, row) }
}

spec fn was_mended_before(found: Damage) -> Bool {
  any Memory.mend(_, damage) returned _ { found.shares_a_byte_with(damage) }
}

spec fn Memory.has_read_slots(self, count: Int, damage: Damage) -> Bool {
  every slot in 0..slot_count {
    if slot < count and @slots[slot] is some(loaded) {
      was_read_back(row_address(slot, 0), loaded.rows, damage.slots[slot])
    }
  }
}
