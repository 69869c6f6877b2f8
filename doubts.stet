// Keeps a slot in doubt from when it's read wrong until it has read right. Doubts outlast a reset,
// which would otherwise forget a spoiled slot that's off the screen.

import ./address { Slot, row_address, rows_per_slot, slot_count }
import ./bitmap { Bitmap }
import ./bus { Bus, Fault, was_read_back }

// Only `read_slot` can begin a doubt or end one.
pub type Doubts {
  // The dots that each slot in doubt should have.
  pub readonly bitmaps: [Bitmap?; slot_count] = [none; slot_count],
}

pub fn Doubts.new() -> Doubts { Doubts {} }

// Returns which rows differ from the bitmap. The slot is left in doubt unless none does.
pub fn Doubts.read_slot(
  edit self,
  edit bus: Bus,
  slot: Slot,
  bitmap: Bitmap,
) -> [Bool; rows_per_slot] fails Fault {
  proved require bus.is_tracking() and bus.cursor.can_check()
  claim if succeeds { bus.keeps_memory(old bus) and bus.cursor.can_check() }
  claim if succeeds { was_read_back(row_address(slot, 0), bitmap.rows, result) }
  claim @bitmaps[slot] == if succeeds and not result.has(true) { none } else { some(bitmap) }
  claim every other in 0..slot_count { other == slot or @bitmaps[other] == (old @bitmaps)[other] }

  // The doubt comes first, since a slip may end the reading just after a wrong row.
  was_in_doubt = replace(edit @bitmaps[slot], bitmap) is not none
  var is_wrong = [false; rows_per_slot]
  bus.read_back(row_address(slot, 0), bitmap.rows, edit is_wrong)
  if is_wrong.has(true) { return is_wrong }

  // A lost half-byte or a stuck pin can make a wrong row look right.
  if was_in_doubt { bus.test_pins() }
  @bitmaps[slot] = none
  is_wrong
}

// Whether reading these slots right would show that each doubt is over. Other dots can't, since
// they may be just the ones that a row is stuck at.
pub fn Doubts.can_settle(self, loaded: [Bitmap?; slot_count]) -> Bool {
  every slot, doubt in @bitmaps { doubt is none or doubt == loaded[slot] }
}

pub spec fn Doubts.are_settled(self) -> Bool {
  every doubt in @bitmaps { doubt is none }
}

// A doubt has only ended if its slot has read right, with the dots that it should have had.
pub spec fn Doubts.follow_from(self, before: Doubts) -> Bool {
  every slot, doubt in before.bitmaps { @bitmaps[slot] == doubt or was_read_right(slot, doubt) }
}

spec fn was_read_right(slot: Int, doubt: Bitmap?) -> Bool {
  any Doubts.read_slot(_, _, read_slot, bitmap) returned rows {
    read_slot == slot and doubt == bitmap and not rows.has(true)
  }
}
