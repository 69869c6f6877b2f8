// Places in the controller's memory, and what the status says when the cursor is at each.
//
// The bus has no checksum. But the status holds the cursor's address, and after a slip its halves
// come back swapped, so reading it shows whether anything was lost. That fails at a few addresses,
// which this module names so that the driver can steer around them.

pub const cell_count = 80
pub const slot_count = 8
pub const rows_per_slot = 8

// The cells form a ring, in the order that the cursor passes them. Some may be off the screen.
pub type Cell = Int where 0 <= it < cell_count
pub type Slot = Int where 0 <= it < slot_count
pub type PatternRow = Int where 0 <= it < slot_count * rows_per_slot
pub type Address = text(Cell) | pattern(PatternRow)

// The status here is 0x48. Swapped halves only give a low half of 8 or more if the controller is
// busy, so a controller that reports this address is in step, whatever came before.
pub const beacon: Address = :text(48)

// The cursor is parked here between refreshes. The status is 0x1E, which has the beacon's virtue,
// and takes every data pin both high and low. No cell has that code, so nor can one be read in its
// place while RS is stuck high.
pub const parking_place: Address = :text(30)
pub const before_parking: Address = :text(29)

pub fn row_address(slot: Slot, row: Int) -> Address {
  require 0 <= row < rows_per_slot

  :pattern(slot * rows_per_slot + row)
}

// Returns the status of an idle controller whose cursor is here.
pub fn Address.status(self) -> u8 {
  match self {
    :text(cell) => u8(if cell < 40 { cell } else { cell - 40 + 0x40 })
    :pattern(row) => u8(row)
  }
}

// Returns where the cursor goes after a read or a write here.
pub fn Address.next(self) -> Address {
  match self {
    :text(cell) => :text((cell + 1) % cell_count)
    :pattern(row) => :pattern((row + 1) % (slot_count * rows_per_slot))
  }
}

// Whether the status is worth reading here. A lost read gives 0xF, so if the status ends in 0xF
// anyway, the read could put the bus out of step and still look right.
pub fn Address.can_check(self) -> Bool { @status() % 16 != 0xf }

// Whether a run has to be checked before it goes on past here. One that lost enough half-bytes
// could stop at 0x24 and pass for 0x42, so a checkpoint lies between every such pair. In the slots
// they fall between two loads, and in the text they're as near as they can be to the ends of the
// rows.
pub fn Address.is_checkpoint(self) -> Bool {
  match self {
    :text(cell) => cell is 14 | 20 | 40 | 59 | 76
    :pattern(row) => row % 16 == 8
  }
}

// Returns where a detour goes first. That's the beacon, unless the move from there would need a
// detour too, and then it's 0x58, which has the same virtue.
pub fn waypoint(to: Address) -> Address {
  if needs_detour(beacon, to) { :text(64) } else { beacon }
}

// Whether a move has to go by way of another address, because a fault could stop it and still leave
// the status that it's meant to.
pub fn needs_detour(from: Address, to: Address) -> Bool {
  // A move that loses a half leaves the old status with its halves swapped, and one that loses both
  // leaves it as it was.
  hides_loss =
    to.status() == swapped(from.status()) or (to.status() == from.status() and to != from)

  // After a stray pulse, a move can be taken for a switch to eight bits, and then the status's high
  // half is read twice. A move into the slots can also be taken for one step to the right.
  hides_stray = to.status() == from.status() / 16 * 0x11
    or (to is :pattern(_) and to.status() == swapped(from.next().status()))

  // If RS is stuck high, a cursor never leaves the slots, and a row of dots is read for the status.
  hides_stuck_pin = from is :pattern(_) and to is :text(_) and to.status() < 0x20

  hides_loss or hides_stray or hides_stuck_pin
}

fn swapped(status: u8) -> u8 { status % 16 * 16 + status / 16 }

// A write can follow on from the last one, or else end one run and begin another.
pub spec fn can_reach(from: Address, to: Address) -> Bool {
  to == from or (from.can_check() and to.can_check())
}

// Returns where the cursor is after this many reads or writes.
pub spec fn Address.after(self, count: Size) -> Address {
  match self {
    :text(cell) => :text((cell + count) % cell_count)
    :pattern(row) => :pattern((row + count) % (slot_count * rows_per_slot))
  }
}

// Returns where the cursor was this many reads or writes ago.
pub spec fn Address.before(self, count: Int) -> Address {
  match self {
    :text(cell) => :text((cell - count).floor_mod(cell_count))
    :pattern(row) => :pattern((row - count).floor_mod(slot_count * rows_per_slot))
  }
}

// Whether a cursor here could give another address's status, with the bus in step or out of it.
pub spec fn Address.can_pass_for(self, other: Address) -> Bool {
  (high, low) = (Int(@status()) / 16, Int(@status()) % 16)
  other.status() == 16 * high + low or other.status() == 16 * low + high
}

// Returns how far back the last checkpoint is, which is as long as a run that ends here can be.
pub spec fn Address.longest_run(self) -> Int {
  match self {
    :text(cell) => cell - match cell {
      0..=14 => 76 - cell_count
      15..=20 => 14
      21..=40 => 20
      41..=59 => 40
      60..=76 => 59
      else => 76
    }
    :pattern(row) => (row + 7) % 16 + 1
  }
}

pub proof fn checkpoints_are_enough(end: Address) {
  claim every lost in 1..=end.longest_run() { not end.before(lost).can_pass_for(end) }
}
