// Sends bytes over the four-bit bus, and finds out when a half has been lost.
//
// Writes are timed, and not polled. The status is read as an update begins, after each move and
// each setting, and at the end of each run of writes or reads. So a slip can garble the run that it
// happens in, but nothing is ever written until the cursor is known to be in the right place. A run
// also ends at each checkpoint that it reaches.

import ./address {
  Address, beacon, before_parking, can_reach, needs_detour, parking_place, waypoint,
}
import ./controller { Controller }
import ./pins { Pins }
import ./wire { Wire }

// Each of these takes two bus cycles, one for each half.
pub const write_cycles = 2
pub const check_cycles = 2
const read_cycles = 2

// A jump is an instruction and a check. A move is one jump, or two if it takes a detour.
const jump_cycles = write_cycles + check_cycles
pub const most_move_cycles = 2 * jump_cycles
pub const most_pin_test_cycles = most_move_cycles + read_cycles + check_cycles

// The datasheet's wait, with room for the slowest oscillator that it allows.
const clear_micros: u16 = 2200

// The controller ignores this one's last bit. If that were 0, one that had just lost power would
// take the low half for "use four bits", and a readback would take the brown-out for an upset.
const return_home: u8 = 0x03

const clear_display: u8 = 0x01
const count_up: u8 = 0x06
const display_on: u8 = 0x0c
const four_bits_two_lines: u8 = 0x28
const move_in_patterns: u8 = 0x40
const move_in_text: u8 = 0x80

pub type Fault = no_answer | out_of_step | wrong_memory

Fault is Shown {
  fn text(self) -> Text {
    match self {
      :no_answer => "the display doesn't answer"
      :out_of_step => "the display's bus is out of step"
      :wrong_memory => "the display's memory doesn't hold what was written"
    }
  }
}

// After a fault, a Bus is of no more use. Get another from `reset`.
pub type Bus {
  pub readonly wire: Wire,
  pub readonly cursor: Address,
  // How many bytes have moved the cursor on since the status was last checked.
  unchecked: Size = 0,
}
  // However many of those bytes were lost, the next check won't give the right status.
  claim every lost in 1..=@unchecked { not @cursor.before(lost).can_pass_for(@cursor) }
  claim @unchecked <= @cursor.longest_run()

// Returns a stand-in until the first `reset`. It isn't tracking the controller, so it can't write.
pub fn Bus.new() -> Bus { Bus { wire: Wire(), cursor: beacon } }

// Brings the controller into step from any state, and blanks every cell. That state is a parameter
// only so that the proof has to cover them all.
pub fn reset(unknown: ProofOnly<Controller> = wire.some_state()) -> Bus fails Fault {
  claim if succeeds { result.is_tracking() and result.cursor == :text(0) }
  claim if succeeds {
    every code in result.wire.chip.text { code == ' ' }
  }

  // The cursor could be anywhere, until `send_settings` moves it to the beacon. That move is always
  // sent, and needs no detour from any address, so it's safe to pretend that it begins there too.
  var bus = Bus { wire: wire.wake(unknown), cursor: beacon }
  bus.wire.execute(four_bits_two_lines)
  bus.send_settings()
  bus.go_home(clear_display)
  bus
}

// Writes one byte. Writes to consecutive addresses make a run, which isn't known to have arrived
// until the next move, checkpoint or test of the pins. It must begin and end where the status can
// be checked.
pub fn Bus.write(edit self, at: Address, byte: u8) fails Fault {
  proved require @is_tracking() and can_reach(@cursor, at)
  proved require if at is :pattern(row) {
    wire.is_hidden(@wire.chip, row) and wire.is_hidden(@wire.chip, row + 1)
  }

  claim if succeeds { @is_tracking() and @cursor == at.next() }
  claim if succeeds { is_written(old @wire.chip, @wire.chip, at, byte) }

  if at != @cursor { @move_to(at) } else if at.is_checkpoint() { @end_run() }
  @wire.write(byte)
  @cursor = at.next()
  @unchecked += 1
  proof address.checkpoints_are_enough(@cursor)
}

// Carries a run past an address without writing to it. A read moves the cursor on as a write does.
pub fn Bus.skip(edit self) fails Fault {
  proved require @is_tracking() and not @cursor.can_check()
  claim @keeps_memory(old self) and @cursor == (old @cursor).next()

  _ = @wire.read()
  @cursor = @cursor.next()
  @unchecked += 1

  // After a slip, this check may get the dots of a half-done read in place of the status. It
  // finishes that read, but the run stays open for a check that can be trusted.
  @check()
}

// Confirms all that was written, and that no pin is stuck, since a stuck pin can pass other checks.
// It parks the cursor where `check` will notice any slip.
pub fn Bus.test_pins(edit self) fails Fault {
  proved require @is_tracking() and @cursor.can_check()
  claim if succeeds {
    @keeps_memory(old self) and @cursor == parking_place and wire.has_seen_both_levels()
  }

  // The cursor stays where it is if R/W is stuck high, which only shows if it has to go somewhere.
  if @cursor == before_parking { @move_to(beacon) }
  @move_to(before_parking)

  // If RS is stuck low, this reads the status instead, and doesn't move the cursor on.
  _ = @wire.read()
  @cursor = parking_place
  @check()

  // The halves of this status, 0x1E, differ on every data pin.
  prove any Pins.sample() returned nibble { nibble == 0x1 }
  prove any Pins.sample() returned nibble { nibble == 0xe }
}

// Fails unless the controller is idle, in step, and has its cursor where it should be.
pub fn Bus.check(self) fails Fault {
  proved require @cursor.can_check()
  claim succeeds == (any wire.read_status() returned status { status == @cursor.status() })

  // A read that's lost gives 0xF, and never passes for the right answer.
  claim if succeeds {
    every Pins.sample() returned nibble { nibble != 0xf }
  }

  status = wire.read_status()
  if status == 0xff { fail :no_answer }
  if status != @cursor.status() { fail :out_of_step }
}

// Reads the memory from `start` on, and notes whether each byte differs from the one expected.
pub fn Bus.read_back(edit self, start: Address, expected: [u8], edit is_wrong: [Bool]) fails Fault {
  proved require @is_tracking()
    and @cursor.can_check()
    and start.can_check()
    and start.after(expected.size).can_check()
  require is_wrong.size == expected.size
  claim if succeeds { @keeps_memory(old self) and @cursor.can_check() }
  claim if succeeds { has_compared(expected, is_wrong) }

  // This moves even if the cursor is there already, since a read is stale unless it follows a move.
  @move_to(start)

  for at, byte in expected {
    invariant @keeps_memory(old self) and @cursor == start.after(at)

    // A lost read gives 0xFF, which may be what's expected. So reads make runs, as writes do.
    if @cursor.is_checkpoint() { @end_run() }
    is_wrong[at] = @wire.read() != byte
    @cursor = @cursor.next()
    @unchecked += 1
    proof address.checkpoints_are_enough(@cursor)
  }

  @end_run()

  // After a slip, a check may get half of a byte in place of the status, and pass. So the memory
  // isn't blamed until the beacon has shown that the bus is in step.
  if is_wrong.has(true) { @move_to(beacon) }
}

// The settings and the scroll position can't be read back, so this sends them again instead.
pub fn Bus.renew_settings(edit self) fails Fault {
  // The controller needn't be set up on entry, so the proof covers whatever an upset has done.
  proved require @cursor.can_check()
  claim if succeeds { @keeps_memory(old self) and @cursor.can_check() }
  claim Wire.write never called
  claim if fails { Bus.check failed _ }

  // The settings go last, since a fault can turn the halves of `return_home` into other settings.
  @end_run()
  @go_home(return_home)
  @send_settings()
}

// Returns the bus cycles that it takes to begin a run at `to`.
pub fn move_cycles(from: Address, to: Address) -> Int {
  jumps = if to == from { 0 } else if needs_detour(from, to) { 2 } else { 1 }
  jumps * jump_cycles
}

// Returns the bus cycles that `test_pins` takes once the run has been checked.
pub fn pin_test_cycles(at: Address) -> Int {
  moves = if at == before_parking {
    move_cycles(at, beacon) + move_cycles(beacon, at)
  } else {
    move_cycles(at, before_parking)
  }

  moves + read_cycles + check_cycles
}

fn Bus.end_run(edit self) {
  proved require @cursor.can_check()
  claim if succeeds and old @unchecked > 0 { Bus.check returned _ }

  if @unchecked > 0 { @check() }
  @unchecked = 0
}

fn Bus.move_to(edit self, to: Address) {
  proved require @cursor.can_check() and to.can_check()

  @end_run()
  if needs_detour(@cursor, to) { @jump(waypoint(to)) }
  @jump(to)
}

fn Bus.jump(edit self, to: Address) {
  proved require to.can_check() and @unchecked == 0

  @wire.execute(to.status() | if to is :text(_) { move_in_text } else { move_in_patterns })
  @cursor = to
  @check()
}

// A setting doesn't change the status, so nothing shows if both of its halves are lost. Each is
// sent twice, with a check after each, and one run of losses can't take both without failing that
// check.
fn Bus.send_settings(edit self) {
  proved require @cursor.can_check()

  @move_to(beacon)
  for setting in [four_bits_two_lines, count_up, display_on] {
    for _ in 0..2 {
      @wire.execute(setting)
      @check()
    }
  }
}

// Sends one of the slow instructions that end with the cursor on the first cell.
fn Bus.go_home(edit self, instruction: u8) {
  proved require @unchecked == 0

  @wire.execute(instruction)
  Pins.pause(clear_micros)
  @cursor = :text(0)
  @check()
}

// The controller has the right settings, and its cursor is where the bus thinks it is.
pub spec fn Bus.is_tracking(self) -> Bool {
  is_set_up(@wire.chip)
    and @wire.chip.counter == @cursor.status()
    and @wire.chip.is_in_patterns == (@cursor is :pattern(_))
}

spec fn is_set_up(chip: Controller) -> Bool {
  chip.is_on
    and chip.has_two_lines
    and chip.counts_up
    and chip.scroll == 0
    and not (chip.is_eight_bit or chip.shows_cursor or chip.scrolls_on_write)
}

pub spec fn Bus.keeps_memory(self, before: Bus) -> Bool {
  @is_tracking()
    and @wire.chip.text == before.wire.chip.text
    and @wire.chip.patterns == before.wire.chip.patterns
}

// The byte is at this address, and no other has changed.
pub spec fn is_written(before: Controller, after: Controller, at: Address, byte: u8) -> Bool {
  (every index in 0..128 {
    after.text[index]
      == if at is :text(_) and index == at.status() { byte } else { before.text[index] }
  })
    and every index in 0..64 {
      after.patterns[index]
        == if at is :pattern(row) and index == row { byte } else { before.patterns[index] }
    }
}

pub spec fn was_read_back(start: Address, bytes: [u8], is_wrong: [Bool]) -> Bool {
  any Bus.read_back(_, from, expected, found) returned _ {
    from == start and expected == bytes and found == is_wrong
  }
}

spec fn has_compared(expected: [u8], is_wrong: [Bool]) -> Bool {
  Wire.read.calls.size == expected.size
    and expected.size <= is_wrong.size
    and every at, byte in expected { is_wrong[at] == (Wire.read.calls[at].result != byte) }
}
