// Sends bytes over the four-bit bus, and finds out when a half has been lost.
//
// Writes are timed, and not polled, and the status is read only after a move and at the end of a
// run of writes. So a slip can garble the run that it happens in, but nothing is ever written until
// the cursor is known to be in the right place.

import ./address { Address, beacon, can_reach, needs_detour, waypoint }
import ./pins { Levels, Nibble, Pins }

// Each of these takes two bus cycles, one for each half.
pub const write_cycles = 2
pub const check_cycles = 2

// The datasheet's waits, with room for the slowest oscillator that it allows.
const byte_micros: u16 = 60
const clear_micros: u16 = 2200
const wake_micros: u16 = 4100

const clear_display: u8 = 0x01
const return_home: u8 = 0x02
const count_up: u8 = 0x06
const display_on: u8 = 0x0c
const four_bits_two_lines: u8 = 0x28
const move_in_patterns: u8 = 0x40
const move_in_text: u8 = 0x80

pub type Fault = no_answer | out_of_step | wrong_memory

Fault is Shown {
  fn text(self) -> Text {
    match self {
      :no_answer => "the display doesn't answer"
      :out_of_step => "the display's bus is out of step"
      :wrong_memory => "the display's memory doesn't hold what was written"
    }
  }
}

// After a fault, a Bus is of no more use. Get another from `reset`.
pub type Bus { pub readonly cursor: Address, is_in_run: Bool = false }

// Brings the controller into step from any state, and blanks every cell.
pub fn reset() -> Bus fails Fault {
  // The first 3 may only finish a byte that was half sent. After three, the controller is on eight
  // bits whatever it was doing, and then a lone 2 switches it to four.
  for nibble in [Nibble(3), 3, 3, 2] {
    _ = pulse(Levels { nibble })
    Pins.pause(wake_micros)
  }

  send(four_bits_two_lines, is_data: false)
  var bus = Bus { cursor: beacon }
  bus.send_settings()
  bus.go_home(clear_display)
  bus
}

// Writes one byte. Writes to consecutive addresses make a run, which isn't known to have arrived
// until the next move or `rest`. A run must begin and end where the status can be checked.
pub fn Bus.write(edit self, at: Address, byte: u8) fails Fault {
  proved require can_reach(@cursor, at)
  claim if succeeds { @cursor == at.next() }

  if at != @cursor { @move_to(at) }
  send(byte, is_data: true)
  @cursor = at.next()
  @is_in_run = true
}

// Carries a run past an address without writing to it. A read moves the cursor on as a write does.
pub fn Bus.skip(edit self) {
  claim @cursor == (old @cursor).next()

  _ = receive(is_data: true)
  Pins.pause(byte_micros)
  @cursor = @cursor.next()
  @is_in_run = true
}

// Confirms all that was written, and leaves the cursor where `check` will notice any slip.
pub fn Bus.rest(edit self) fails Fault {
  proved require @cursor.can_check()
  claim if succeeds { @cursor.can_rest() }

  @end_run()
  if not @cursor.can_rest() { @move_to(beacon) }
}

// Fails unless the controller is idle, in step, and has its cursor where it should be.
pub fn Bus.check(self) fails Fault {
  proved require @cursor.can_check()

  status = receive(is_data: false)
  if status == 0xff { fail :no_answer }
  if status != @cursor.status() { fail :out_of_step }
}

// Fails unless the memory from `start` on holds these bytes.
pub fn Bus.read_back(edit self, start: Address, expected: [u8]) fails Fault {
  proved require @cursor.can_check()
    and start.can_check()
    and start.after(expected.size).can_check()
  claim if succeeds { @cursor.can_check() }

  // This moves even if the cursor is there already, since a read is stale unless it follows a move.
  @move_to(start)

  var is_right = true
  for at, byte in expected {
    invariant @cursor == start.after(at)

    if receive(is_data: true) != byte { is_right = false }
    Pins.pause(byte_micros)
    @cursor = @cursor.next()
  }

  // A slip would garble the reads too, so that's ruled out before the memory is blamed.
  @check()
  if not is_right { fail :wrong_memory }
}

// The settings and the scroll position can't be read back, so this sends them again instead.
pub fn Bus.renew_settings(edit self) fails Fault {
  proved require @cursor.can_check()

  @send_settings()
  @go_home(return_home)
}

// Returns the bus cycles that it takes to begin a run at `to`.
pub fn move_cycles(from: Address, to: Address) -> Int {
  jumps = if to == from { 0 } else if needs_detour(from, to) { 2 } else { 1 }
  jumps * (write_cycles + check_cycles)
}

// Returns the bus cycles that `rest` takes once the run has been checked.
pub fn rest_cycles(at: Address) -> Int {
  if at.can_rest() { 0 } else { move_cycles(at, beacon) }
}

fn Bus.end_run(edit self) {
  proved require @cursor.can_check()

  if @is_in_run { @check() }
  @is_in_run = false
}

fn Bus.move_to(edit self, to: Address) {
  proved require @cursor.can_check() and to.can_check()

  @end_run()
  if needs_detour(@cursor, to) { @jump(waypoint(to)) }
  @jump(to)
}

fn Bus.jump(edit self, to: Address) {
  proved require to.can_check()

  send(to.status() | if to is :text(_) { move_in_text } else { move_in_patterns }, is_data: false)
  @cursor = to
  @check()
}

// Each setting is checked alone, since two slips in a row would put the bus back in step.
fn Bus.send_settings(edit self) {
  proved require @cursor.can_check()

  @move_to(beacon)
  for setting in [four_bits_two_lines, count_up, display_on] {
    send(setting, is_data: false)
    @check()
  }
}

// Sends one of the slow instructions that end with the cursor on the first cell.
fn Bus.go_home(edit self, instruction: u8) {
  send(instruction, is_data: false)
  Pins.pause(clear_micros)
  @cursor = :text(0)
  @check()
}

fn send(byte: u8, is_data: Bool) {
  _ = pulse(Levels { is_data, nibble: byte >> 4 })
  _ = pulse(Levels { is_data, nibble: byte & 0xf })
  Pins.pause(byte_micros)
}

fn receive(is_data: Bool) -> u8 {
  high: u8 = pulse(Levels { is_data, is_read: true })
  low = pulse(Levels { is_data, is_read: true })
  (high << 4) | low
}

// Runs one bus cycle, and returns the half-byte that crossed the bus.
fn pulse(levels: Levels) -> Nibble {
  Pins.set(levels)
  Pins.pause(1)
  Pins.set(Levels { ..levels, is_enabled: true })
  Pins.pause(1)
  nibble = if levels.is_read { Pins.sample() } else { levels.nibble }
  Pins.set(levels)
  Pins.pause(1)
  nibble
}
