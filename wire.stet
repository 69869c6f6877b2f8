// Moves bytes across the pins, a half at a time.
//
// This is where the proofs meet the display. Each method claims exactly what it does to the pins,
// and hands the same byte to a model of the controller, which exists only in proofs.

import ./controller { Controller }
import ./pins { Levels, Nibble, Pins }

// The datasheet's waits, with room for the slowest oscillator that it allows.
const byte_micros: u16 = 60
const wake_micros: u16 = 4100

// `chip` is what a controller holds if it gets every half-byte.
pub type Wire { pub readonly chip: ProofOnly<Controller> }

pub fn Wire.new() -> Wire { Wire { chip: some_state() } }

// Brings the controller into step from any state. `unknown` is whatever it then holds.
pub fn wake(unknown: ProofOnly<Controller>) -> Wire {
  claim levels_set()
    == pulse_of(Levels { nibble: 3 })
      + pulse_of(Levels { nibble: 3 })
      + pulse_of(Levels { nibble: 3 })
      + pulse_of(Levels { nibble: 2 })

  // The first 3 may only finish a byte that was half sent. After three, the controller is on eight
  // bits whatever it was doing, and then a lone 2 switches it to four.
  for nibble in [Nibble(3), 3, 3, 2] {
    _ = pulse(Levels { nibble })
    Pins.pause(wake_micros)
  }

  Wire { chip: unknown }
}

pub fn some_state() -> ProofOnly<Controller> { proof_only(Controller {}) }

pub fn Wire.execute(edit self, instruction: u8) {
  claim levels_set() == pulses_for(instruction, is_data: false)
  claim @chip == after_instruction(old @chip, instruction)

  send(instruction, is_data: false)
  @chip = proof_only(after_instruction(@chip, instruction))
}

pub fn Wire.write(edit self, byte: u8) {
  // A slot is never redefined while a cell shows it, even if a stray pulse adds a byte after this.
  proved require if @chip.is_in_patterns {
    is_hidden(@chip, @chip.counter) and is_hidden(@chip, @chip.counter + 1)
  }

  claim levels_set() == pulses_for(byte, is_data: true)
  claim @chip == after_write(old @chip, byte)

  send(byte, is_data: true)
  @chip = proof_only(after_write(@chip, byte))
}

pub fn Wire.read(edit self) -> u8 {
  claim levels_set() == pulses_to_read(is_data: true) and was_sampled(result)
  claim @chip == after_read(old @chip)

  byte = receive(is_data: true)
  Pins.pause(byte_micros)
  @chip = proof_only(after_read(@chip))
  byte
}

// Reading the status changes nothing in the controller.
pub fn read_status() -> u8 {
  claim levels_set() == pulses_to_read(is_data: false) and was_sampled(result)

  receive(is_data: false)
}

fn send(byte: u8, is_data: Bool) {
  _ = pulse(Levels { is_data, nibble: byte >> 4 })
  _ = pulse(Levels { is_data, nibble: byte & 0xf })
  Pins.pause(byte_micros)
}

fn receive(is_data: Bool) -> u8 {
  high: u8 = pulse(Levels { is_data, is_read: true })
  low = pulse(Levels { is_data, is_read: true })
  (high << 4) | low
}

// Runs one bus cycle, and returns the half-byte that crossed the bus.
fn pulse(levels: Levels) -> Nibble {
  Pins.set(levels)
  Pins.pause(1)
  Pins.set(Levels { ..levels, is_enabled: true })
  Pins.pause(1)
  nibble = if levels.is_read { Pins.sample() } else { levels.nibble }
  Pins.set(levels)
  Pins.pause(1)
  nibble
}

fn after_instruction(chip: Controller, instruction: u8) -> Controller {
  var next = chip
  _ = next.execute(instruction)
  next
}

fn after_write(chip: Controller, byte: u8) -> Controller {
  // Only tests need this count, and it could overflow.
  var next = Controller { ..chip, shown_slot_writes: 0 }
  _ = next.write(byte)
  next
}

fn after_read(chip: Controller) -> Controller {
  var next = chip
  _ = next.finish_read()
  next
}

// No cell shows the slot that has this row of dots. The codes 8 to 15 show the slots too.
pub spec fn is_hidden(chip: Controller, row: Int) -> Bool {
  every code in chip.text { code >= 16 or Int(code) % 8 != row / 8 % 8 }
}

spec fn levels_set() -> [Levels] { Pins.set.calls.map(call => call.args.levels) }

// The other pins are steady from before the enable pin rises until after it falls.
spec fn pulse_of(levels: Levels) -> [Levels] {
  [levels, Levels { ..levels, is_enabled: true }, levels]
}

spec fn pulses_for(byte: u8, is_data: Bool) -> [Levels] {
  pulse_of(Levels { is_data, nibble: byte / 16 }) + pulse_of(Levels { is_data, nibble: byte % 16 })
}

spec fn pulses_to_read(is_data: Bool) -> [Levels] {
  pulse_of(Levels { is_data, is_read: true }) + pulse_of(Levels { is_data, is_read: true })
}

spec fn was_sampled(byte: u8) -> Bool {
  Pins.sample.calls.size == 2
    and Pins.sample.calls[0].result == Nibble(byte / 16)
    and Pins.sample.calls[1].result == Nibble(byte % 16)
}

// No data pin was stuck throughout, since each has been read both high and low.
pub spec fn has_seen_both_levels() -> Bool {
  every mask in [u8(1), 2, 4, 8] {
    (any Pins.sample() returned nibble { (nibble & mask) != 0 })
      and any Pins.sample() returned nibble { (nibble & mask) == 0 }
  }
}
