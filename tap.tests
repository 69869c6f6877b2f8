// Sits between the driver and a simulator for one refresh, to cause faults and to watch it.

import ./address { Address }
import ./eightletters { Fault, Report }
import ./pins { Levels, Nibble, Pins }
import ./simulator { Controller, Simulator }

// A delay is a number of bus cycles since the refresh began.
pub data Faults {
  stuck_pin: StuckPin? = none,
  // These keep their values, whatever is written there.
  stuck_bytes: List<Byte> = [],
  mishap: Mishap? = none,
  // Pauses may be longer than the driver asks for, as the port allows.
  least_pause: u16 = 0,
}

pub type Pin = d4 | d5 | d6 | d7 | register_select | read_write | enable

// The pin is held at one level, for reads and writes alike.
pub data StuckPin { pin: Pin, is_high: Bool, delay: Int = 0 }

fn StuckPin.on_data(self, nibble: Nibble) -> Nibble {
  mask = u8((1 << Int(@pin)) % 16)
  Nibble(if @is_high { nibble | mask } else { nibble & ~mask })
}

fn StuckPin.on_levels(self, levels: Levels) -> Levels {
  match @pin {
    :d4 | :d5 | :d6 | :d7 => Levels { ..levels, nibble: @on_data(levels.nibble) }
    :register_select => Levels { ..levels, is_data: @is_high }
    :read_write => Levels { ..levels, is_read: @is_high }
    :enable => Levels { ..levels, is_enabled: @is_high }
  }
}

// A cell's address in the controller and its code, or a row of the slots and its dots.
pub type Byte = cell(Int, u8) | row(Int, u8)

// The harm is done once, as a bus cycle begins.
pub data Mishap { harm: Harm, delay: Int }
pub type Harm = brown_out | unplug | loss | stray | upset(List<Byte>)

// What happened in a refresh.
pub data Trace {
  // It has a report if it succeeded, and a fault if it failed.
  report: Report? = none,
  fault: Fault? = none,
  transfers: List<Transfer> = [],
  // Each change to a cell, in order.
  changes: List<Change> = [],
}

// Two bus cycles, paired as the driver pairs them.
pub data Transfer {
  kind: Kind,
  byte: u8,
  // The delay of its first half, and where the controller's cursor was then.
  delay: Int,
  at: Address,
  // The 80 cells just after it.
  cells: List<u8>,
}

pub type Kind = instruction | status | write | read

// The cell at this address of the controller got this code.
pub data Change { address: Int, code: u8 }

pub fn Trace.cycles(self) -> Int { 2 * @transfers.size }

// Returns when this address is first read or written.
pub fn Trace.delay_of(self, kind: Kind, at: Address) -> Int {
  @first(transfer => transfer.kind == kind and transfer.at == at).delay
}

// Returns the first transfer that matches. A test that aims at one fails if there's none.
pub fn Trace.first(self, matches: fn(Transfer) -> Bool) -> Transfer {
  @transfers.first_where(matches) else panic("the refresh has no such transfer")
}

pub type Tap {
  pub readonly lcd: Simulator,
  faults: Faults,
  start: Int,
  // Watching is slow, so the trace stays empty unless it's asked for.
  is_watching: Bool,
  pub readonly trace: Trace = Trace {},
  // The half-byte that was last read, and the transfer whose second half is still to come.
  sampled: Nibble = 0,
  unfinished: Transfer? = none,
}

pub fn Tap.new(lcd: Simulator, faults: Faults, is_watching: Bool = false) -> Tap {
  Tap { lcd, faults, start: lcd.cycles, is_watching }
}

pub Tap is Pins {
  fn set(edit self, levels: Levels) {
    if levels.is_enabled and @faults.mishap is some(mishap) and mishap.delay == @cycles() {
      @suffer(mishap.harm)
    }

    if @is_watching { @watch(levels) } else { @pass_on(levels) }
  }

  fn sample(edit self) -> Nibble {
    nibble = with Pins = edit @lcd { Pins.sample() }
    @sampled = if @stuck_pin() is some(stuck) { stuck.on_data(nibble) } else { nibble }
    @sampled
  }

  fn pause(edit self, micros: u16) {
    with Pins = edit @lcd { Pins.pause(max(micros, @faults.least_pause)) }
  }
}

fn Tap.pass_on(edit self, levels: Levels) {
  seen = if @stuck_pin() is some(stuck) { stuck.on_levels(levels) } else { levels }
  with Pins = edit @lcd { Pins.set(seen) }
  for byte in @faults.stuck_bytes { put(edit @lcd.controller, byte) }
}

fn Tap.watch(edit self, levels: Levels) {
  (delay, at, text) = (@cycles(), cursor_of(@lcd.controller), @lcd.controller.text)
  @pass_on(levels)
  if @lcd.controller.text != text {
    for address, code in @lcd.controller.text {
      if code != text[address] { @trace.changes.push(Change { address, code }) }
    }
  }

  if @cycles() == delay { return }
  half: u8 = if levels.is_read { @sampled } else { levels.nibble }
  if @unfinished.take() is some(first) {
    cells = cells_of(@lcd.controller)
    @trace.transfers.push(Transfer { ..first, byte: first.byte | half, cells })
  } else {
    @unfinished = Transfer { kind: kind_of(levels), byte: half << 4, delay, at, cells: [] }
  }
}

fn Tap.cycles(self) -> Int { @lcd.cycles - @start }

fn Tap.stuck_pin(self) -> StuckPin? {
  stuck = try @faults.stuck_pin
  if @cycles() >= stuck.delay { stuck } else { none }
}

fn Tap.suffer(edit self, harm: Harm) {
  match harm {
    :brown_out => @lcd.brown_out()
    :unplug => @lcd.is_plugged_in = false
    :loss => @lcd.lose_half_byte(0)
    :stray => @lcd.stray_pulse()
    :upset(bytes) => for byte in bytes { put(edit @lcd.controller, byte) }
  }
}

fn put(edit chip: Controller, byte: Byte) {
  match byte {
    :cell(address, code) => chip.text[address] = code
    :row(row, dots) => chip.patterns[row] = dots
  }
}

fn kind_of(levels: Levels) -> Kind {
  match (levels.is_data, levels.is_read) {
    (false, false) => :instruction
    (false, true) => :status
    (true, false) => :write
    (true, true) => :read
  }
}

pub fn cursor_of(chip: Controller) -> Address {
  if chip.is_in_patterns { return :pattern(chip.counter) }
  :text(chip.counter / 0x40 * 40 + chip.counter % 0x40)
}

pub fn cells_of(chip: Controller) -> List<u8> {
  copy chip.text[..0x28] + copy chip.text[0x40..0x68]
}
