// Sits between the driver and a simulator for one refresh, and causes faults while it runs.

import ./pins { Levels, Nibble, Pins }
import ./simulator { Simulator }

// A delay is a number of bus cycles since the refresh began.
pub data Faults {
  stuck_pin: StuckPin? = none,
  mishap: Mishap? = none,
  // Pauses may be longer than the driver asks for, as the port allows.
  least_pause: u16 = 0,
}

pub type Pin = d4 | d5 | d6 | d7 | register_select | read_write | enable

// The pin is held at one level, for reads and writes alike.
pub data StuckPin { pin: Pin, is_high: Bool, delay: Int = 0 }

fn StuckPin.on_data(self, nibble: Nibble) -> Nibble {
  mask = u8((1 << Int(@pin)) % 16)
  Nibble(if @is_high { nibble | mask } else { nibble & ~mask })
}

fn StuckPin.on_levels(self, levels: Levels) -> Levels {
  match @pin {
    :d4 | :d5 | :d6 | :d7 => Levels { ..levels, nibble: @on_data(levels.nibble) }
    :register_select => Levels { ..levels, is_data: @is_high }
    :read_write => Levels { ..levels, is_read: @is_high }
    :enable => Levels { ..levels, is_enabled: @is_high }
  }
}

// The harm is done once, as a bus cycle begins.
pub data Mishap { harm: Harm, delay: Int }
pub type Harm = brown_out | unplug | loss | stray

pub type Tap { pub readonly lcd: Simulator, faults: Faults, start: Int }

pub fn Tap.new(lcd: Simulator, faults: Faults) -> Tap { Tap { lcd, faults, start: lcd.cycles } }

pub Tap is Pins {
  fn set(edit self, levels: Levels) {
    if levels.is_enabled and @faults.mishap is some(mishap) and mishap.delay == @cycles() {
      @suffer(mishap.harm)
    }

    seen = if @stuck_pin() is some(stuck) { stuck.on_levels(levels) } else { levels }
    with Pins = edit @lcd { Pins.set(seen) }
  }

  fn sample(edit self) -> Nibble {
    nibble = with Pins = edit @lcd { Pins.sample() }
    if @stuck_pin() is some(stuck) { stuck.on_data(nibble) } else { nibble }
  }

  fn pause(edit self, micros: u16) {
    with Pins = edit @lcd { Pins.pause(max(micros, @faults.least_pause)) }
  }
}

fn Tap.cycles(self) -> Int { @lcd.cycles - @start }

fn Tap.stuck_pin(self) -> StuckPin? {
  stuck = try @faults.stuck_pin
  if @cycles() >= stuck.delay { stuck } else { none }
}

fn Tap.suffer(edit self, harm: Harm) {
  match harm {
    :brown_out => @lcd.brown_out()
    :unplug => @lcd.is_plugged_in = false
    :loss => @lcd.lose_half_byte(0)
    :stray => @lcd.stray_pulse()
  }
}
