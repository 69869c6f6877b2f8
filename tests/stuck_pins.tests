// Holds one of the seven pins high or low, for reads and writes alike.

import ../eightletters { Report }
import ../pins { Levels, Nibble, Pins }
import ../rig { Rig }
import ../simulator { Simulator }

type Pin = d4 | d5 | d6 | d7 | register_select | read_write | enable

// The pin sticks once `delay` bus cycles of the refresh have passed.
data Stuck { pin: Pin, is_high: Bool, delay: Int = 0 }

fn Stuck.on_data(self, nibble: Nibble) -> Nibble {
  mask = u8((1 << Int(@pin)) % 16)
  Nibble(if @is_high { nibble | mask } else { nibble & ~mask })
}

fn Stuck.on_levels(self, levels: Levels) -> Levels {
  match @pin {
    :d4 | :d5 | :d6 | :d7 => Levels { ..levels, nibble: @on_data(levels.nibble) }
    :register_select => Levels { ..levels, is_data: @is_high }
    :read_write => Levels { ..levels, is_read: @is_high }
    :enable => Levels { ..levels, is_enabled: @is_high }
  }
}

type BadCable { lcd: Simulator, stuck: Stuck, start: Int }

fn BadCable.has_stuck(self) -> Bool { @lcd.cycles >= @start + @stuck.delay }

BadCable is Pins {
  fn set(edit self, levels: Levels) {
    seen = if @has_stuck() { @stuck.on_levels(levels) } else { levels }
    with Pins = edit @lcd { Pins.set(seen) }
  }

  fn sample(edit self) -> Nibble {
    nibble = with Pins = edit @lcd { Pins.sample() }
    if @has_stuck() { @stuck.on_data(nibble) } else { nibble }
  }

  fn pause(edit self, micros: u16) {
    with Pins = edit @lcd { Pins.pause(micros) }
  }
}

// Returns none if the refresh fails. The pin is free again afterward.
fn refresh_with(edit rig: Rig, stuck: Stuck) -> Report? {
  var cable = BadCable { lcd: rig.lcd, stuck, start: rig.lcd.cycles }
  report: Report? = with Pins = edit cable { rig.display.refresh() } catch _ { none }
  rig.lcd = cable.lcd
  report
}

test "a stuck pin fails a change of table, which is shown once the pin is free" {
  (first, second, after, pin) = each(
    ("T12 Soup", "T13 Soup", "T14 Soup", Pin.d6),
    ("T1 Soup", "T1 Soup", "T21 Soup", Pin.d5),
    ("T1 Soup", "T1 Soup", "T11 Soup", Pin.d4),
  )

  var rig = Rig()
  for line in [first, second] { _ = rig.show([line]) }
  rig.display.set_line(0, after)
  expect refresh_with(edit rig, Stuck { pin, is_high: false }) is none
  _ = rig.refresh()
  expect rig.screen()[0] == after
}

test "with any pin stuck, a letter after the last one is shown or the refresh fails" {
  var blank = Rig()
  _ = blank.refresh()
  stuck = Stuck { pin: each(Pin.all), is_high: each(false, true) }
  for row in 0..4 {
    for column in 0..19 {
      var rig = copy blank
      rig.display.set_line(row, " ".repeat(column) + "1")
      _ = rig.refresh()
      text = " ".repeat(column) + "1H"
      rig.display.set_line(row, text)
      if refresh_with(edit rig, stuck) is not none { expect rig.screen()[row] == text }
    }
  }
}
