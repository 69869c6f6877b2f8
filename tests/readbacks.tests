// When a refresh reads the memory back, what that costs, and what it notices.

import ../eightletters { Options, Report }
import ../pins { Levels, Nibble, Pins }
import ../prices { readback_cycles }
import ../rig { Rig }
import ../samples { lunch, orders, showing }

test "a readback undoes any instruction that the driver didn't send" {
  ready = showing(lunch, Options { readback_period: 1 })
  for instruction in 0..256 {
    var rig = copy ready, unharmed = copy ready
    _ = rig.lcd.controller.execute(u8(instruction))
    _ = rig.show(["Crêpe de Noël"])
    _ = unharmed.show(["Crêpe de Noël"])
    expect rig.matches(unharmed)
  }
}

test "one refresh in each period reads back" {
  period = each(1, 2, 16)
  var rig = showing(lunch, Options { readback_period: period })
  for _ in 0..3 {
    rig.lcd.controller.text[0] = '#'
    for _ in 1..period {
      expect rig.refresh() is Report { mended: 0, recoveries: 0, .. }
    }

    expect rig.refresh() is Report { mended: 1, recoveries: 0, .. }
    expect rig.screen() == lunch
  }
}

test "by default, one refresh in sixteen reads back" {
  var rig = showing(lunch)
  for turn in 1..=48 {
    before = rig.lcd.cycles
    _ = rig.refresh()
    expect rig.lcd.cycles - before == if turn % 16 == 0 { readback_cycles } else { 2 }
  }
}

test "a readback can be asked for, and writes nothing if all is well" {
  var rig = showing(lunch)
  before = copy rig
  expect rig.read_back().recoveries == 0
  expect rig.lcd.cycles - before.lcd.cycles == readback_cycles and rig.lcd.ignored_bytes == 0
  expect rig.matches(before)
}

fn cycles_to_refresh(edit rig: Rig) -> Int {
  trace = rig.watch_refresh()
  expect trace.fault is none
  trace.cycles()
}

test "a start-up reads back, a small change doesn't, and two requests make one readback" {
  var rig = Rig()
  rig.set_lines(orders)
  expect cycles_to_refresh(edit rig) == 458
  rig.display.set_line(1, "T8 Soup")
  for cycles in [18, 2] { expect cycles_to_refresh(edit rig) == cycles }
  for _ in 0..2 { rig.display.request_readback() }
  for cycles in [288, 2] { expect cycles_to_refresh(edit rig) == cycles }
}

// Passes everything on, except that it sets D4 in all the text and dots that are written.
type GarbledWrites {}

GarbledWrites is Pins {
  fn set(self, levels: Levels) {
    Pins.set(Levels { ..levels, nibble: Nibble(levels.nibble | u8(levels.is_data)) })
  }

  forward sample, pause
}

test "a fault that garbles every redraw fails the refresh" {
  var rig = Rig()
  rig.display.set_line(0, "soup")
  with Pins = edit rig.lcd {
    with Pins = GarbledWrites {} { expect rig.display.refresh() fails :wrong_memory }
  }
}

test "a reset is followed by a readback, even if none is due" {
  var rig = showing(lunch)
  rig.lcd.stray_pulse()
  rig.display.set_line(0, "soup")
  with Pins = edit rig.lcd {
    with Pins = GarbledWrites {} { expect rig.display.refresh() fails :wrong_memory }
  }
}
