// Changes the controller's state behind the driver's back, as an electrical upset would.

import ../eightletters { Bitmap, Options, Report }
import ../pins { Levels, Nibble, Pins }
import ../rig { Rig }
import ../samples { define_a_to_h, dinner, lunch, showing }
import ../simulator { DecidingHalf }
import ../tap { Faults, Harm, Mishap }

// The opening check, the settings, eight slots, the text with five checkpoints, a detour, and a
// rest.
const readback_cycles = 2 + 32 + 8 * (4 + 16 + 2) + (4 + 160 + 5 * 2 + 2) + 4 + 8

test "a readback mends any flipped bit of any cell or slot" {
  ready = showing(lunch, Options { readback_period: 1 })
  mask = u8(1) << each(0..8)
  for at in 0..80 + 64 {
    var rig = copy ready
    edit chip = rig.lcd.controller
    if at < 80 {
      chip.text[at / 40 * 0x40 + at % 40] ^= mask
    } else {
      chip.patterns[at - 80] ^= mask
    }

    expect rig.refresh() is Report { mended: 1, recoveries: 0, .. }
    expect rig.matches(ready) and rig.lcd.controller.shown_slot_writes == 0
  }
}

test "a readback undoes any instruction that the driver didn't send" {
  ready = showing(lunch, Options { readback_period: 1 })
  for instruction in 0..256 {
    var rig = copy ready, unharmed = copy ready
    _ = rig.lcd.controller.execute(u8(instruction))
    _ = rig.show(["Crêpe de Noël"])
    _ = unharmed.show(["Crêpe de Noël"])
    expect rig.matches(unharmed)
  }
}

test "an upset that sends a run of text to the slots is mended" {
  var rig = showing(lunch)
  _ = rig.show(["", "", "Table 12:"])

  // The status doesn't say which memory the cursor is in, and the next run needs no move.
  rig.lcd.controller.is_in_patterns = true
  lines: List<Text> = ["", "", "Table 12: Thé glacés", ""]
  rig.display.request_readback()
  expect rig.show(lines).recoveries == 1
  expect rig.screen() == lines
}

// The first line's addresses are all in the slots too, so there the status doesn't give this away.
test "a run of text that goes to a slot unnoticed is mended in both places" {
  var rig = showing(lunch)
  _ = rig.show(["", "", "T12 : Thé"])
  rig.lcd.controller.is_in_patterns = true
  rig.display.request_readback()

  // The four letters go to the end of one slot and the start of the next.
  expect rig.show(["", "", "T12 : Thé vert"]) is Report { mended: 6, recoveries: 0, .. }
  expect rig.screen()[2] == "T12 : Thé vert"
}

test "one refresh in each period reads back" {
  period = each(1, 2, 16)
  var rig = showing(lunch, Options { readback_period: period })
  for _ in 0..3 {
    rig.lcd.controller.text[0] = '#'
    for _ in 1..period {
      expect rig.refresh() is Report { mended: 0, recoveries: 0, .. }
    }

    expect rig.refresh() is Report { mended: 1, recoveries: 0, .. }
    expect rig.screen() == lunch
  }
}

test "by default, one refresh in sixteen reads back" {
  var rig = showing(lunch)
  for turn in 1..=48 {
    before = rig.lcd.cycles
    _ = rig.refresh()
    expect rig.lcd.cycles - before == if turn % 16 == 0 { readback_cycles } else { 2 }
  }
}

test "a readback can be asked for, and writes nothing if all is well" {
  var rig = showing(lunch)
  before = copy rig
  expect rig.read_back().recoveries == 0
  expect rig.lcd.cycles - before.lcd.cycles == readback_cycles and rig.lcd.ignored_bytes == 0
  expect rig.matches(before)
}

test "a mend of one letter adds a short run and a second reading, and takes under 24 ms" {
  var rig = showing(lunch)
  rig.lcd.controller.text[2] = '#'
  before = copy rig.lcd
  expect rig.read_back().mended == 1

  // The wrong byte adds a move to the beacon. The second reading has a detour, but no opening check
  // or settings.
  expect rig.lcd.cycles - before.cycles
    == readback_cycles + 4 + (4 + 2 + 2) + (4 + readback_cycles - 2 - 32)
  expect rig.lcd.micros - before.micros < 24_000
}

test "a reset is followed by a readback, even if none is due" {
  var rig = showing(lunch)
  rig.lcd.stray_pulse()
  rig.display.set_line(0, "soup")
  with Pins = edit rig.lcd {
    with Pins = GarbledWrites {} { expect rig.display.refresh() fails :wrong_memory }
  }
}

test "a symbol that's kept off the screen is read back too" {
  var rig = showing(lunch)
  _ = rig.show([])
  rig.lcd.controller.patterns[0] ^= 1
  expect rig.read_back() is Report { mended: 1, recoveries: 0, .. }
  _ = rig.show(lunch)
  expect rig.screen() == lunch
}

test "any half-byte can be lost from a readback" {
  ready = showing(lunch, Options { readback_period: 1 }, each(DecidingHalf.all))
  for lost in 0..readback_cycles {
    var rig = copy ready
    rig.lcd.lose_half_byte(lost)
    expect rig.refresh().recoveries == 1
    expect rig.matches(ready) and rig.lcd.controller.shown_slot_writes == 0
  }
}

// Passes everything on, except that it sets D4 in all the text and dots that are written.
type GarbledWrites {}

GarbledWrites is Pins {
  fn set(self, levels: Levels) {
    Pins.set(Levels { ..levels, nibble: Nibble(levels.nibble | u8(levels.is_data)) })
  }

  forward sample, pause
}

test "a fault that garbles every redraw fails the refresh" {
  var rig = Rig()
  rig.display.set_line(0, "soup")
  with Pins = edit rig.lcd {
    with Pins = GarbledWrites {} { expect rig.display.refresh() fails :wrong_memory }
  }
}

test "a refresh overcomes a brown-out at any point, and fails if it's unplugged at any" {
  set_time_limit(120s)
  var ready = showing(lunch, Options { readback_period: 1 }, each(DecidingHalf.all))
  ready.set_lines(dinner)
  unharmed = ready.rehearse()

  harm = each(Harm.brown_out, Harm.unplug)
  for delay in 0..unharmed.cycles {
    var rig = copy ready
    faults = Faults { mishap: Mishap { harm, delay } }
    if harm == :unplug {
      expect rig.refresh(faults) fails :no_answer
      rig.lcd.is_plugged_in = true
      _ = rig.refresh()
    } else {
      expect rig.refresh(faults).recoveries > 0
    }

    expect rig.matches(unharmed.rig) and rig.lcd.controller.shown_slot_writes == 0
  }
}

// With these pauses, the controller is no longer busy after a stray byte, or even after a
// brown-out.
test "slow pins don't hide a fault at any point of a refresh" {
  set_time_limit(120s)
  var ready = Rig(8, 2, each(DecidingHalf.all))
  (before, after) = each(("", ""), ("soup", "stew"), ("é", "éç"))
  _ = ready.show([before])
  ready.display.set_line(0, after)
  ready.display.request_readback()
  unharmed = ready.rehearse()

  (harm, least_pause) = (each(Harm.brown_out, Harm.loss, Harm.stray), each(u16(100), 50_000))
  for delay in 0..unharmed.cycles {
    var rig = copy ready
    _ = rig.refresh(Faults { mishap: Mishap { harm, delay }, least_pause })
    expect rig.matches(unharmed.rig) and rig.lcd.controller.shown_slot_writes == 0
  }
}

// The slots' runs begin early, skip a row, and could spill into a shown slot.
test "a fault at any point of a mend is overcome, and changes no shown slot" {
  set_time_limit(120s)
  var ready = Rig(8, 2, each(DecidingHalf.all))
  _ = ready.show(["àâçéè", "soup"])
  for row in [15, 30] { ready.lcd.controller.patterns[row] ^= 1 }
  ready.lcd.controller.text[0] = '#'
  ready.lcd.controller.text[0x41] = 9
  ready.display.request_readback()
  unharmed = ready.rehearse()
  expect unharmed.report.mended == 4

  harm = each(Harm.brown_out, Harm.unplug, Harm.loss, Harm.stray)
  least_pause = each(u16(0), 100, 50_000)
  for delay in 0..unharmed.cycles - 1 {
    var rig = copy ready
    faults = Faults { mishap: Mishap { harm, delay }, least_pause }
    if harm == :unplug {
      expect rig.refresh(faults) fails :no_answer
      continue
    }

    report = rig.refresh(faults)
    expect report.mended == 0 and report.recoveries > 0
    expect rig.matches(unharmed.rig) and rig.lcd.controller.shown_slot_writes == 0
  }
}

// X's load ends by reading a row. Five losses leave that read half done, so the check takes the 1
// of slot 1's old dots and the 0 of 0x0E for 0x10. A sixth stops the move to cell 0x0E.
test "half of a row of dots can't pass for half of the status" {
  var ready = Rig(16, 2, :first)
  define_a_to_h(edit ready)
  ready.display.define("X", Bitmap { rows: [9, 9, 9, 9, 9, 9, 9, 1] }, '?')
  _ = ready.show(["ABCDEFGH"])
  _ = ready.show(["A CDEFGH"])
  ready.display.set_line(0, "A CDEFGH      X")
  unharmed = ready.rehearse()

  for lost in [6, 7, 8, 9, 10] { ready.lcd.lose_half_byte(lost) }
  _ = ready.refresh(Faults { mishap: Mishap { harm: :loss, delay: 24 }, least_pause: 100 })
  expect ready.matches(unharmed.rig)
}

// The controller is back on eight bits, and takes the 0 of "return home" for "show the cursor". A
// blank screen would then read back as it should.
test "a brown-out just before the cursor is sent home doesn't leave it blinking" {
  var ready = Rig()
  _ = ready.refresh()
  ready.display.request_readback()

  // It's sent home just after the opening check.
  _ = ready.refresh(Faults { mishap: Mishap { harm: :brown_out, delay: 2 }, least_pause: 50_000 })
  expect not ready.lcd.controller.shows_cursor
}

// These cancel out, so a byte can be wrong with the bus in step. That's an upset like any other.
test "a readback mends a stray pulse and a lost half-byte that come together" {
  var ready = showing(lunch, half: each(DecidingHalf.all))
  ready.set_lines(["Côte à l'ail 7€", "Crème brûlée", "Bœuf niçois", "Thé"])
  unharmed = ready.rehearse()
  for stray in 0..unharmed.cycles {
    for lost in max(stray - 3, 0)..min(stray + 4, unharmed.cycles) {
      var rig = copy ready
      rig.lcd.repeat_half_byte(stray)
      rig.lcd.lose_half_byte(lost)
      _ = rig.refresh()
      _ = rig.read_back()
      expect rig.matches(unharmed.rig)
    }
  }
}
