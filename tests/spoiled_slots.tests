// Spoils a slot that's off the screen, and follows it through the resets that come after.

import ../eightletters { Report }
import ../pins { Levels, Nibble, Pins }
import ../rig { Rig }
import ../simulator { DecidingHalf, Simulator }

// This row of the slots holds these dots, whatever is written there.
data Stuck { row: Int, dots: u8 }

// Passes everything on, holds a row stuck, and counts the times that the first cell is cleared.
type Watcher { lcd: Simulator, stuck: Stuck? = none, clears: Int = 0 }

Watcher is Pins {
  fn set(edit self, levels: Levels) {
    before = @lcd.controller.text[0]
    with Pins = edit @lcd { Pins.set(levels) }
    if @stuck is some(stuck) { @lcd.controller.patterns[stuck.row] = stuck.dots }
    if before != ' ' and @lcd.controller.text[0] == ' ' { @clears += 1 }
  }

  fn sample(edit self) -> Nibble {
    with Pins = edit @lcd { Pins.sample() }
  }

  fn pause(edit self, micros: u16) {
    with Pins = edit @lcd { Pins.pause(micros) }
  }
}

// Returns whether the refresh succeeds.
fn refresh_with(edit rig: Rig, stuck: Stuck) -> Bool {
  var watcher = Watcher { lcd: rig.lcd, stuck }
  report: Report? = with Pins = edit watcher { rig.display.refresh() } catch _ { none }
  rig.lcd = watcher.lcd
  expect rig.lcd.controller.shown_slot_writes == 0
  report is not none
}

// é has been in slot 0, and the next refresh reads back.
fn after_cafe(half: DecidingHalf = :second) -> Rig {
  var rig = Rig(16, 2, half)
  for text in ["Café", "Tea"] { _ = rig.show([text]) }
  rig.display.request_readback()
  rig
}

test "a stuck row that's off the screen fails the refresh after every retry, until it's free" {
  var rig = after_cafe()
  stuck = Stuck { row: 2, dots: 0x1f }
  var watcher = Watcher { lcd: rig.lcd, stuck }
  with Pins = edit watcher { expect rig.display.refresh() fails :wrong_memory }
  expect watcher.clears == 8
  rig.lcd = watcher.lcd
  expect rig.screen()[0] == "Tea"

  rig.display.set_line(0, "Café")
  for _ in 0..16 { expect not refresh_with(edit rig, stuck) }
  expect rig.refresh() is Report { recoveries: 0, mended: 0, .. }
  expect rig.screen()[0] == "Café"
}

test "a slip after a slot has been read wrong doesn't leave it wrong" {
  var rig = after_cafe(each(DecidingHalf.all))
  right = rig.lcd.controller.patterns
  for row in [2, 3] { rig.lcd.controller.patterns[row] ^= 4 }
  rig.lcd.lose_half_byte(100)
  expect rig.refresh() is Report { recoveries: 1, mended: 0, .. }
  expect rig.lcd.controller.patterns == right
}
