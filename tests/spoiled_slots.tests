// Spoils a slot that's off the screen, and follows it through the resets that come after.

import random
import ../eightletters { Bitmap, Options, Report, Row }
import ../pins { Levels, Nibble, Pins }
import ../rig { Rig }
import ../simulator { DecidingHalf, Simulator }

// This row of the slots holds these dots, whatever is written there.
data Stuck { row: Int, dots: u8 }

// Passes everything on, and can hold a row stuck.
type Watcher {
  lcd: Simulator,
  stuck: Stuck? = none,
  // How many times the first cell has gone blank.
  clears: Int = 0,
  // How many bus cycles had passed when each row of the slots was first read.
  read_by: Map<Int, Int> = Map(),
}

Watcher is Pins {
  fn set(edit self, levels: Levels) {
    (before, row) = (@lcd.controller.text[0], @lcd.controller.counter)
    with Pins = edit @lcd { Pins.set(levels) }
    if @stuck is some(stuck) { @lcd.controller.patterns[stuck.row] = stuck.dots }
    if before != ' ' and @lcd.controller.text[0] == ' ' { @clears += 1 }
    if levels.is_read and @lcd.controller.is_in_patterns and @lcd.controller.counter != row {
      _ = @read_by.get_or_insert(row, @lcd.cycles)
    }
  }

  fn sample(edit self) -> Nibble {
    with Pins = edit @lcd { Pins.sample() }
  }

  fn pause(edit self, micros: u16) {
    with Pins = edit @lcd { Pins.pause(micros) }
  }
}

// Returns whether the refresh succeeds.
fn refresh_with(edit rig: Rig, stuck: Stuck) -> Bool {
  var watcher = Watcher { lcd: rig.lcd, stuck }
  report: Report? = with Pins = edit watcher { rig.display.refresh() } catch _ { none }
  rig.lcd = watcher.lcd
  expect rig.lcd.controller.shown_slot_writes == 0
  report is not none
}

// é has been in slot 0, and the next refresh reads back.
fn after_cafe(half: DecidingHalf = :second) -> Rig {
  var rig = Rig(16, 2, half)
  for text in ["Café", "Tea"] { _ = rig.show([text]) }
  rig.display.request_readback()
  rig
}

test "a stuck row that's off the screen fails the refresh after every retry, until it's free" {
  var rig = after_cafe()
  stuck = Stuck { row: 2, dots: 0x1f }
  var watcher = Watcher { lcd: rig.lcd, stuck }
  with Pins = edit watcher { expect rig.display.refresh() fails :wrong_memory }
  expect watcher.clears == 8
  rig.lcd = watcher.lcd
  expect rig.screen()[0] == "Tea"

  rig.display.set_line(0, "Café")
  for _ in 0..16 { expect not refresh_with(edit rig, stuck) }
  expect rig.refresh() is Report { recoveries: 0, mended: 0, .. }
  expect rig.screen()[0] == "Café"
}

test "a slip after a slot has been read wrong doesn't leave it wrong" {
  var rig = after_cafe(each(DecidingHalf.all))
  right = rig.lcd.controller.patterns
  for row in [2, 3] { rig.lcd.controller.patterns[row] ^= 4 }
  rig.lcd.lose_half_byte(100)
  expect rig.refresh() is Report { recoveries: 1, mended: 0, .. }
  expect rig.lcd.controller.patterns == right
}

test "a row that has been read wrong is put right, whatever slips after that" {
  set_time_limit(120s)
  var ready = Rig(8, 2, each(DecidingHalf.all))
  for text in ["àâ", "Tea"] { _ = ready.show([text]) }
  row = each(0, 7, 12, 14, 15)
  start = row / 8 * 8
  right = copy ready.lcd.controller.patterns[start..start + 8]
  ready.lcd.controller.patterns[row] ^= 0xf
  ready.display.request_readback()

  var display = copy ready.display, watcher = Watcher { lcd: ready.lcd }
  with Pins = edit watcher { _ = display.refresh() }
  is_lost = each(false, true)
  for cycle in watcher.read_by[row]..watcher.lcd.cycles {
    var rig = copy ready
    delay = cycle - ready.lcd.cycles
    if is_lost { rig.lcd.lose_half_byte(delay) } else { rig.lcd.repeat_half_byte(delay) }
    _ = rig.refresh()
    expect rig.lcd.controller.patterns[start..start + 8] == right
    expect rig.lcd.controller.shown_slot_writes == 0
  }
}

// Each row is one of two, so a stuck row is right for half of the symbols that its slot gets.
test "once a stuck row has been found, no refresh succeeds with a symbol that it spoils" (
  seed: u64,
) {
  var rng = random.new(seed), rig = Rig(16, 2, options: Options { retries: rng.below(3) })
  names = "ABCDEFGHIJKL".char_list()
  for name in names {
    var rows = [Row(0); 8]
    for edit row in rows { row = Row(rng.below(2) * 0x1f) }
    rig.display.define("{name}", Bitmap { rows }, '?')
  }

  _ = rig.show(["ABCDEFGH"])
  var quiet = copy rig, is_found = false
  stuck = Stuck { row: rng.below(64), dots: 0x1f }
  for _ in 0..12 {
    text = List.filled_by(rng.below(9), _ => "{names[rng.below(names.size)]}").join("")
    rig.display.set_line(0, text)
    _ = quiet.show([text])
    if not is_found { rig.display.request_readback() }
    if refresh_with(edit rig, stuck) { expect rig.matches(quiet) } else { is_found = true }
  }

  _ = rig.refresh()
  expect rig.matches(quiet)
}

// Losing the low half of the last row gives the 0xF that's expected, and the 0 that's there instead
// then passes for half of the status.
test "a stuck row that has been read wrong fails the refresh, whichever half-byte is lost next" {
  var ready = Rig(8, 2, each(DecidingHalf.all), Options { retries: 1 })
  ready.display.define("X", Bitmap { rows: [0x1f; 8] }, '?')
  for text in ["X", "Tea"] { _ = ready.show([text]) }
  ready.display.request_readback()

  stuck = Stuck { row: 7, dots: 0x10 }
  var display = copy ready.display, watcher = Watcher { lcd: ready.lcd, stuck }
  with Pins = edit watcher { expect display.refresh() fails :wrong_memory }
  for cycle in watcher.read_by[stuck.row]..watcher.lcd.cycles {
    var rig = copy ready
    rig.lcd.lose_half_byte(cycle - ready.lcd.cycles)
    expect not refresh_with(edit rig, stuck)
  }
}
