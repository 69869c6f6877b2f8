// Spoils a slot that's off the screen, and follows it through the resets that come after.

import random
import ../eightletters { Bitmap, Options, Report, Row }
import ../rig { Rig }
import ../simulator { DecidingHalf }
import ../tap { Byte, Change, Faults, Trace }

// Returns whether a refresh succeeds with this row stuck. Either way, it changes no shown slot.
fn succeeds_over(edit rig: Rig, stuck: Byte) -> Bool {
  has_succeeded = rig.succeeds_at_refresh(Faults { stuck_bytes: [stuck] })
  expect rig.lcd.controller.shown_slot_writes == 0
  has_succeeded
}

// Returns the delay of the bus cycle that follows the first reading of this row.
fn after_reading(row: Int, trace: Trace) -> Int { trace.delay_of(:read, :pattern(row)) + 2 }

// é has been in slot 0, and the next refresh reads back.
fn after_cafe(half: DecidingHalf = :second) -> Rig {
  var rig = Rig(16, 2, half)
  for text in ["Café", "Tea"] { _ = rig.show([text]) }
  rig.display.request_readback()
  rig
}

test "a stuck row that's off the screen fails the refresh after every retry, until it's free" {
  var rig = after_cafe()
  stuck = Byte.row(2, 0x1f)
  trace = rig.watch_refresh(Faults { stuck_bytes: [stuck] })
  expect trace.fault == :wrong_memory

  // Each reset clears the first cell.
  expect trace.changes.count(change => change == Change { address: 0, code: ' ' }) == 8
  expect rig.screen()[0] == "Tea"

  rig.display.set_line(0, "Café")
  for _ in 0..16 { expect not succeeds_over(edit rig, stuck) }
  expect rig.refresh() is Report { recoveries: 0, mended: 0, .. }
  expect rig.screen()[0] == "Café"
}

test "with rows stuck in two slots, refreshes fail until both are free" {
  var rig = Rig(16, 2)
  for text in ["àâ", "Tea"] { _ = rig.show([text]) }
  rig.display.request_readback()
  (first, second) = (Byte.row(2, 0x1f), Byte.row(8 + 2, 0x1f))
  for stuck_bytes in [[first, second].list(), [second].list()] {
    expect rig.refresh(Faults { stuck_bytes }) fails fault
      and "{fault}" == "the display's memory doesn't hold what was written"
    expect rig.screen()[0] == "Tea"
  }

  expect rig.show(["çéèêëîïô"]) == Report { substitutes: 0, recoveries: 0, mended: 0 }
  expect rig.screen()[0] == "çéèêëîïô" and rig.lcd.controller.shown_slot_writes == 0
}

test "a slip after a slot has been read wrong doesn't leave it wrong" {
  var rig = after_cafe(each(DecidingHalf.all))
  right = rig.lcd.controller.patterns
  for row in [2, 3] { rig.lcd.controller.patterns[row] ^= 4 }

  // The slip comes as the text is read, which is after the wrong rows are and before their mend.
  preview = rig.preview()
  slip = preview.delay_of(:read, :text(17))
  expect after_reading(3, preview) <= slip < preview.delay_of(:write, :pattern(2))
  rig.lcd.lose_half_byte(slip)
  expect rig.refresh() is Report { recoveries: 1, mended: 0, .. }
  expect rig.lcd.controller.patterns == right
}

test "a row that has been read wrong is put right, whatever slips after that" {
  set_time_limit(120s)
  var ready = Rig(8, 2, each(DecidingHalf.all))
  for text in ["àâ", "Tea"] { _ = ready.show([text]) }
  row = each(0, 7, 12, 14, 15)
  start = row / 8 * 8
  right = copy ready.lcd.controller.patterns[start..start + 8]
  ready.lcd.controller.patterns[row] ^= 0xf
  ready.display.request_readback()

  trace = ready.preview()
  expect trace.fault is none
  is_lost = each(false, true)
  for delay in after_reading(row, trace)..trace.cycles() {
    var rig = copy ready
    if is_lost { rig.lcd.lose_half_byte(delay) } else { rig.lcd.repeat_half_byte(delay) }
    _ = rig.refresh()
    expect rig.lcd.controller.patterns[start..start + 8] == right
    expect rig.lcd.controller.shown_slot_writes == 0
  }
}

// Each row is one of two, so a stuck row is right for half of the symbols that its slot gets.
test "once a stuck row has been found, no refresh succeeds with a symbol that it spoils" (
  seed: u64,
) {
  var rng = random.new(seed), rig = Rig(16, 2, options: Options { retries: rng.below(3) })
  names = "ABCDEFGHIJKL".char_list()
  for name in names {
    var rows = [Row(0); 8]
    for edit row in rows { row = Row(rng.below(2) * 0x1f) }
    rig.display.define("{name}", Bitmap { rows }, '?')
  }

  _ = rig.show(["ABCDEFGH"])
  var quiet = copy rig, is_found = false
  stuck = Byte.row(rng.below(64), 0x1f)
  for _ in 0..12 {
    text = List.filled_by(rng.below(9), _ => "{names[rng.below(names.size)]}").join("")
    rig.display.set_line(0, text)
    _ = quiet.show([text])
    if not is_found { rig.display.request_readback() }
    if succeeds_over(edit rig, stuck) { expect rig.matches(quiet) } else { is_found = true }
  }

  _ = rig.refresh()
  expect rig.matches(quiet)
}

// Losing the low half of the last row gives the 0xF that's expected, and the 0 that's there instead
// then passes for half of the status.
test "a stuck row that has been read wrong fails the refresh, whichever half-byte is lost next" {
  var ready = Rig(8, 2, each(DecidingHalf.all), Options { retries: 1 })
  ready.display.define("X", Bitmap { rows: [0x1f; 8] }, '?')
  for text in ["X", "Tea"] { _ = ready.show([text]) }
  ready.display.request_readback()

  stuck = Byte.row(7, 0x10)
  trace = ready.preview(Faults { stuck_bytes: [stuck] })
  expect trace.fault == :wrong_memory
  for delay in after_reading(7, trace)..trace.cycles() {
    var rig = copy ready
    rig.lcd.lose_half_byte(delay)
    expect not succeeds_over(edit rig, stuck)
  }
}
