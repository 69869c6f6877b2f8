// Loses half-bytes at every point of a refresh, and compares the result with a display that lost
// none.

import random
import ../eightletters { Options }
import ../rig { Rig, Unharmed }
import ../samples { dinner, lunch, random_lines, showing }
import ../simulator { DecidingHalf }

fn expect_recovery(ready: Rig, losses: [Int], unharmed: Unharmed) {
  var rig = copy ready
  for lost in losses { rig.lcd.lose_half_byte(lost) }
  expect rig.refresh().recoveries > 0
  expect rig.matches(unharmed.rig)
  expect rig.lcd.controller.shown_slot_writes == 0 and rig.lcd.timing_errors == 0
}

test "any one half-byte can be lost from the first refresh" {
  var ready = Rig(deciding_half: each(DecidingHalf.all))
  ready.set_lines(lunch)
  unharmed = ready.rehearse()
  expect unharmed.rig.screen() == lunch

  // The first three half-bytes only repeat themselves, so losing one of them can do no harm.
  for lost in 0..3 {
    var rig = copy ready
    rig.lcd.lose_half_byte(lost)
    _ = rig.refresh()
    expect rig.matches(unharmed.rig)
  }

  for lost in 3..unharmed.cycles { expect_recovery(ready, [lost], unharmed) }
}

test "any one half-byte can be lost while shown slots are reloaded" {
  var ready = showing(lunch, half: each(DecidingHalf.all))
  ready.set_lines(dinner)
  unharmed = ready.rehearse()
  for lost in 0..unharmed.cycles { expect_recovery(ready, [lost], unharmed) }
}

test "any two can be lost, even if the second is during the recovery" {
  set_time_limit(480s)
  var ready = Rig(8, 2, each(DecidingHalf.all))
  _ = ready.show(["àâçéèêëî"])
  ready.set_lines(["ô", "é"])
  unharmed = ready.rehearse()
  for first in 0..unharmed.cycles {
    var once = copy ready
    once.lcd.lose_half_byte(first)
    _ = once.refresh()
    for second in first + 1..once.lcd.cycles - ready.lcd.cycles {
      expect_recovery(ready, [first, second], unharmed)
    }
  }
}

fn expect_burst_is_overcome(before: [Text], after: [Text], first: Int, count: Int) {
  // A long burst goes on to spoil one retry for each ten cycles.
  var ready = Rig(40, 2, options: Options { retries: 20 })
  _ = ready.show(before)
  ready.set_lines(after)
  unharmed = ready.rehearse()
  expect_recovery(ready, List.filled_by(count, at => first + at), unharmed)
}

// The cursor stays at 0x24, which reads as the 0x42 that it should have reached.
test "a burst of losses can't hide behind the swapped halves of the status" {
  expect_burst_is_overcome([], ["{" ".repeat(36)}Tabl", "e7"], first: 6, count: 11)
}

test "a burst of losses can't hide in a run that ends where it began" {
  (before, after) = ("àâçéèêëî".repeat(5), "ïôûœÉ€ab".repeat(5))
  expect_burst_is_overcome([before, before], [after, after], first: 2, count: 160)
}

test "a long shift on a noisy bus shows what a quiet one would" (seed: u64, half: DecidingHalf) {
  var rng = random.new(seed), noisy = Rig(deciding_half: half), quiet = Rig()
  for _ in 0..20 {
    // Losses come in bursts, and may fall in this refresh or a later one.
    start = rng.below(400)
    for _ in 0..rng.below(5) { noisy.lcd.lose_half_byte(start + rng.below(12)) }

    lines = random_lines(edit rng)
    expect noisy.show(lines).substitutes == quiet.show(lines).substitutes
    expect noisy.matches(quiet)
  }

  expect noisy.lcd.controller.shown_slot_writes == 0
}

test "a stray pulse or a brown-out between refreshes is mended by the next" {
  var rig = showing(lunch, half: each(DecidingHalf.all))
  rig.set_lines(each(lunch, dinner))
  unharmed = rig.rehearse()
  if each(false, true) { rig.lcd.stray_pulse() } else { rig.lcd.brown_out() }
  expect rig.refresh().recoveries > 0
  expect rig.matches(unharmed.rig) and rig.lcd.controller.shown_slot_writes == 0
}

test "a refresh fails while the display is unplugged, and works once it's back" {
  var rig = showing(lunch)
  rig.set_lines(dinner)
  unharmed = rig.rehearse()
  rig.lcd.is_plugged_in = false
  expect rig.refresh() fails :no_answer

  rig.lcd.is_plugged_in = true
  if each(false, true) { rig.lcd.brown_out() }
  _ = rig.refresh()
  expect rig.matches(unharmed.rig) and rig.lcd.controller.shown_slot_writes == 0
}

// Unplugs the display for this many attempts at a refresh. With no display, an attempt ends at its
// first check, which is ten cycles into the reset.
fn miss_attempts(edit rig: Rig, attempts: Int) {
  for lost in 0..attempts * 10 { rig.lcd.lose_half_byte(lost) }
}

test "a refresh overcomes as many faults as it has retries, and no more" {
  (options, retries) = each(
    (Options {}, 8),
    (Options { retries: 0 }, 0),
    (Options { retries: 1 }, 1),
    (Options { retries: 30 }, 30),
  )

  faults = each(0..retries + 2)
  var rig = Rig(options: options)
  miss_attempts(edit rig, faults)
  if faults <= retries {
    expect rig.show(lunch).recoveries == faults
    expect rig.screen() == lunch
  } else {
    expect rig.show(lunch) fails :no_answer
    expect rig.lcd.cycles == faults * 10
  }
}

test "with no retries a slip fails the refresh, and the next one recovers" {
  var rig = showing(dinner, Options { retries: 0 })
  rig.lcd.lose_half_byte(9)
  expect rig.show(lunch) fails :out_of_step
  expect rig.refresh().recoveries == 0
  expect rig.screen() == lunch
}
