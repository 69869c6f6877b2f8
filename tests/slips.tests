// Loses half-bytes at every point of a refresh, and compares the result with a display that lost
// none.

import ../eightletters { Options }
import ../rig { Rig, Unharmed }
import ../samples { dinner, lunch, showing }
import ../simulator { DecidingHalf }

fn expect_losses_are_overcome(take rig: Rig, losses: [Int], unharmed: Unharmed) {
  for lost in losses { rig.lcd.lose_half_byte(lost) }
  rig.expect_recovery(unharmed)
}

test "any one half-byte can be lost from the first refresh" {
  var ready = Rig(deciding_half: each(DecidingHalf.all))
  ready.set_lines(lunch)
  unharmed = ready.rehearse()
  expect unharmed.rig.screen() == lunch

  // The first three half-bytes only repeat themselves, so losing one of them can do no harm.
  for lost in 0..3 {
    var rig = copy ready
    rig.lcd.lose_half_byte(lost)
    _ = rig.refresh()
    expect rig.matches(unharmed.rig)
  }

  for lost in 3..unharmed.cycles { expect_losses_are_overcome(ready, [lost], unharmed) }
}

test "any one half-byte can be lost while shown slots are reloaded" {
  var ready = showing(lunch, half: each(DecidingHalf.all))
  ready.set_lines(dinner)
  unharmed = ready.rehearse()
  for lost in 0..unharmed.cycles { expect_losses_are_overcome(ready, [lost], unharmed) }
}

test "any half-byte can be lost from a readback" {
  ready = showing(lunch, Options { readback_period: 1 }, each(DecidingHalf.all))
  for lost in 0..ready.rehearse().cycles {
    var rig = copy ready
    rig.lcd.lose_half_byte(lost)
    expect rig.refresh().recoveries == 1
    expect rig.matches(ready) and rig.lcd.controller.shown_slot_writes == 0
  }
}

test "any two can be lost, even if the second is during the recovery" {
  set_time_limit(480s)
  var ready = Rig(8, 2, each(DecidingHalf.all))
  _ = ready.show(["àâçéèêëî"])
  ready.set_lines(["ô", "é"])
  unharmed = ready.rehearse()
  for first in 0..unharmed.cycles {
    var once = copy ready
    once.lcd.lose_half_byte(first)
    _ = once.refresh()
    for second in first + 1..once.lcd.cycles - ready.lcd.cycles {
      expect_losses_are_overcome(ready, [first, second], unharmed)
    }
  }
}

test "with no retries a slip fails the refresh, and the next one recovers" {
  var rig = showing(dinner, Options { retries: 0 })
  rig.lcd.lose_half_byte(9)
  expect rig.show(lunch) fails :out_of_step
  expect rig.refresh().recoveries == 0
  expect rig.screen() == lunch
}
