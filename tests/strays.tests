// Adds a stray pulse at every point of a refresh, and compares the result with a display that had
// none.

import random
import ../eightletters { Bitmap, Options }
import ../rig { Rig, Unharmed }
import ../samples { define_a_to_h, dinner, lunch, random_lines, showing }
import ../simulator { DecidingHalf }

fn expect_stray_is_overcome(ready: Rig, stray: Int, unharmed: Unharmed) {
  var rig = copy ready
  rig.lcd.repeat_half_byte(stray)
  _ = rig.refresh()

  // A stray after the last half-byte harms nothing, and is found by the next refresh.
  if stray == unharmed.cycles - 1 {
    expect rig.lcd.controller == unharmed.rig.lcd.controller
    expect rig.refresh().recoveries == 1
  }

  expect rig.lcd.controller.shown_slot_writes == 0
  expect rig.matches(unharmed.rig)
}

fn expect_each_stray_is_overcome(take ready: Rig, lines: [Text]) {
  ready.set_lines(lines)
  unharmed = ready.rehearse()
  for stray in 0..unharmed.cycles { expect_stray_is_overcome(ready, stray, unharmed) }
}

test "a stray pulse in a slot's last row doesn't reach the slot after it" {
  var ready = Rig(16, 2, each(DecidingHalf.all))
  _ = ready.show(["àâçéèêëî"])

  // ø has a dot in its last row, and ô differs from some of these in the row before.
  var letters = "àâçéèêëî".char_list()
  letters[each(0..8)] = each('ø', 'ô')
  expect_each_stray_is_overcome(ready, [letters.map(letter => "{letter}").join("")])
}

// X changes two rows of slot 0, which leaves the cursor at 0x02. A stray pulse after that check
// turns the move to 0x30 into a step to 0x03, which looks like 0x30 with its halves swapped.
test "a stray pulse between two loads doesn't send the second to a shown slot" {
  var ready = Rig(16, 2, each(DecidingHalf.all))
  define_a_to_h(edit ready)
  ready.display.define("X", Bitmap { rows: [31, 31, 0, 0, 0, 0, 0, 0] }, '?')
  ready.display.define("Y", Bitmap { rows: [9, 9, 9, 9, 9, 9, 9, 6] }, '?')
  _ = ready.show(["ABCDEFGH"])
  _ = ready.show(["BCDEFH"])
  expect_each_stray_is_overcome(ready, ["BCDEFHXY"])
}

test "a stray pulse can come at any point of a start-up, a slot swap or a readback" {
  var ready = Rig(deciding_half: each(DecidingHalf.all), options: Options { readback_period: 1 })
  if each(false, true) { _ = ready.show(lunch) }
  expect_each_stray_is_overcome(ready, dinner)
}

test "a stray pulse is overcome between any two screens" (seed: u64, half: DecidingHalf) {
  var rng = random.new(seed), rig = Rig(deciding_half: half)
  for _ in 0..20 {
    rig.set_lines(random_lines(edit rng))
    unharmed = rig.rehearse()
    expect_stray_is_overcome(rig, rng.below(unharmed.cycles), unharmed)
    rig = unharmed.rig
  }
}

test "a stray pulse in the last slot's first load doesn't reach the first slot" {
  var ready = Rig(16, 2, each(DecidingHalf.all))
  _ = ready.show(["àâçéèêë"])
  expect_each_stray_is_overcome(ready, ["àâçéèêëî"])
}

test "a stray pulse between refreshes is overcome by the next" {
  var rig = showing(lunch, half: each(DecidingHalf.all))
  rig.set_lines(each(lunch, dinner))
  unharmed = rig.rehearse()
  rig.lcd.stray_pulse()
  rig.expect_recovery(unharmed)
}
