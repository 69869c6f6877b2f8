// Adds a stray pulse at every point of a refresh, and compares the result with a display that had
// none.

import ../rig { Rig }
import ../simulator { DecidingHalf }

fn expect_each_stray_is_overcome(ready: Rig, lines: [Text]) {
  var unharmed = copy ready
  _ = unharmed.show(lines)
  cycles = unharmed.lcd.cycles - ready.lcd.cycles
  for stray in 0..cycles {
    var rig = copy ready
    rig.lcd.repeat_half_byte(stray)
    _ = rig.show(lines)

    // A stray after the last half-byte harms nothing, and is found by the next refresh.
    if stray == cycles - 1 {
      expect rig.lcd.controller.text == unharmed.lcd.controller.text
      expect rig.refresh().recoveries == 1
    }

    expect rig.lcd.controller.shown_slot_writes == 0
    expect rig.matches(unharmed)
  }
}

test "a stray pulse in a slot's last row doesn't reach the slot after it" {
  var ready = Rig(16, 2, each(DecidingHalf.all))
  _ = ready.show(["àâçéèêëî"])

  // ø has a dot in its last row, and ô differs from some of these in the row before.
  var letters = "àâçéèêëî".char_list()
  letters[each(0..8)] = each('ø', 'ô')
  expect_each_stray_is_overcome(ready, [letters.map(letter => "{letter}").join("")])
}
