// Harms the bus while names move, and compares the result with a display that came to no harm.

import ../eightletters { Options }
import ../rig { Rig }
import ../samples { with_beef }
import ../simulator { DecidingHalf }

// Each tick reloads a slot that's on the screen.
fn with_ten_accents(half: DecidingHalf) -> Rig {
  var rig = Rig(8, 1, half, Options { rest: 0 })
  rig.display.set_order(0, "", "àâçéèêëîïô", "")
  rig
}

// Refreshes before the first tick and after each, and returns the display after every refresh.
fn run(take rig: Rig, ticks: Int) -> List<Rig> {
  var after = List<Rig>()
  for _ in 0..=ticks {
    expect rig.refresh().substitutes == 0
    after.push(rig)
    rig.tick()
  }

  after
}

test "any one half-byte can be lost or repeated while a name goes round" {
  set_time_limit(120s)
  half = each(DecidingHalf.all)
  (ready, ticks) = if each(false, true) {
    (with_beef(half: half), 23)
  } else {
    (with_ten_accents(half), 3)
  }

  unharmed = run(ready, ticks)
  is_lost = each(false, true)
  for cycle in 0..unharmed[ticks].lcd.cycles {
    var rig = copy ready
    if is_lost { rig.lcd.lose_half_byte(cycle) } else { rig.lcd.repeat_half_byte(cycle) }
    for tick, harmed in run(rig, ticks) {
      // A stray pulse in a refresh's last cycle harms nothing, and is found by the next.
      if not is_lost and cycle == unharmed[tick].lcd.cycles - 1 {
        expect harmed.lcd.controller == unharmed[tick].lcd.controller
      } else {
        expect harmed.matches(unharmed[tick])
      }

      expect harmed.lcd.controller.shown_slot_writes == 0
    }
  }
}

test "a refresh that fails doesn't move a name, and ticks go on without a display" {
  var rig = with_beef()
  for _ in 0..4 {
    rig.tick()
    _ = rig.refresh()
  }

  rig.lcd.is_plugged_in = false
  expect rig.refresh() fails :no_answer
  rig.tick(2)
  rig.lcd.is_plugged_in = true
  expect rig.row() == "|T12 f à la bour 4:59|"
}
