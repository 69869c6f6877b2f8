// Pauses for longer than the driver asks, so that a busy controller doesn't give a fault away.

import ../eightletters { Bitmap }
import ../rig { Rig }
import ../samples { define_a_to_h }
import ../simulator { DecidingHalf }
import ../tap { Faults, Harm, Mishap }

// With these pauses, the controller is no longer busy after a stray byte, or even after a
// brown-out.
test "slow pins don't hide a fault at any point of a refresh" {
  set_time_limit(120s)
  var ready = Rig(8, 2, each(DecidingHalf.all))
  (before, after) = each(("", ""), ("soup", "stew"), ("é", "éç"))
  _ = ready.show([before])
  ready.display.set_line(0, after)
  ready.display.request_readback()
  unharmed = ready.rehearse()

  (harm, least_pause) = (each(Harm.brown_out, Harm.loss, Harm.stray), each(u16(100), 50_000))
  for delay in 0..unharmed.cycles {
    var rig = copy ready
    _ = rig.refresh(Faults { mishap: Mishap { harm, delay }, least_pause })
    expect rig.matches(unharmed.rig) and rig.lcd.controller.shown_slot_writes == 0
  }
}

// X's load ends by reading a row. Five losses leave that read half done, so the check takes the 1
// of slot 1's old dots and the 0 of 0x0E for 0x10. A sixth stops the move to cell 0x0E.
test "half of a row of dots can't pass for half of the status" {
  var ready = Rig(16, 2, :first)
  define_a_to_h(edit ready)
  ready.display.define("X", Bitmap { rows: [9, 9, 9, 9, 9, 9, 9, 1] }, '?')
  _ = ready.show(["ABCDEFGH"])
  _ = ready.show(["A CDEFGH"])
  ready.display.set_line(0, "A CDEFGH      X")
  unharmed = ready.rehearse()

  for lost in [6, 7, 8, 9, 10] { ready.lcd.lose_half_byte(lost) }
  _ = ready.refresh(Faults { mishap: Mishap { harm: :loss, delay: 24 }, least_pause: 100 })
  expect ready.matches(unharmed.rig)
}
