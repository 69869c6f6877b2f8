// Pauses for longer than the driver asks, so that a busy controller doesn't give a fault away.

import ../eightletters { Bitmap }
import ../rig { Rig }
import ../samples { define_a_to_h }
import ../simulator { DecidingHalf }
import ../tap { Faults, Harm, Mishap }

// With these pauses, the controller is no longer busy after a stray byte, or even after a
// brown-out.
test "slow pins don't hide a fault at any point of a refresh" {
  set_time_limit(120s)
  var ready = Rig(8, 2, each(DecidingHalf.all))
  (before, after) = each(("", ""), ("soup", "stew"), ("é", "éç"))
  _ = ready.show([before])
  ready.display.set_line(0, after)
  ready.display.request_readback()
  unharmed = ready.rehearse()

  (harm, least_pause) = (each(Harm.brown_out, Harm.loss, Harm.stray), each(u16(100), 50_000))
  for delay in 0..unharmed.cycles {
    var rig = copy ready
    _ = rig.refresh(Faults { mishap: Mishap { harm, delay }, least_pause })
    expect rig.matches(unharmed.rig) and rig.lcd.controller.shown_slot_writes == 0
  }
}

// X's load ends by reading a row to skip it. Five losses leave that read half done, so the next
// check takes the 1 of slot 1's old dots and the 0 of 0x0E for 0x10. One more slip puts the bus
// back in step. If that's a stray pulse then a move would pass, so only a second check can save X.
test "half of a row of dots can't pass for half of the status" {
  var ready = Rig(16, 2, :first)
  define_a_to_h(edit ready)
  ready.display.define("X", Bitmap { rows: [9, 9, 9, 9, 9, 9, 9, 1] }, '?')
  _ = ready.show(["ABCDEFGH"])
  _ = ready.show(["A CDEFGH"])
  ready.display.set_line(0, "A CDEFGH      X")
  unharmed = ready.rehearse()

  preview = ready.preview()
  load = preview.delay_of(:write, :pattern(8))
  check = preview.delay_of(:read, :pattern(15)) + 2
  for lost in load..load + 5 { ready.lcd.lose_half_byte(lost) }
  mishap = Mishap { harm: each(Harm.loss, Harm.stray), delay: check + 2 }
  trace = ready.watch_refresh(Faults { mishap, least_pause: 100 })

  // The first check really is fooled.
  fooled = trace.first(transfer => transfer.delay == check)
  expect fooled.kind == :status and fooled.byte == 0x10 and fooled.at != :pattern(0x10)
  expect trace.fault is none and ready.matches(unharmed.rig)
}
