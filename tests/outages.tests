// Cuts the display's power for an instant, or pulls its plug.

import ../eightletters { Options }
import ../rig { Rig }
import ../samples { dinner, lunch, showing }
import ../simulator { DecidingHalf }
import ../tap { Faults, Harm, Mishap }

test "a brown-out between refreshes is overcome by the next" {
  var rig = showing(lunch, half: each(DecidingHalf.all))
  rig.set_lines(each(lunch, dinner))
  unharmed = rig.rehearse()
  rig.lcd.brown_out()
  rig.expect_recovery(unharmed)
}

test "a brown-out takes three retries, and with two it's left for the next refresh" {
  retries = each(2, 3)
  var rig = showing(["T12 Soup"], Options { retries })
  rig.lcd.brown_out()
  if retries == 3 {
    expect rig.refresh().recoveries == 3
  } else {
    expect rig.refresh() fails fault and "{fault}" == "the display's bus is out of step"
    expect rig.refresh().recoveries == 0
  }

  expect rig.screen()[0] == "T12 Soup"
}

test "a refresh fails while the display is unplugged, and works once it's back" {
  var rig = showing(lunch)
  rig.set_lines(dinner)
  unharmed = rig.rehearse()
  rig.lcd.is_plugged_in = false
  expect rig.refresh() fails :no_answer

  rig.lcd.is_plugged_in = true
  if each(false, true) { rig.lcd.brown_out() }
  _ = rig.refresh()
  expect rig.matches(unharmed.rig) and rig.lcd.controller.shown_slot_writes == 0
}

test "a refresh overcomes a brown-out at any point, and fails if it's unplugged at any" {
  set_time_limit(120s)
  var ready = showing(lunch, Options { readback_period: 1 }, each(DecidingHalf.all))
  ready.set_lines(dinner)
  unharmed = ready.rehearse()

  harm = each(Harm.brown_out, Harm.unplug)
  for delay in 0..unharmed.cycles {
    var rig = copy ready
    faults = Faults { mishap: Mishap { harm, delay } }
    if harm == :unplug {
      expect rig.refresh(faults) fails :no_answer
      rig.lcd.is_plugged_in = true
      _ = rig.refresh()
    } else {
      expect rig.refresh(faults).recoveries > 0
    }

    expect rig.matches(unharmed.rig) and rig.lcd.controller.shown_slot_writes == 0
  }
}

// The controller is back on eight bits, and takes the 0 of "return home" for "show the cursor". A
// blank screen would then read back as it should.
test "a brown-out just before the cursor is sent home doesn't leave it blinking" {
  var ready = Rig()
  _ = ready.refresh()
  ready.display.request_readback()

  home = ready.preview().first(transfer => transfer.kind == :instruction and transfer.byte is 2 | 3)
  mishap = Mishap { harm: :brown_out, delay: home.delay }
  _ = ready.refresh(Faults { mishap, least_pause: 50_000 })
  expect not ready.lcd.controller.shows_cursor
}

// Unplugs the display for this many attempts at a refresh. With no display, an attempt ends at its
// first check, which is ten cycles into the reset.
fn miss_attempts(edit rig: Rig, attempts: Int) {
  for lost in 0..attempts * 10 { rig.lcd.lose_half_byte(lost) }
}

test "a refresh overcomes as many faults as it has retries, and no more" {
  (options, retries) = each(
    (Options {}, 8),
    (Options { retries: 0 }, 0),
    (Options { retries: 1 }, 1),
    (Options { retries: 30 }, 30),
  )

  faults = each(0..retries + 2)
  var rig = Rig(options: options)
  miss_attempts(edit rig, faults)
  if faults <= retries {
    expect rig.show(lunch).recoveries == faults
    expect rig.screen() == lunch
  } else {
    expect rig.show(lunch) fails :no_answer
    expect rig.lcd.cycles == faults * 10
  }
}
