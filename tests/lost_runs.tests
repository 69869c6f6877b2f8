// Loses unbroken runs of half-bytes. An even number of them leaves the bus in step.

import ../rig { Rig }
import ../simulator { DecidingHalf }

const orders: List<Text> = ["T12 Crème brûlée", "T7 Soup", "", ""]

fn lose_run(edit rig: Rig, first: Int, count: Int) {
  for lost in first..first + count { rig.lcd.lose_half_byte(lost) }
}

// Returns how many bus cycles the next refresh takes if nothing is lost.
fn cycles_of(ready: Rig) -> Int {
  var rig = ready
  _ = rig.refresh()
  rig.lcd.cycles - ready.lcd.cycles
}

test "a readback that loses two half-bytes in a row still undoes an upset setting" {
  var ready = Rig(deciding_half: each(DecidingHalf.all))
  _ = ready.show(orders)
  unharmed = copy ready

  // These switch the display off, show a blinking cursor, and scroll on each write.
  _ = ready.lcd.controller.execute(each(u8(0x08), 0x0f, 0x07))
  ready.display.request_readback()
  for first in 0..cycles_of(ready) - 1 {
    var rig = copy ready
    lose_run(edit rig, first, 2)
    _ = rig.refresh()
    expect rig.matches(unharmed)
  }
}

test "a start-up that loses half-bytes 18 and 19, and any later two, switches the display on" {
  var ready = Rig()
  ready.display.set_line(0, "T12 Soup")
  for second in 20..cycles_of(ready) {
    var rig = copy ready
    for first in [18, second] { lose_run(edit rig, first, 2) }
    _ = rig.refresh()
    expect rig.lcd.controller.is_on and rig.screen()[0] == "T12 Soup"
  }
}
