// Order rows, as a caller sees them.

import ../eightletters { Bitmap }
import ../rig { Rig, beef }

const chili = Bitmap { rows: [1, 2, 6, 14, 14, 12, 24, 0] }

fn laid_out(label: Str, name: Str, tail: Str) -> Text {
  var rig = Rig(16, 2)
  rig.display.set_order(1, label, name, tail)
  rig.row(1)
}

test laid_out {
  "T1", "Pâté", "8€"           => "|T1 Pâté       8€|"
  "", "Pâté", "8€"             => "|Pâté          8€|"
  "T1", "Pâté", ""             => "|T1 Pâté         |"
  "T1", "", "8€"               => "|T1            8€|"
  "", "", ""                   => "|                |"
  "", "Crème brûlée x12", ""   => "|Crème brûlée x12|"
  "Table 12", "Pâté", "12:00"  => "|Table 12 P 12:00|"
  "Fourteen cells", "Pâté", "" => "|Fourteen cells P|"
  "", "Pâté", "Fourteen cells" => "|P Fourteen cells|"
  // Each part is split by itself, and one that takes no cells is empty.
  "e", "\u{301}e", "e\u{301}"  => "|e ?e           é|"
  "\u{200b}", beef, "\u{ad}"   => "|Bœuf à la bourgu|"
}

test "an order with no row or no window is refused, and changes nothing" {
  var rig = Rig(16, 2)
  rig.display.set_order(0, "Table 12", "Pâté", "12:00")
  expect rig.display.set_order(0, "Table 123", each("Pâté", ""), "12:00") fails :no_room_for_name
  expect rig.display.set_order(0, "", "Pâté", "Fifteen letters") fails :no_room_for_name
  expect rig.display.set_order(0, beef, "Pâté", beef) fails :no_room_for_name
  row = each(-1, 2, 4)
  expect rig.display.set_order(row, "", "Pâté", "") fails :no_such_row(row)
  expect rig.row() == "|Table 12 P 12:00|"
}

test "orders and plain lines share a screen, and replace each other" {
  var rig = Rig()
  _ = rig.show(["Kitchen", "A line that is long", "", "Thé"])
  rig.display.set_order(1, "T3", "Pâté", "0:10")
  rig.display.set_order(2, "T12", beef, "4:59")
  rig.display.set_order(3, "T4", beef, "1:00")
  rig.display.set_line(3, "Café")
  _ = rig.refresh()
  expect rig.screen() == ["Kitchen", "T3 Pâté         0:10", "T12 Bœuf à la b 4:59", "Café"]
}

test "the gaps stay blank if the space is redrawn" {
  var rig = Rig(12, 1)
  rig.display.define(" ", chili, substitute: '!')
  rig.display.set_order(0, "T1", "a b", "9")
  expect rig.row() == "|T1 a*b     9|"
}
