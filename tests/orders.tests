// Order rows, as a caller sees them.

import ../eightletters { Options }
import ../rig { Rig }
import ../samples { beef, chili, with_beef }

fn laid_out(label: Str, name: Str, tail: Str) -> Text {
  var rig = Rig(16, 2)
  rig.display.set_order(1, label, name, tail)
  rig.row(1)
}

test laid_out {
  "T1", "Pâté", "8€"           => "|T1 Pâté       8€|"
  "", "Pâté", "8€"             => "|Pâté          8€|"
  "T1", "Pâté", ""             => "|T1 Pâté         |"
  "T1", "", "8€"               => "|T1            8€|"
  "", "", ""                   => "|                |"
  "", "Crème brûlée x12", ""   => "|Crème brûlée x12|"
  "Table 12", "Pâté", "12:00"  => "|Table 12 P 12:00|"
  "Fourteen cells", "Pâté", "" => "|Fourteen cells P|"
  "", "Pâté", "Fourteen cells" => "|P Fourteen cells|"
  // Each part is split by itself, and one that takes no cells is empty.
  "e", "\u{301}e", "e\u{301}"  => "|e ?e           é|"
  "\u{200b}", beef, "\u{ad}"   => "|Bœuf à la bourgu|"
}

test "an order with no row or no window is refused, and changes nothing" {
  var rig = Rig(16, 2)
  rig.display.set_order(0, "Table 12", "Pâté", "12:00")
  expect rig.display.set_order(0, "Table 123", each("Pâté", ""), "12:00") fails :no_room_for_name
  expect rig.display.set_order(0, "", "Pâté", "Fifteen letters") fails :no_room_for_name
  expect rig.display.set_order(0, beef, "Pâté", beef) fails :no_room_for_name
  row = each(-1, 2, 4)
  expect rig.display.set_order(row, "", "Pâté", "") fails :no_such_row(row)
  expect rig.row() == "|Table 12 P 12:00|"
}

test "orders and plain lines share a screen, and replace each other" {
  var rig = Rig()
  _ = rig.show(["Kitchen", "A line that is long", "", "Thé"])
  rig.display.set_order(1, "T3", "Pâté", "0:10")
  rig.display.set_order(2, "T12", beef, "4:59")
  rig.display.set_order(3, "T4", beef, "1:00")
  rig.display.set_line(3, "Café")
  _ = rig.refresh()
  expect rig.screen() == ["Kitchen", "T3 Pâté         0:10", "T12 Bœuf à la b 4:59", "Café"]
}

test "the gaps stay blank if the space is redrawn" {
  var rig = Rig(12, 1)
  rig.display.define(" ", chili, substitute: '!')
  rig.display.set_order(0, "T1", "a b", "9")
  expect rig.row() == "|T1 a*b     9|"
}

// Returns the row, which is the same whether or not there's a refresh after each tick.
fn beef_after(ticks: Int) -> Text {
  var watched = with_beef(), unwatched = with_beef()
  for _ in 0..ticks {
    watched.tick()
    _ = watched.refresh()
  }

  unwatched.tick(ticks)
  expect watched.row() == unwatched.row()
  watched.row()
}

test beef_after {
  each(0..=3)   => "|T12 Bœuf à la b 4:59|"
  4             => "|T12 œuf à la bo 4:59|"
  14            => "|T12 ourguignonn 4:59|"
  each(15..=18) => "|T12 urguignonne 4:59|"
  each(19..=22) => "|T12 Bœuf à la b 4:59|"
  23            => "|T12 œuf à la bo 4:59|"
}

test "a rest is three ticks by default, and can be any number" {
  expect Options {}.rest == 3
  var rig = with_beef(rest: Int.max_value())
  rig.tick(100)
  expect rig.row() == "|T12 Bœuf à la b 4:59|"
}

test "a name that fits never moves, and ticks send nothing for it" {
  var rig = Rig(16, 2)
  rig.display.set_order(0, "", "Pâté", "8€")
  rig.display.set_order(1, "", "Crème brûlée x12", "")
  expect rig.row() == "|Pâté          8€|"

  // The two cycles are the check that begins every refresh.
  before = rig.lcd.cycles
  rig.tick(each(0..10))
  expect rig.row(1) == "|Crème brûlée x12|"
  expect rig.lcd.cycles - before == 2
}

test "each name moves by itself" {
  var rig = with_beef()
  rig.tick(2)
  rig.display.set_order(3, "T1", "Crêpe de Noël", "12:00")
  rig.tick(5)
  expect rig.row(0) == "|T12  à la bourg 4:59|" and rig.row(3) == "|T1 êpe de Noël 12:00|"
  rig.tick(4)
  expect rig.row(0) == "|T12 a bourguign 4:59|" and rig.row(3) == "|T1 Crêpe de No 12:00|"
}

test "a name is left moving by a call that's refused, but not by a plain line" {
  var rig = with_beef()
  rig.tick(4)
  expect rig.display.set_line(0, beef) fails :too_long(23)
  expect rig.display.set_order(0, beef, "Pâté", "") fails :no_room_for_name
  rig.tick()
  expect rig.row() == "|T12 uf à la bou 4:59|"

  if each(false, true) {
    rig.display.set_line(0, "Thé")
  } else {
    rig.display.set_line_clipped(0, "Thé")
  }

  rig.tick(each(0..6))
  expect rig.row() == "|Thé                 |"
}

test "characters out of sight need no slot" {
  var rig = Rig(8, 1, options: Options { rest: 0 })
  rig.display.set_order(0, "", "àâçéèêëîïô", "")
  for shown in ["àâçéèêëî", "âçéèêëîï", "çéèêëîïô", "àâçéèêëî"] {
    expect rig.refresh().substitutes == 0
    expect rig.screen() == [shown]
    rig.tick()
  }

  expect rig.lcd.controller.shown_slot_writes == 0
}

test "an undrawn character isn't counted while it's out of sight, and can be drawn there" {
  var rig = Rig(4, 1, options: Options { rest: 0 })
  rig.display.set_order(0, "", "Soup🌶", "")
  expect rig.refresh().substitutes == 0
  rig.display.define("🌶", chili, substitute: '!')
  rig.tick()
  expect rig.row() == "|oup*|" and rig.slot_holds(0, chili)
}

test "the same name keeps its first cell, however it's encoded, until a plain line replaces it" {
  var rig = with_beef("9:59")
  rig.tick(6)
  expect rig.row() == "|T12 f à la bour 9:59|"

  same = each("Bœuf a\u{300} la bourguignonne", "Bœuf à la bour\u{ad}guignonne")
  rig.display.set_order(0, "T12", same, "10:00")
  expect rig.row() == "|T12 f à la bou 10:00|"
  rig.tick()
  expect rig.row() == "|T12  à la bour 10:00|"

  rig.display.set_line(0, "Thé")
  rig.tick(5)
  expect rig.row() == "|Thé                 |"
  rig.display.set_order(0, "T12", beef, "10:00")
  expect rig.row() == "|T12 Bœuf à la  10:00|"
}

test "a name at its end stays there when its window narrows, until its rest is over" {
  var rig = with_beef("9:59")
  rig.tick(16)
  rig.display.set_order(0, "T12", beef, "10:00")
  for _ in 0..3 {
    expect rig.row() == "|T12 rguignonne 10:00|"
    rig.tick()
  }

  expect rig.row() == "|T12 Bœuf à la  10:00|"
}

test "a name that a wider window takes to its end, or past it, has a whole rest there" {
  var rig = with_beef("9:59")
  rig.tick(each(10, 14))
  rig.display.set_order(0, "T12", beef, "")
  for _ in 0..4 {
    expect rig.row() == "|T12 la bourguignonne|"
    rig.tick()
  }

  expect rig.row() == "|T12 Bœuf à la bourgu|"
}

test "a name at its start keeps the ticks that it has rested" {
  var rig = with_beef("9:59")
  rig.tick(3)
  rig.display.set_order(0, "T1", beef, "9:58")
  expect rig.row() == "|T1 Bœuf à la bo 9:58|"
  rig.tick()
  expect rig.row() == "|T1 œuf à la bou 9:58|"
}

test "a different name starts afresh, even if the display can't show the difference" {
  var rig = Rig(4, 1, options: Options { rest: 1 })
  rig.display.set_order(0, "", "Ewẹ\u{301}du's", "")
  rig.tick(3)
  rig.display.set_order(0, "", each("Ewẹ\u{301}du'S", "Ewẹ\u{300}du's", "Ewẹ\u{301}du’s"), "")
  rig.tick()
  expect rig.row() == "|Ewed|"
}

test "a name that has just stopped fitting starts afresh" {
  var rig = Rig(8, 1, options: Options { rest: 1 })
  rig.display.set_order(0, "", "Quiche", "9:59")
  rig.tick(3)
  expect rig.row() == "|ich 9:59|"
  rig.display.set_order(0, "", "Quiche", "")
  rig.tick(each(0..3))
  rig.display.set_order(0, "", "Quiche", "9:59")
  rig.tick()
  expect rig.row() == "|Qui 9:59|"
  rig.tick()
  expect rig.row() == "|uic 9:59|"
}

type Width = u8 where 1 <= it <= 7
type Updates = List<Width> where it.size <= 3
type ShortRest = Int where 0 <= it <= 4

test "a name keeps going round, however often its window changes" (
  rest: ShortRest,
  updates: [Updates; 40],
) {
  var rig = Rig(10, 1, options: Options { rest })
  rig.display.set_order(0, "", "ABCDEFGH", "--")
  var turns = ""
  for widths in updates {
    for width in widths {
      rig.display.set_order(0, "", "ABCDEFGH", "-".repeat(9 - Int(width)))
    }

    row = rig.row()
    turns.add(if row.has('A') { "A" } else if row.has('H') { "H" } else { "-" })
    rig.tick()
  }

  // It's never held at either end or on the way, and it never turns back.
  expect not turns.contains("A".repeat(rest + 2)) and not turns.contains("H".repeat(rest + 2))
  expect not turns.contains("-".repeat(7)) and not turns.contains("-A") and not turns.contains("H-")
}

test "still text keeps its accents, and a moving name has any slots that are left" {
  var rig = Rig(16, 2)
  rig.display.set_line(0, "àâçéèêëî")
  rig.display.set_order(1, "", "Soup of the day ôôô", "")
  expect rig.refresh().substitutes == 0
  expect rig.row(1) == "|Soup of the day |"

  rig.tick(6)
  expect rig.refresh().substitutes == 3
  expect rig.screen() == ["àâçéèêëî", "p of the day ooo"]

  rig.display.set_line(0, "àâçéèêë")
  expect rig.refresh().substitutes == 0
  expect rig.screen() == ["àâçéèêë", "p of the day ôôô"]
}

fn beside_eight_accents(label: Str, name: Str, tail: Str) -> Text {
  var rig = Rig(16, 2)
  rig.display.define("🌶", chili, substitute: '!', weight: 10)
  rig.display.set_line(0, "àâçéèêëî")
  rig.display.set_order(1, label, name, tail)
  rig.row(1)
}

// A label, a tail and a name that fits are still text. A name that's resting isn't.
test beside_eight_accents {
  "🌶", "Curry with lime rice", ""   => "|* Curry with lim|"
  "", "Curry with lime rice", "🌶"   => "|Curry with lim *|"
  "", "🌶 Curry", ""                 => "|* Curry         |"
  "", "🌶 Curry with lime rice", ""  => "|! Curry with lim|"
  "", "🌶 Curry with lime rice", "🌶" => "|* Curry with l *|"
}

test "a name may be any length" {
  var rig = Rig(8, 1, options: Options { rest: 0 })
  rig.display.set_order(0, "", "{"-".repeat(100_000)}Pâté", "")
  rig.tick(100_004 - 8)
  expect rig.row() == "|----Pâté|"
}
