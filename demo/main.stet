// A kitchen's order screen, on a simulated display that has a bad day.

import eightletters { Bitmap, Display }
import eightletters/pins { Pins }
import eightletters/simulator { Simulator }

const columns = 20
const rows = 4

// Refreshes the display, and prints its rows beside the dots in its eight slots.
fn show(title: Str, edit display: Display, edit lcd: Simulator) {
  before = lcd.cycles
  report = with Pins = edit lcd { display.refresh() }

  Console.print(title)
  counts = "substitutes: {report.substitutes}, recoveries: {report.recoveries}"
  Console.print("bus cycles: {lcd.cycles - before}, {counts}, mended: {report.mended}")

  border = "─".repeat(columns)
  Console.print("┌{border}┐    ⓪      ①      ②      ③      ④      ⑤      ⑥      ⑦")
  for y in 0..rows {
    slots = List.filled_by(8, slot => dots(lcd, slot, y)).join("  ")
    Console.print("│{lcd.line(y, columns)}│  {slots}")
  }

  Console.print("└{border}┘\n")
}

// Draws two rows of a slot's dots as one line of text.
fn dots(lcd: Simulator, slot: Int, y: Int) -> Text {
  var text = ""
  for x in reverse 0..5 {
    upper = (lcd.controller.patterns[slot * 8 + y * 2] >> x) & 1
    lower = (lcd.controller.patterns[slot * 8 + y * 2 + 1] >> x) & 1
    text.add([" ", "▄", "▀", "█"][upper * 2 + lower])
  }

  text
}

fn show_orders(edit display: Display, edit lcd: Simulator) {
  beef = "Bœuf à la bourguignonne"
  display.set_line(0, "Orders")
  display.set_order(1, "T12", beef, "9:59")
  display.set_order(2, "T3", "Pâté", "2:10")

  // A warning goes in the label or the tail, where it's always in sight and comes first for a slot.
  display.set_order(3, "T7🌶", "Crêpe jalapeño et maïs", "0:45")
  show("Each order has a table, a dish and a timer.", edit display, edit lcd)

  for _ in 0..6 { display.tick() }
  show("Six ticks later, the long names have rested and moved.", edit display, edit lcd)

  display.set_order(1, "T12", beef, "10:00")
  show("A timer grows, and its name keeps its place.", edit display, edit lcd)
}

fn main() {
  var lcd = Simulator(), display = Display(columns, rows)

  // A warning matters more than an accent, so it gets more weight.
  chili = Bitmap.parse("...#. ..#.. .###. .###. .###. .##.. ##... #....")
  display.define("🌶", chili, substitute: '!', weight: 10)

  display.set_line(0, "1 Crème brûlée")
  display.set_line(1, "2 Bœuf à la niçoise")
  display.set_line(2, "1 Pâté")
  display.set_line(3, "1 Crêpe")
  show("Eight accents fit in eight slots.", edit display, edit lcd)

  display.set_line(2, "3 Pâté")
  show("One digit changes.", edit display, edit lcd)

  display.set_line(3, "1 Crêpe jalapeño 🌶")
  show("A ninth symbol takes a slot, and an accent gives way.", edit display, edit lcd)

  lcd.lose_half_byte(9)
  display.set_line(0, "2 Soupe du jour")
  show("The bus loses a half-byte.", edit display, edit lcd)

  lcd.controller.text[0] = '9'
  display.request_readback()
  show("An upset turns a 2 into a 9, and a readback mends it in place.", edit display, edit lcd)

  for row in [2, 3] { lcd.controller.patterns[2 * 8 + row] ^= 0x1f }
  display.request_readback()
  show("Another spoils two rows of a symbol, which counts as one mend.", edit display, edit lcd)

  show_orders(edit display, edit lcd)
}
