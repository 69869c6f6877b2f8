// Measures refreshes of the largest display: their bus cycles, their time on the bus, and the
// processor time of the driver and the simulator together.

import eightletters { Display }
import eightletters/pins { Pins }
import eightletters/simulator { Simulator }

const refreshes = 100_000

// The cycles that it takes just to write 80 cells and eight slots, with nothing checked.
const full_redraw_cycles = 2 * (1 + 80 + 1 + 64)

const dishes = [
  "Crème brûlée",
  "Bœuf à la niçoise",
  "Pâté de campagne",
  "Crêpe de Noël",
  "Żurek z jajkiem",
  "Smørrebrød",
  "Pão de queijo",
  "Svíčková",
  "Fish and chips",
]

// Any four of these need about ten times the slots that there are.
const crowded = [
  "àáâãāăåąçćĉčďèéêëēėę",
  "ěğģìíîïīįĺľńňòóôõōőŕ",
  "řśşšťùúûūůűýÿźżžæœøß",
  "ÀÁÂÃÄÅÇÈÉÊËÌÍÎÏÑÙÚÛÜ",
  "ÝŠĞŘĄĆČĎĘĚĹŃŇŔŚŞŤŮŰŁ",
]

fn measure(name: Str, change: fn(edit Display, Int) fails eightletters.Refusal) {
  var lcd = Simulator(), display = Display(20, 4)
  with Pins = edit lcd { _ = display.refresh() }

  (cycles, micros, start) = (lcd.cycles, lcd.micros, Clock.monotonic())
  for turn in 0..refreshes {
    change(edit display, turn)
    with Pins = edit lcd { _ = display.refresh() }
  }

  processor = mean((Clock.monotonic() - start).micros())
  bus = "{mean(lcd.cycles - cycles)} cycles and {mean(lcd.micros - micros)} us on the bus"
  Console.print("{name}: {bus}, {processor} us of processor time")
}

fn mean(total: Int) -> Text { (F64(total) / F64(refreshes)).to_fixed(1) }

fn main() {
  Console.print("Means of {refreshes} refreshes. A full redraw takes {full_redraw_cycles} cycles.")
  measure("nothing changes", (edit _display, _) => {})
  measure("a counter ticks", (edit display, turn) => display.set_line(0, "Order {turn}"))
  measure("one order changes", (edit display, turn) => {
    display.set_line(turn % 4, dishes[turn % dishes.size])
  })

  measure("80 symbols change", (edit display, turn) => {
    for row in 0..4 { display.set_line(row, crowded[(turn + row) % crowded.size]) }
  })

  measure("four names move", (edit display, turn) => {
    for row in 0..4 {
      display.set_order(row, "T{row}", dishes[row], "{turn / 4 % 90 + 10}:00")
    }

    display.tick()
  })
}
