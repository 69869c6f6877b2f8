# Eight Custom Letters

A Stet package that drives HD44780 character displays over a four-bit bus. You give it lines of
text and bitmaps. It shares the display's eight programmable slots among the symbols on the screen,
uses plain letters for the rest, sends only what has changed, and recovers when the bus loses a
half-byte. It comes with a simulated display, and hasn't been tried on a real one.

## Using it
Add it to your program with `stet add PATH_TO_THIS_FOLDER kitchen/eightletters`.

```stet
import kitchen/eightletters { Bitmap, Display }
import kitchen/eightletters/pins { Pins }
import kitchen/eightletters/simulator { Simulator }

fn main() {
  var lcd = Simulator(), display = Display(columns: 16, rows: 2)

  chili = Bitmap.parse("...#. ..#.. .###. .###. .###. .##.. ##... #....")
  display.define("🌶", chili, substitute: '!', weight: 10)
  display.set_line(0, "Crème brûlée")
  display.set_line(1, "Jalapeños 🌶")

  lcd.lose_half_byte(50)
  report = with Pins = edit lcd { display.refresh() }

  Console.print(lcd.line(0, columns: 16))  // Cr⓪me br①l②e
  Console.print(lcd.line(1, columns: 16))  // Jalapeños ③
  Console.print("{report.substitutes} substitutes, {report.recoveries} recovery")  // 0 and 1
}
```

| Call | What it does |
|-|-|
| `Display(columns, rows, options)` | Makes a display of up to 40×2 or 20×4. Keep one for each panel. |
| `set_line(row, text)` | Replaces a row's text. It fails if the text is too long. |
| `set_line_clipped(row, text)` | Does the same, but drops what doesn't fit. |
| `define(character, bitmap, substitute, weight)` | Draws a symbol of your own, or redraws one. |
| `refresh()` | Updates the panel, and reports its substitutes and recoveries. |
| `request_readback()` | Makes the next refresh read the whole memory back. |

Most accented letters of European languages are built in. When more than eight symbols are needed,
the slots go to those with the most weight, added up over their cells.

Only `refresh` uses the pins. Call it on a timer even when nothing has changed: each call checks
the bus, and one in `Options.readback_period` (16) reads the memory back. After a fault it resets
the controller and redraws, up to `Options.retries` (8) times, and then fails.

To connect other pins, provide the three operations in pins.stet. R/W has to be wired.

demo/main.stet is a program that prints an order screen, with the dots in each slot.

## How it works
The controller's status holds its cursor address, whose halves come back swapped after a slip. The
driver reads it after every cursor move and every run of writes, so a slip can only garble the run
that it happens in. At a few addresses a slip could pass for the right answer (address.stet), and
the planner, which chooses between moves and rewrites, steers around those (plan.stet).

These are means from bench/main.stet on a 20×4 display, and include the readbacks. Writing every
cell and slot, with no checks, would take 292 cycles.

| Between refreshes | Bus cycles | Time on the bus | Processor time, with the simulator |
|-|-:|-:|-:|
| Nothing changes | 14 | 0.5 ms | 0.3 µs |
| A counter ticks | 22 | 0.7 ms | 1.4 µs |
| One order changes | 97 | 2.8 ms | 3.3 µs |
| All 80 cells get new symbols | 357 | 11 ms | 16 µs |

## What's proved
The first two are about the driver's record of what it has written. That the display agrees with
that record is only tested.

- The driver never writes to a slot while a cell shows it.
- After a completed refresh, every cell has the chosen text, and every slot that's shown has the
  right bitmap.
- A symbol that has a bitmap gets its substitute only if all eight slots hold other symbols, all
  different and all needed by the text. Finding each character's cell and bitmap is only tested.
- The status is never read at an address where a lost read could give the right answer.
- A refresh ends, as long as the pins' operations do. No index or sum in the driver can go out of
  range, apart from a 64-bit count of refreshes. That leaves out the simulator and the Unicode
  library.

## What's only tested
All of this is tested on the simulator, which counts timing errors and writes to shown slots.

- Losing any one half-byte of a start-up, a slot swap or a readback leaves the same text and
  symbols as losing none, and changes no shown slot. So does losing any two in a small refresh, or
  random bursts.
- The next refresh mends a stray pulse or a brown-out. The next readback mends any flipped bit or
  stray instruction. Until then, such an upset can stay on the screen.
- A refresh succeeds on a working display, and fails on one that's unplugged or has a stuck pin.
- The slots go to the symbols with the most weight.
- Each pass over the cells takes as few bus cycles as an exhaustive search finds, out of the plans
  that go once around memory from the cursor.
