# Eight Custom Letters

This Stet package drives the small text display of a restaurant's order terminal. Such a display has
an HD44780 controller, with a fixed alphabet and just eight *slots* for homemade symbols, and a menu
can easily have more accented letters than that.

You give the driver lines of text and bitmaps. It shares the slots among the symbols on the screen,
and shows a plain letter, called a *substitute*, for each of the rest. It sends only what has
changed, over a bus that carries half a byte in each cycle, and it recovers from electrical noise.
It comes with a simulated display, and hasn't been tried on a real one.

## Using it
To watch an order screen on the simulator, run `stet run demo/main.stet` in this folder.

To use the driver in your own program, run `stet add PATH_TO_THIS_FOLDER kitchen/eightletters`
there. Then save this as src/main.stet, and start it with `stet run`.

```stet
import kitchen/eightletters { Bitmap, Display }
import kitchen/eightletters/pins { Pins }
import kitchen/eightletters/simulator { Simulator }

fn main() {
  var lcd = Simulator(), display = Display(columns: 16, rows: 2)

  chili = Bitmap.parse("...#. ..#.. .###. .###. .###. .##.. ##... #....")
  display.define("🌶", chili, substitute: '!', weight: 10)
  display.set_line(0, "Crème brûlée")
  display.set_line(1, "Jalapeños 🌶")

  lcd.lose_half_byte(50)
  report = with Pins = edit lcd { display.refresh() }

  Console.print(lcd.line(0, columns: 16))
  Console.print(lcd.line(1, columns: 16))
  Console.print("{report.substitutes} substitutes, {report.recoveries} recovery")
}
```

The simulator prints a circled number for each cell that shows a slot.

```text
Cr⓪me br①l②e
Jalapeños ③
0 substitutes, 1 recovery
```

| Call | What it does |
|-|-|
| `Display(columns, rows, options)` | Makes a display of up to 40×2 or 20×4. Keep one for each panel. |
| `set_line(row, text)` | Replaces a row's text. It fails if the text is too long. |
| `set_line_clipped(row, text)` | Does the same, but drops what doesn't fit. |
| `set_order(row, label, name, tail)` | Replaces a row with an order. It fails if the name would have no cell. |
| `tick()` | Advances every name that's too long for its row. |
| `define(character, bitmap, substitute, weight)` | Draws a symbol of your own, or redraws one. |
| `refresh()` | Updates the panel, and reports its substitutes and the faults that it overcame. |
| `request_readback()` | Makes the next refresh read the display's memory, to check it. |

Most accented Latin letters are built in. When more than eight symbols are needed, the slots go to
those with the most weight, added up over their cells.

Only `refresh` uses the pins. Call it on a timer even when nothing has changed, since that's how
faults are found.

To connect a real display, provide the three operations of the `Pins` port in pins.stet. A provider
can't sleep, wait or fail, so its `pause` has to spin until the time has passed. The R/W pin has to
be wired. Check that a read after a write moves the display's cursor on, and that its address goes
from 0x3F to 0 after the last slot. The driver relies on both, and otherwise some refreshes will
reset or fail.

## Order rows
An order has a label at the left edge, a tail at the right, and a name of any length in the window
between them. Any of them may be empty. Orders and plain lines can share a screen.

```stet
import kitchen/eightletters { Display }
import kitchen/eightletters/pins { Pins }
import kitchen/eightletters/simulator { Simulator }

fn show(edit display: Display, edit lcd: Simulator) {
  with Pins = edit lcd { _ = display.refresh() }
  Console.print(lcd.line(0, columns: 20))
}

fn main() {
  var lcd = Simulator(), display = Display(columns: 20, rows: 4)
  beef = "Bœuf à la bourguignonne"

  display.set_order(0, "T12", beef, "9:59")
  show(edit display, edit lcd)

  for _ in 0..6 { display.tick() }
  show(edit display, edit lcd)

  display.set_order(0, "T12", beef, "10:00")
  show(edit display, edit lcd)
}
```

```text
T12 B⓪uf ① la b 9:59
T12 f ① la bour 9:59
T12 f ① la bou 10:00
```

Call `tick` on a timer of your own. The next refresh shows where the ticks have led.

A name that fits never moves. A longer one rests at its start, moves one cell on each tick, rests at
its end, and goes back to its start. A rest is `Options.rest` (3) ticks. Set the row as often as its
timer changes, since the same name keeps its place. Any other name starts afresh.

Everything but the moving names is *still text*, which gets its slots first. So a name can't take an
accent from the rest of the screen. Moving names share any slots that are left, and only their
characters that are in sight need one.

**Put an allergy mark in the label or the tail.** In a moving name it scrolls out of sight, and it
may be shown as its substitute however much it weighs. Give it plenty of weight too, since it still
competes with the other still text.

## Faults
In a *slip*, the controller misses a half-byte, or a stray pulse gives it an extra one, and from
then on it pairs each half with the wrong partner. Every refresh checks the bus for that. After a
slip, a brown-out (a dip in the power) or any other failed check, the refresh resets the controller
and redraws. It does so up to `Options.retries` (8) times, and then fails. While any one pin is
stuck, a refresh fails unless the screen is right.

In an *upset*, noise changes a cell, a symbol's dots or a setting, and the bus stays in step. A
stray pulse that comes together with another slip can have the same effect. An upset can stay on the
screen until the next *readback*, in which a refresh reads all 80 cells and every loaded slot, and
compares them with what it wrote. One refresh in `Options.readback_period` (16) does that.

A readback *mends* the wrong bytes that it finds. It rewrites them where they are, with no reset,
and then reads the whole memory again. If a mended byte is still wrong, or the bus has slipped, it
resets and redraws, which uses a retry. The mend itself uses none.

A slot is never written while it's shown. So its cells go blank while it's loaded or mended, and so
do the next slot's if its last row of dots is written. A mend changes no other cell that was right.

A slot that has been read wrong is *in doubt* until it has read right with the same dots, even
across resets and off the screen. No refresh succeeds until then, so a stuck dot that has been found
fails every refresh until it's free.

A display can't be asked for its settings, such as whether it's switched on, so each readback sends
them again. A readback that succeeds leaves every setting right despite any one unbroken run of lost
half-bytes, and a start-up does despite any two. More runs can leave one wrong until the next
readback.

`Report.recoveries` counts a refresh's retries. `Report.mended` counts each wrong cell or slot once,
even if it's off the panel, but leaves out a mend that ended in a reset. Log both to find the
terminals with bad wiring.

## How it works
The controller's *status* holds its cursor's address, whose halves come back swapped after a slip.
The driver checks it after every cursor move, every setting and every run of writes or reads, so a
slip can only garble the run that it happens in. A long run could lose enough to pass, so a run also
ends at each of a few *checkpoints*. Some moves could slip and still leave the right status, so
those take a *detour* by way of a safe address (address.stet).

A stuck pin can pass those checks. So a refresh that sends anything ends with a move, a read and a
check that need every pin both high and low (`Bus.test_pins`). That takes 8 bus cycles, or 12 with a
detour. A refresh that sends nothing takes 2 in all.

The planner finds the cheapest mix of moves and rewritten cells for one pass around memory from the
cursor (plan.stet). A refresh that reloads a shown slot makes two passes, which are planned apart,
so together they may not be the cheapest.

These are means from bench/main.stet on a 20×4 display, and include the readbacks. Writing every
cell and slot, with no checks, would take 292 cycles.

| Between refreshes | Bus cycles | Time on the bus | Processor time, with the simulator |
|-|-:|-:|-:|
| Nothing changes | 16 | 0.5 ms | 0.8 µs |
| A counter ticks | 32 | 0.8 ms | 3.7 µs |
| One order changes | 112 | 3.0 ms | 8.7 µs |
| All 80 cells get new symbols | 386 | 11 ms | 29 µs |
| Four orders are set again, and their names move | 97 | 2.6 ms | 11 µs |

With all eight slots loaded, a readback takes 13 ms on the bus. It takes 24 ms if it mends a letter,
25 ms for a symbol, and 37 ms if every byte is wrong.

## What's proved
The proofs follow each byte that's sent, from its levels on the pins (wire.stet) into a model of the
controller (controller.stet). That model has no faults and no timing. So what the controller holds
is proved for a display with no faults, and what the driver does is proved whatever it reads.

- **The screen.** After a refresh that succeeds, every cell has the chosen text and every shown slot
  has the right dots. The driver never writes to a slot while a cell shows it, and wouldn't if a
  stray pulse added one byte to the write.
- **Substitutes.** A symbol that has a bitmap gets its substitute only if the slots hold eight
  others that are in sight and weigh at least as much, with still text coming first.
  `Report.substitutes` counts the cells that have one.
- **Text.** The calls that set a row or define a symbol change just what they should. Each is
  refused just when it should be, and then changes nothing.
- **Moving names.** Ticks move names as described above, and a refresh never does. No new label or
  tail keeps a name that's too long from going round, and ticks alone never change the still text.
- **Needless writes.** Apart from a reset or a mend, a refresh writes to no cell or slot if nothing
  has changed or moved, and loads only the slots that need new dots.
- **Readbacks.** At least one successful refresh in each `readback_period` reads back. That only
  passes once every cell and loaded slot reads as it was written. It rewrites the wrong bytes
  without clearing the screen, and `Report.mended` counts their cells and slots.
- **Checks.** A check only passes if the status has the cursor's address. The checkpoints are close
  enough that lost writes or reads can't leave the cursor at an address that passes.
- **Failure.** A refresh only succeeds if it has read each data pin both high and low, and no slot
  is in doubt. A reset only ends a doubt by reading that slot right. A refresh only fails once it
  has used all of its retries.
- **Ending.** A refresh ends, as long as the pins' operations do. No index or sum can go out of
  range, apart from a 64-bit count of refreshes. That leaves out the simulator and the Unicode
  library.

## What's only tested
These are tested on the simulator, which counts timing errors and writes to shown slots.

- **Recovery.** A lost half-byte, a stray pulse, a brown-out and a pulled plug are each tried at
  every cycle of several refreshes. So are pairs and bursts of losses, and pins that pause too long.
  The limit on settings is only tested too.
- **Upsets and stuck parts.** Any flipped bit of a cell or a slot is mended with no reset. A stuck
  cell or row of dots fails the readback, and no stuck pin lets a refresh succeed with a wrong
  screen.
- **When the driver checks and resets.** It checks the status after every run and at each
  checkpoint, tells a slip from wrong bytes, and only ever drops a doubt by reading its slot. It
  only resets at start-up or after a fault, and it succeeds on a working display.
- **Cost and timing.** Each pass takes as few bus cycles as an exhaustive search finds, and the
  driver keeps to the datasheet's waits.
- **Letters.** That covers splitting text into characters, telling that two encodings are one name,
  the font and its substitutes, and which symbol wins a tie when the text changes.

`stet prove --thorough` checks the proofs, and `stet test --thorough --scripts` runs the tests. An
install proves the claims again, with a shorter search and without proofs/, so
test/prove_as_installed.sh proves them that way. slow/install.sh tries the install itself, and runs
the examples above.
