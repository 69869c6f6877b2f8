# Eight Custom Letters

A Stet package that drives HD44780 character displays over a four-bit bus. You give it lines of
text and bitmaps. It shares the display's eight programmable slots among the symbols on the screen,
uses plain letters for the rest, sends only what has changed, mends upsets in place, and recovers
when the bus loses a half-byte. It also lays out order rows, whose long names scroll. It comes with
a simulated display, and hasn't been tried on a real one.

## Using it
Add it to your program with `stet add PATH_TO_THIS_FOLDER kitchen/eightletters`.

```stet
import kitchen/eightletters { Bitmap, Display }
import kitchen/eightletters/pins { Pins }
import kitchen/eightletters/simulator { Simulator }

fn main() {
  var lcd = Simulator(), display = Display(columns: 16, rows: 2)

  chili = Bitmap.parse("...#. ..#.. .###. .###. .###. .##.. ##... #....")
  display.define("🌶", chili, substitute: '!', weight: 10)
  display.set_line(0, "Crème brûlée")
  display.set_line(1, "Jalapeños 🌶")

  lcd.lose_half_byte(50)
  report = with Pins = edit lcd { display.refresh() }

  Console.print(lcd.line(0, columns: 16))  // Cr⓪me br①l②e
  Console.print(lcd.line(1, columns: 16))  // Jalapeños ③
  Console.print("{report.substitutes} substitutes, {report.recoveries} recovery")  // 0 and 1
}
```

| Call | What it does |
|-|-|
| `Display(columns, rows, options)` | Makes a display of up to 40×2 or 20×4. Keep one for each panel. |
| `set_line(row, text)` | Replaces a row's text. It fails if the text is too long. |
| `set_line_clipped(row, text)` | Does the same, but drops what doesn't fit. |
| `set_order(row, label, name, tail)` | Replaces a row with an order. It fails if the name would have no cell. |
| `tick()` | Advances every name that's too long for its row. |
| `define(character, bitmap, substitute, weight)` | Draws a symbol of your own, or redraws one. |
| `refresh()` | Updates the panel, and reports its substitutes, its recoveries and what it mended. |
| `request_readback()` | Makes the next refresh read the whole memory back. |

Most accented letters of European languages are built in. When more than eight symbols are needed,
the slots go to those with the most weight, added up over their cells.

Only `refresh` uses the pins. Call it on a timer even when nothing has changed: each call checks
the bus, and one in `Options.readback_period` (16) reads the memory back and mends any wrong
bytes. After any other fault it resets the controller and redraws, up to `Options.retries` (8)
times, and then fails. While any one pin is stuck, a refresh fails unless the screen is right.

A display can't be asked for its settings, such as whether it's switched on, so each readback sends
them again. A readback that succeeds leaves every setting right despite any one unbroken run of lost
half-bytes, and a start-up does despite any two. More runs can leave one wrong until the next
readback.

To connect other pins, provide the three operations in pins.stet. R/W has to be wired. On real
hardware, check that a read after a write moves the cursor on, and that the status goes from 0x3F to
0 after the last slot. The driver relies on both, and otherwise some refreshes will reset or fail.

demo/main.stet is a program that prints an order screen, with the dots in each slot.

## Order rows
An order has a label at the left edge, a tail at the right, and a name of any length in the window
between them. Any of them may be empty. Orders and plain lines can share a screen.

```stet
var display = Display(columns: 20, rows: 4)
beef = "Bœuf à la bourguignonne"

display.set_order(0, "T12", beef, "9:59")   // |T12 Bœuf à la b 9:59|
for _ in 0..6 { display.tick() }            // |T12 f à la bour 9:59|
display.set_order(0, "T12", beef, "10:00")  // |T12 f à la bou 10:00|
```

The comments show the row after a refresh. Call `tick` on a timer of your own. It doesn't use the
pins, and the next refresh shows where the ticks have led.

A name that fits never moves. A longer one rests at its start, moves one cell on each tick, rests at
its end, and goes back to its start. A rest is `Options.rest` (3) ticks. Set the row as often as its
timer changes, since the same name keeps its place.

Everything but the moving names is still text, which gets its slots first. So a name can't take an
accent from the rest of the screen. Moving names share any slots that are left, and only their
characters that are in sight need one.

**Put an allergy mark in the label or the tail.** In a moving name it scrolls out of sight, and it
may be shown as its substitute however much it weighs. Give it plenty of weight too, since it still
competes with the other still text.

## Mends
When a readback finds wrong bytes and the bus is in step, that refresh rewrites them where they are,
with no reset and no clear. It then reads the whole memory again. If a mended byte is still wrong,
or the bus has slipped, it resets and redraws, which uses a retry. The mend itself uses none.

A slot is never written while it's shown. So a wrong symbol's cells go blank while its dots are
rewritten, and so do the next slot's if its last row is wrong. No other cell that was right changes.

A slot that has been read wrong is in doubt until it has read right with the same dots, even across
resets and off the screen. No refresh succeeds until then, so a stuck dot that has been found fails
every refresh until it's free.

`Report.mended` counts each wrong cell or slot once, even if it's off the panel. A mend that ends in
a reset counts nothing. Log it with `Report.recoveries` to find the terminals with bad wiring.

On a 20×4 display with all eight slots loaded, a readback takes 13 ms on the bus. It takes 24 ms if
it mends a letter, 25 ms for a symbol, and 37 ms if every byte is wrong.

## How it works
The controller's status holds its cursor address, whose halves come back swapped after a slip. The
driver reads it after every cursor move and every run of writes, so a slip can only garble the run
that it happens in. At a few addresses a slip could pass for the right answer (address.stet), and
the planner, which chooses between moves and rewrites, steers around those (plan.stet). A long run
could lose enough to pass too, so a run of writes or reads also ends at each of a few checkpoints.

A stuck pin can pass those checks. So a refresh that sends anything ends with a move, a read and a
status that need every pin both high and low (`Bus.rest`). That takes 8 bus cycles, or 12 with a
detour. A refresh that sends nothing takes 2 in all.

A stray pulse can make a run one byte longer before any check sees it. So before a load writes a
slot's last row, the next slot is taken off the screen too (memory.stet).

These are means from bench/main.stet on a 20×4 display, and include the readbacks. Writing every
cell and slot, with no checks, would take 292 cycles.

| Between refreshes | Bus cycles | Time on the bus | Processor time, with the simulator |
|-|-:|-:|-:|
| Nothing changes | 16 | 0.5 ms | 0.8 µs |
| A counter ticks | 32 | 0.8 ms | 3.7 µs |
| One order changes | 112 | 3.0 ms | 8.7 µs |
| All 80 cells get new symbols | 386 | 11 ms | 29 µs |
| Four orders are set again, and their names move | 97 | 2.6 ms | 11 µs |

## What's proved
The proofs follow each byte that's sent into a model of the controller (controller.stet), and check
the exact levels that it puts on the pins (wire.stet). They hold whatever the controller held before
its reset. They leave out two things, which are only tested:

- **What a fault does to the display.** The model gets each half-byte once, and has no upsets and no
  timing. So the rules on what the controller holds are proved for a display with no faults.
- **When a refresh resets.** It should only do so at start-up, after a failed check of the bus, or
  after a wrong byte that was rewritten in vain. A driver that reset more often would still meet
  these rules.

The rules:

- **Text.** `set_line` changes its own row and nothing else, and `define` redraws its character
  wherever it's used. Each is refused just when it should be, and then changes nothing. Splitting
  text into characters, and the built-in letters and substitutes, are only tested.
- **Orders.** `set_order` puts the label, the name and the tail in their places, and changes no other
  row. It's refused just when it should be, and then changes nothing. A tick moves each moving name
  as described above, and changes nothing else. A refresh shows each name where it is, and never
  moves one, even if it fails.
- **Going round.** The same name keeps its place and its rest when its row is set again, and any
  other starts afresh. So long as a name is too long, every tick brings the end of its round nearer,
  and no new label or tail puts that off. Telling that two encodings are one name is only tested.
- **Still text.** Ticks alone never change a letter, symbol or substitute outside the moving names'
  windows, from one completed refresh to the next.
- **Slots.** The driver never writes to a slot while a cell shows it, and wouldn't if a stray pulse
  added one byte to the write.
- **The result.** After a completed refresh, every cell of the controller has the chosen text, and
  every slot that's shown has the right dots.
- **Substitutes.** A symbol that has a bitmap gets its substitute only if all eight slots hold other
  symbols, all different and all needed by the text in sight. A symbol in still text only loses to
  others in still text. `Report.substitutes` is the number of cells that have a substitute.
- **Needless writes.** Apart from a reset or a mend, a refresh writes to no cell or slot if nothing
  has changed or moved, and loads only the slots that need new dots. A cell only gets its old
  character, its new one, or a blank while it waits for a slot. The number of bus cycles, and which
  symbols keep their slots when the text does change, are only tested.
- **Readbacks.** At least one completed refresh in each `readback_period` reads back. A readback
  restores the controller's settings. It only passes once every cell, and every slot that's been
  loaded since the last reset, reads as the driver wrote it.
- **Doubts.** Reading a slot leaves it in doubt, unless the reading is finished and every row is
  right. No refresh succeeds while a slot is in doubt. A reset only ends a doubt by reading that
  slot right, with the same dots. That nothing else drops a doubt is only tested.
- **Mends.** A readback writes only after it has read something wrong. It then rewrites every wrong
  byte, and loads no other slot. A cell only gets its right character, or a blank while it waits for
  a slot. The readback itself never clears the screen, and only fails if a check of the bus does, or
  a byte is wrong again after its mend. Telling a slip from wrong bytes is only tested.
- **Counting mends.** `Report.mended` is the number of cells and slots that the refresh found wrong,
  leaving out any before a reset. A mend doesn't change when the next readback is due.
- **Failure.** A refresh never succeeds unless it has read each data pin both high and low, and only
  fails once it has used all of its retries. That it succeeds on a working display is only tested.
  So is its noticing a stuck RS, R/W or E, or a pin that sticks partway through.
- **Checks.** A check of the bus only passes if the status has the cursor's address, and never if
  either half of it was lost. The checkpoints are close enough that lost writes or reads can't leave
  the cursor at an address that passes, even with its halves swapped. That the driver checks at each
  checkpoint, and after every run, is only tested.
- **Ending.** A refresh ends, as long as the pins' operations do. No index or sum in the driver can
  go out of range, apart from a 64-bit count of refreshes. That leaves out the simulator and the
  Unicode library.

## What's only tested
All of this is tested on the simulator, which counts timing errors and writes to shown slots.

- Losing any one half-byte of a start-up, a slot swap or a readback leaves the same text and
  symbols as losing none, and changes no shown slot. So does losing any two in a small refresh, or
  random bursts. A burst of any length is noticed in any run of writes.
- So does one stray pulse at any point of those, or a brown-out at any point of a slot swap or a
  readback. One that comes in the last bus cycle, or between refreshes, is mended by the next.
- Any flipped bit, random upsets, and every byte being wrong are mended and counted, with no reset
  and no write to a shown slot. A second upset at any point of a mend causes no reset either.
- A loss, a stray pulse or a brown-out before a mend's last bus cycle causes a reset, counts
  nothing, and changes no shown slot. A cell or a row of dots that's stuck fails the refresh that
  reads it back, even off the screen.
- A slot that has been read wrong is put right despite a loss or a stray pulse at any later point.
  Once a stuck row has been found, no refresh succeeds with a symbol that it spoils.
- No run of lost half-bytes, of any length and at any point, lets a wrong cell or setting outlast a
  readback. A start-up's settings are right after random pairs of runs, and after any run that it
  doesn't notice along with any other of up to three half-bytes.
- With any of the seven pins stuck high or low, a refresh fails or leaves the screen right. That's
  tried for each letter in each cell, for runs of every length, and from each point of a start-up, a
  slot swap and a mend.
- Losing or repeating any one half-byte while a name goes round leaves the same screens as no fault.
- Pauses that take 100 µs or 50 ms don't hide a loss, a stray pulse or a brown-out in a small refresh.
- Nothing more is promised of a fault that leaves the status right: a flipped bit, a stray
  instruction, or a stray pulse together with another slip. It can change a cell or a shown slot,
  and stay on the screen until the next readback, which mends it.
- A refresh succeeds on a working display, and fails on one that's unplugged.
- The start-up and every write keep to the datasheet's waits.
- The slots go to the symbols with the most weight, in still text and then in moving names.
- Random orders, lines and ticks show what a plain model does. If still text changes too, the ticks
  since the last refresh make no difference to how it's shown.
- Every bus cycle of a refresh with no fault or readback is one that a plain model expects. Each pass
  over the cells takes as few as an exhaustive search finds, out of the plans that go once around
  memory from the cursor. A refresh that reloads a shown slot makes two passes, which are planned
  apart, so together they may not be the cheapest.
- The font matches tests/specimen.txt, and the fixed letters are just those of the simulator's
  alphabet. No letter of Latin-1 or Latin Extended-A is shown as `?`.

An install proves the claims again, without proofs/ and with a shorter search than `--thorough`.
test/prove_as_installed.sh proves them that way, and slow/install.sh tries the install itself.
