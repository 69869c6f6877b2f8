# Reviews
Bugs 1 to 5 below have since been fixed.

## 2027-01-09, at 65e7e0b
Everything here was run on the simulator, through callers that aren't committed. Options are the
defaults unless it says otherwise.

### What I tried
- 300,000 random screens of lines, orders and redrawn symbols, on seven sizes of display, with fast
  and slow pins. Two in three had random upsets, which were all mended and counted with no reset.
- 100 faults in a refresh of each: lost half-bytes (single, scattered and in bursts), a stray pulse,
  a brown-out or a loose plug. None wrote to a shown slot. None before the last bus cycle let a
  refresh succeed with a wrong screen or a wrong count.
- Stuck cells and dots, on and off the screen, and each gap under "For the owner to decide".
- Odd text: emoji, control characters, stacked accents and other scripts. A name of a million
  letters, or of two million accents, takes under half a second to set twice and show 1,000 times.
- The demo, and the benchmark, whose bus cycles match the README's.

### Bugs
**1. A refresh succeeds with a wrong slot that it never read back right, if the slot is off the
screen.**
- Input: on 16×2, show "Café" and then "Tea", as in the ticket's case 3. Hold
  `controller.patterns[2]`, a row of é's slot, at 0x1F whatever is written there. Request a readback
  and refresh.
- Right answer: the refresh fails after all its retries, as it does if é is on the screen. The ticket
  and rule 10 of NOTES.md say "A refresh that found wrong bytes never succeeds until it has read them
  back right", and the README says that a stuck row of dots fails the refresh.
- What it did: it cleared the screen once, and succeeded with 1 recovery and 0 mended, with the row
  still 0x1F. A second readback reported nothing. Then "Café" was shown with a spoiled é for 15
  refreshes, each reporting success, before the 16th failed.
- It needs no stuck dots. Run case 3 as written, and lose the half-byte 100 cycles into the refresh
  that reads back. That succeeds with 1 recovery, and both flipped dots are still in the slot. This
  form breaks the same rule, but a cook wouldn't see it.

**2. On a screen full of █, a readback can lose all of its reads and pass.** This is very unlikely.
- Input: on 20×4, fill all 80 cells with █, as a test pattern would, and refresh. An upset puts an
  "X" in cell 2. Request a readback, call `lose_half_byte(n)` for each n in `26..186`, and refresh.
- Right answer: the X is gone, or the refresh fails. Rule 5 says that an upset doesn't outlast the
  next readback.
- What it did: it succeeded with 0 recoveries and 0 mended, and row 0 still began "██X█". Of the 60
  starting points that I tried for that burst, only this one did so.

### For the owner to decide
These follow README.md, NOTES.md or a ticket, so they aren't bugs, but each could hurt a user.
- **A wrong table number can stay for 15 refreshes that report success.** On 20×4, change "T12 Crème
  brûlée" to "T47 Soup", with half-byte 6 repeated and half-byte 8 lost. It shows "T3G Soup" until
  the next readback. Should a refresh that changes text read it back?
- **A stray "display off" blanks the screen for as long, and is never reported.** The readback turns
  it back on with 0 mended and 0 recoveries, so the log won't point to that terminal's wiring.
- **An upset can make a cell show a slot while it's loaded.** On 16×2, show "T1 Tea", flip bit 5 of
  the space, and put "Café" on row 1. All eight rows of é are written while that cell shows its slot,
  even with a readback requested. The same refresh then mends the cell.
- **A stuck cell that nobody can see makes the screen flash without end.** On 16×2, with column 20
  stuck, every refresh fails, and clears the screen at each retry, though the panel's text is right.
- **An allergy mark loses its slot once its name is too long to fit.** Beside eight still accents, a
  🌶 of weight 1000 is drawn in the name "🌶 Soup", but is "!" in a longer one. The README warns of it.
- **With fewer than 3 retries, one brown-out fails the refresh.**
- **Only Latin letters get a plain substitute,** though NOTES.md says European ones do. "Σαλάτα" is
  "Σα???α", although the display has α for ά. "½", "…" and Azerbaijani's ə are "?" too.

### What's called proved
Each of these slips, made in a scratch copy, left all 190 claims proved. The tests caught each one.
- A refresh that resets and redraws every time.
- A refresh that resets after every mend, against rule 9.
- An update that leaves its last run of writes unchecked.
- A bus that never counts its writes, so that no run of them is checked at its end or a checkpoint.

## 2027-01-09, a second review, at 370c7d7
This looked where the first didn't, on the simulator and with the default options. The code hasn't
changed, so bugs 1 and 2 are still open, and the numbers go on from there.

### What I tried
- Installing the package in a new program, releasing the README's example, and writing other pins.
- Each of the seven pins stuck high and low, and lost half-bytes while the settings are sent.

These found nothing new:
- Every pattern of losses within any nine cycles of a refresh that reloads a slot and mends.
- A restart of the caller at every cycle of 300 refreshes, with a new `Display` on the same panel.
- 600,000 losses, stray pulses and brown-outs, at each edge of a pulse, with uneven pauses. A
  brown-out after the last read but one is left for the next refresh, like one in the last cycle.
- Each bit flipped on the bus in 200 refreshes. The next readback put every one right.
- A controller that's too slow. Refreshes failed, and none succeeded with a wrong screen.
- Every size of display, and the largest `readback_period` and `rest`.
- 120,000 refreshes with no faults, which took the same bus cycles and time as before the ticket.

### Bugs
**3. With a stuck pin, refreshes succeed while the screen has the wrong table number.**
- Input: on 20×4, show "T12 Soup" and then "T13 Soup". From then on, hold D6 low, by clearing bit 2
  of each nibble in `Pins.set` and `Pins.sample`. Set "T14 Soup", and keep refreshing.
- Right answer: the refresh fails. The README says that a refresh "fails on one that's unplugged or
  has a stuck pin". It excuses a flipped bit, but makes no such exception for this.
- What it did: it showed "T10 Soup" through 14 refreshes, each of which succeeded with 0 recoveries
  and 0 mended. The 15th failed.
- It isn't rare. Of the 1,521 changes from one of "T1 Soup" to "T39 Soup" to another or the same,
  480 succeeded with wrong text when D5 stuck low after the first refresh, and 60 when D4 did.

**4. Lost half-bytes can leave the screen switched off after a readback that succeeds.**
- Input: on 20×4, show the ticket's two orders. An upset switches the display off, as
  `controller.execute(0x08)` does. Request a readback, call `lose_half_byte(n)` for 18 and 19, and
  refresh.
- Right answer: the display is on again, or the refresh fails. Rule 5 says that an upset doesn't
  outlast the next readback.
- What it did: it succeeded with 0 recoveries and 0 mended, with `controller.is_on` still false.
  The next 15 refreshes succeeded too, with the screen still off.
- A blinking cursor (0x0F) survives the same two losses. Scrolling on each write (0x07) survives the
  loss of 14 and 15.
- It needs no upset. Set "T12 Soup" on a new display, and lose 18, 19, 62 and 63 of the first
  refresh. That and the next 15 succeed, and the display isn't switched on by any of them.

**5. The README's install command says that the package isn't proved.**
- Input: `stet new app tool`, and in it `stet add PATH_TO_THIS_FOLDER kitchen/eightletters`. Then
  `stet prove deps`.
- Right answer: both pass. The README gives that command and says what's proved, and
  `stet prove --thorough` proves all 190 claims in a clone of this repository.
- What it did: in each of three new programs, `stet add` ended with "NOT READY", and said that the
  package "isn't fully proved" and "its author has to fix that". Its exit code is 3.
  `stet prove deps` failed after about 80 s. Both name memory.stet:271, which holds up 162 more
  claims. The README's example still builds, runs and releases.

### For the owner to decide
- **Real pins can't sleep.** The compiler refuses a `Pins.pause` that calls `tasks.sleep`, and a
  `Pins.set` that calls `io.save`. A pause that spins on the clock works, but holds its core for
  the whole refresh, which took 189 ms with nothing plugged in. The README doesn't say so.
- **Crossed-out text looks like any other.** "Nuts" with U+0336 after each letter shows as a plain
  "Nuts", and only `Report.substitutes` tells. A defined 🥜 with the "no" sign U+20E0 is "?", and
  not its symbol or its substitute.
- **Full-width text is lost, though the display has its letters.** "Ｔ１２" and "ラーメン" are all
  question marks. So are "1️⃣" and the ´ that some keyboards give for an apostrophe.
