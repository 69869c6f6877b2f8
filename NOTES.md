# Notes

## Open questions
None.

## Rules that must always hold
1. A letter on the screen never turns into another: a slot is never redefined while a cell still
   shows its old symbol, even when a half-byte is lost or a stray pulse adds one.
2. When everything needed fits, no substitute is used.
3. After a completed refresh, display memory matches the chosen text exactly, including after a
   lost half-byte or a stray pulse.
4. A refresh sends only needed changes. Each pass around memory takes the cheapest mix of cursor
   moves and rewritten cells.
5. An electrical upset doesn't outlast the next readback.
6. A display that doesn't answer makes a refresh fail. It never hangs, and never reports success.
7. Once refreshed, ticks have changed nothing outside the windows of moving names: no letter there
   gains or loses its accent.
8. However often its label and tail are updated, a moving name keeps going round.
9. Wrong bytes alone never make a working display reset or clear.
10. A refresh that found wrong bytes never succeeds until it has read them back right, on the screen
    or off it.
11. A refresh never succeeds with a wrong screen because a pin is stuck.
12. One run of lost half-bytes, however long, never lets an upset of a cell or a setting outlast a
    readback that succeeds.

Rules 1 to 6 also hold while names move, and during a mend.

Rules 1 and 3 cover any one of these, at any point of a refresh or between two: any number of lost
half-bytes, a single stray pulse, a brown-out, or a pulled plug. Once the driver has recovered, they
cover the next. They don't cover a fault that leaves the status right, since the bus has no
checksum. That's a flipped bit, a stray instruction, or a stray pulse with another slip before the
driver has noticed it. Those can change a shown slot or a cell, and only rule 5 covers them.

A display can't be asked for its settings, so rules 3 and 5 have a limit for those. A readback that
succeeds leaves every setting right despite any one unbroken run of lost half-bytes, and a start-up
does despite any two. More runs can leave a setting wrong until the next readback.

Rule 11 covers any one of the seven pins, held high or low for reads and writes alike, from any
point until the refresh ends. One that comes free sooner has flipped some bits.

## Other rules that a user would notice
### Order rows
- The label is at the left edge and the tail at the right. Each has a blank cell between it and the
  name's window, unless it takes no cells. A row whose window would have no cell is refused, even if
  the name is empty.
- A name that fits never moves. A longer one rests at its start, moves a cell on each tick, rests at
  its end, and goes back to its start. Only a tick moves it.
- Setting the same name again keeps its first shown cell and the ticks that it has rested. If it's
  at its end, or would now reach or pass it, it shows its end until that rest is over.
- Names are the same if they differ only in how accents are encoded, or in invisible characters.
  Names that only look the same on the display, such as ẹ́ and ẹ̀, are different.
- A name starts afresh if it's different, follows a plain line, or has just stopped fitting. So one
  that fits with every other tail is shown whole then, and starts afresh in between.
- Symbols in still text get slots first, by their weight in still cells alone. Any slots left go to
  the others, by their weight in sight. Characters out of sight need no slot and aren't substitutes.
- A slot that a moving name won counts in a later tie, as any other does.
- Loading a slot for a moving name can blank a still symbol in the next slot, for part of that
  refresh. Rule 1 needs that.

### Slots and letters
- On a tie, a symbol that has a slot keeps it, so a crowded screen doesn't flicker. A symbol that's
  redrawn counts as new.
- Symbols with the same bitmap share a slot, and their weights add up.
- A symbol stays in its slot after it leaves the screen. The one that's been away longest goes first.
- A cell whose slot is being reloaded goes blank for a moment. It isn't given a substitute.
- If a load writes a slot's last row of dots, the next slot's cells go blank too. ç's does, and so
  does a slot's first load since a reset.
- An undrawn European letter, such as ħ, or one with more accents, such as ở, is shown as a plain
  one. Any other undrawn character, including a tab or a line break, is shown as `?`.
- An accent may be encoded apart from its letter. Invisible characters are ignored.
- Typographers' quotes, dashes and spaces are shown as ASCII's, and don't count as substitutes.
- `\` and `~` each need a slot, since the fixed alphabet lacks them. ä, ö, ü and ñ don't.
- A substitute has to be in the fixed alphabet. That of ß is β.
- An undrawn character has no bitmap, so it gets a substitute even when slots are free, and counts
  as one.
- Ó and Ż look the same as ó and ż. They share a slot, and neither counts as a substitute.
- A cell holds one code point, after accents have been combined. So `define` refuses ẹ́, 👍🏽 and 🇫🇷,
  and those emoji take two cells.

### Mends
- Any readback that finds wrong bytes, with the bus in step, rewrites them in that refresh. That
  covers all 80 cells, even those off the panel, and every slot that's been loaded since the reset.
- A wrong slot's cells go blank while it's rewritten, and so do the next slot's if its last row is
  wrong. Rule 1 needs that. No other cell that was right changes.
- A mend is checked by reading the whole memory again. A slip at any point, or a byte that's wrong
  again after it was rewritten, causes a reset and uses a retry. The mend itself uses none.
- A byte that goes wrong during a mend is mended too.
- A slot that's read wrong, or whose reading a fault cuts short, is in doubt until it has read right
  with the same dots. Each reset loads it again, even if it's off the screen.
- No refresh succeeds while a slot is in doubt. So once a stuck row of dots has been found, every
  refresh fails until it's free, whatever the text. Each of them still draws the text.
- `Report.mended` counts each wrong cell or slot once. It leaves out a mend that ended in a reset,
  and a wrong byte that the refresh's new text replaced before the readback.
- A mend doesn't move a name, change which symbols have slots, or change when a readback is due.

### The controller and its bus
- The controller is the HD44780, with its usual A00 alphabet. Nothing has run on a real one.
- In a slip, the controller misses one pulse of the enable pin, and from then on pairs each half
  with the wrong partner. A missed read gives 0xF. Either half may decide what a mixed pair does.
- A pass goes once around memory from the cursor. A refresh that reloads a shown slot makes two,
  which are planned apart, and a cell goes in the first that can show it.
- Only a reset clears the screen. An ordinary refresh never does, even if that would take fewer cycles.
- A stray pulse in a refresh's last bus cycle may be left for the next refresh.
- A refresh that sends anything ends by testing the pins, which leaves the cursor on cell 30.
- A stuck pin has no fault of its own. It's reported as no answer, or as a bus that's out of step.
- A brown-out takes three retries, since the controller ignores the first two as it powers up.
- Every reset is followed by a readback.
- The first refresh waits 40 ms for the controller to power up.
- Writes are timed for the datasheet's slowest oscillator. A slower controller makes refreshes fail.
- A one-row display is driven in two-line mode.
