# Notes

## Open questions
None.

## Rules that must always hold
1. A letter on the screen never turns into another: a slot is never redefined while a cell still
   shows its old symbol.
2. When everything needed fits, no substitute is used.
3. After a refresh that succeeds, display memory matches the chosen text exactly.
4. A refresh sends only needed changes. Each pass around memory takes the cheapest mix of cursor
   moves and rewritten cells.
5. An electrical upset doesn't outlast the next readback that succeeds, even if that readback loses
   one run of half-bytes, however long.
6. A display that doesn't answer makes a refresh fail. It never hangs, and never reports success.
7. Once refreshed, ticks have changed nothing outside the windows of moving names: no letter there
   gains or loses its accent.
8. However often its label and tail are updated, a moving name keeps going round.
9. Wrong bytes alone never make a working display reset or clear.
10. A refresh that found wrong bytes never succeeds until it has read them back right, on the screen
    or off it.

Rules 1 and 3 hold despite any one of these, at any point of a refresh or between two: any number of
lost half-bytes, a single stray pulse, a brown-out, or a pulled plug. Once the driver has recovered,
they cover the next. They don't cover a fault that leaves the status right, since the bus has no
checksum. That's a flipped bit, a stray instruction, or a stray pulse with another slip before the
driver has noticed it. Those can change a shown slot or a cell, and only rule 5 covers them.

Rule 3 also holds if any one of the seven pins is held high or low, for reads and writes alike, from
any point until the refresh ends. One that comes free sooner has flipped some bits.

For the display's settings, rules 3 and 5 have the limit that README.md gives.

## Other rules that a user would notice
### Order rows
- The label and the tail each have a blank cell between them and the name's window, unless they take
  no cells. The window needs a cell even if the name is empty.
- A name that's set again keeps the ticks that it has rested. If it's at its end, or would now reach
  or pass it, it shows its end until that rest is over.
- Names are the same if they differ only in how accents are encoded, or in invisible characters.
  Names that only look the same on the display, such as ẹ́ and ẹ̀, are different.
- Even the same name starts afresh if it follows a plain line, or has just stopped fitting. So one
  that fits with every other tail is shown whole then, and starts afresh in between.
- A symbol in still text is ranked by its weight in still cells alone, and any other by its weight
  in sight. Characters that are out of sight don't count as substitutes.

### Slots and letters
- On a tie, a symbol that has a slot keeps it, so a crowded screen doesn't flicker. A symbol that's
  redrawn counts as new.
- Symbols with the same bitmap share a slot, and their weights add up. Ó and Ż are drawn just as ó
  and ż are, and neither counts as a substitute.
- A symbol stays in its slot after it leaves the screen. The one that's been away longest goes
  first.
- A cell that goes blank while its slot is loaded isn't given a substitute meanwhile. The next
  slot's cells go blank too for ç, which has dots in its last row, and for a slot's first load since
  a reset. So a moving name can blank a still symbol for part of a refresh.
- A character that has no bitmap gets a substitute even when slots are free, and counts as one.
- That substitute is a plain letter for a letter of Latin-1 or Latin Extended-A, such as ħ, and for
  any Latin letter that Unicode takes apart into one of those and its accents, such as ở. For any
  other, including ə, й, ά, a tab or a line break, it's `?`.
- A substitute has to be in the fixed alphabet. That of ß is β.
- An accent may be encoded apart from its letter. Invisible characters are ignored.
- Typographers' quotes, dashes and spaces are shown as ASCII's, and don't count as substitutes.
- `\` and `~` each need a slot, since the fixed alphabet lacks them. ä, ö, ü and ñ don't.
- A cell holds one code point, after accents have been combined. So `define` refuses ẹ́, 👍🏽 and 🇫🇷,
  and those emoji take two cells.

### Mends
- A byte that goes wrong during a mend is mended too.
- A slot is also in doubt if a fault cuts its reading short. Each reset loads it again.
- A refresh that fails over a slot in doubt still draws the text.
- `Report.mended` leaves out a wrong byte that the refresh's new text replaced before the readback.

### The controller and its bus
- The fixed alphabet is the HD44780's usual one, A00.
- In a slip, either half of a mixed pair may decide what the pair does. A missed read gives 0xF.
- When a refresh makes two passes over the cells, a cell goes in the first that can show it.
- Only a reset clears the screen. An ordinary refresh never does, even if that would take fewer
  cycles.
- A stray pulse in a refresh's last bus cycle may be left for the next refresh.
- The test of the pins leaves the cursor on cell 30.
- A stuck pin has no fault of its own. It's reported as no answer, or as a bus that's out of step.
- A brown-out takes three retries, since the controller ignores the first two as it powers up.
- Every reset is followed by a readback.
- The first refresh waits 40 ms for the controller to power up.
- Writes are timed for the datasheet's slowest oscillator. A slower controller makes refreshes fail.
- A one-row display is driven in two-line mode.
