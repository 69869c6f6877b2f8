# Notes

## Open questions
- **Which controller?** The spec names none. This is a driver for the HD44780 with its usual A00
  alphabet, which has eight slots and a four-bit bus.
- **What does a slip look like?** The datasheet doesn't say. Here the controller misses one pulse of
  the enable pin, and from then on pairs each half with the wrong partner. A missed read gives 0xF,
  from the pull-up resistors. Either half may decide what a mixed pair does.
- **Which faults do rules 1 and 3 cover?** The spec names a lost half-byte. Here they cover any one
  of these, at any point of a refresh or between two: any number of lost half-bytes, a single stray
  pulse, a brown-out, or a pulled plug. Once the driver has recovered, they cover the next. They
  don't cover a fault that leaves the status right, since the bus has no checksum. That's a flipped
  bit, a stray instruction, or a stray pulse with another slip before the driver has noticed it.
  Those can change a shown slot or a cell, and only rule 5 covers them. The alternative is to read
  back each run as it's written, which would about double the cycles of an update.
- **Does rule 4 need the very cheapest order?** The spec asks for few bus cycles. A pass goes once
  around memory from the cursor, so it splits a run that the cursor is in the middle of. Trying
  every starting point would save under 1% of the benchmark's cycles, for many times the processor
  time. And a refresh that reloads a shown slot makes two passes, which are planned apart. A cell
  goes in the first that can show it, where waiting might save a move and its checks.
- **Should Ó and Ż look different from ó and ż?** An accent leaves five rows, in which O and Z have
  the same shape in both cases. So they share a slot, and neither counts as a substitute. The
  alternative is small letters four rows high, which would be shorter than their neighbors.
- **Should a symbol be able to have several code points?** A cell holds one, after accents have been
  combined. So `define` refuses ẹ́, 👍🏽 and 🇫🇷, and those emoji take two cells. The alternative is to
  name symbols by Unicode's graphemes.
- **Does a real controller count as the simulated one does?** The driver relies on a read after a
  write moving the cursor on, and on the status going from 0x3F to 0 after the last slot. If it
  doesn't, refreshes that rely on either will reset the display or fail.
- **Does a character that nobody has drawn "fit"?** Taken as no. It has no bitmap to put in a slot,
  so it gets a substitute even when slots are free, and is counted as one.

## Rules that must always hold
1. A letter on the screen never turns into another: a slot is never redefined while a cell still
   shows its old symbol, even when a half-byte is lost or a stray pulse adds one.
2. When everything needed fits, no substitute is used.
3. After a completed refresh, display memory matches the chosen text exactly, including after a
   lost half-byte or a stray pulse.
4. A refresh sends only needed changes. Each pass around memory takes the cheapest mix of cursor
   moves and rewritten cells.
5. An electrical upset doesn't outlast the next readback.
6. A display that doesn't answer makes a refresh fail. It never hangs, and never reports success.

## Other rules that a user would notice
- On a tie, a symbol that has a slot keeps it, so a crowded screen doesn't flicker. A symbol that's
  redrawn counts as new.
- Symbols with the same bitmap share a slot, and their weights add up.
- A symbol stays in its slot after it leaves the screen. The one that's been away longest goes first.
- A cell whose slot is being reloaded goes blank for a moment. It isn't given a substitute.
- If a load writes a slot's last row of dots, the next slot's cells go blank too. ç's does, and so
  does a slot's first load since a reset.
- Only a reset clears the screen. An ordinary refresh never does, even if that would take fewer cycles.
- A stray pulse or a brown-out in a refresh's last bus cycle may be left for the next refresh.
- A brown-out takes three retries, since the controller ignores the first two as it powers up.
- Every reset is followed by a readback, and any wrong byte in a readback causes a reset.
- An undrawn European letter, such as ħ, or one with more accents, such as ở, is shown as a plain
  one. Any other undrawn character, including a tab or a line break, is shown as `?`.
- An accent may be encoded apart from its letter. Invisible characters are ignored.
- Typographers' quotes, dashes and spaces are shown as ASCII's, and don't count as substitutes.
- `\` and `~` each need a slot, since the fixed alphabet lacks them. ä, ö, ü and ñ don't.
- A substitute has to be in the fixed alphabet. That of ß is β.
- The first refresh waits 40 ms for the controller to power up.
- Writes are timed for the datasheet's slowest oscillator. A slower controller makes refreshes fail.
- A one-row display is driven in two-line mode.
