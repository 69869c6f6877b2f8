# Notes

## Open questions
- **Which controller?** The spec names none. This is a driver for the HD44780 with its usual A00
  alphabet, which has eight slots and a four-bit bus.
- **What does a slip look like?** The datasheet doesn't say. Here the controller misses one pulse of
  the enable pin, and from then on pairs each half with the wrong partner. A missed read gives 0xF,
  from the pull-up resistors. Either half may decide what a mixed pair does.
- **Which faults do rules 1 and 3 cover?** The spec names a lost half-byte. Here they cover any one
  of these, at any point of a refresh or between two: lost half-bytes, a single stray pulse, a
  brown-out, or a pulled plug. Once the driver has recovered, they cover the next. They can't cover
  a fault that leaves the status right, since the bus has no checksum. That's a flipped bit, a stray
  instruction, or a stray pulse with another slip before the driver has noticed it. Those can change
  a shown slot or a cell, and only rule 5 covers them.
- **Does "cheapest" in rule 4 mean across two passes?** A refresh that reloads a shown slot makes
  one pass over the cells before the load and one after. Each is the cheapest for its own cells, but
  a cell always goes in the first pass that can show it, where waiting might save a move and its
  checks. Planning both together would take a different planner, and hasn't been done.
- **Does a character that nobody has drawn "fit"?** Taken as no. It has no bitmap to put in a slot,
  so it gets a substitute even when slots are free, and is counted as one.

## Rules that must always hold
1. A letter on the screen never turns into another: a slot is never redefined while a cell still
   shows its old symbol, even when a half-byte is lost or a stray pulse adds one.
2. When everything needed fits, no substitute is used.
3. After a completed refresh, display memory matches the chosen text exactly, including after a
   lost half-byte or a stray pulse.
4. A refresh sends only needed changes, by the cheapest mix of cursor moves and rewritten cells.
5. An electrical upset doesn't outlast the next readback.
6. A display that doesn't answer makes a refresh fail. It never hangs, and never reports success.

## Other rules that a user would notice
- On a tie, a symbol that has a slot keeps it, so a crowded screen doesn't flicker.
- Symbols with the same bitmap share a slot, and their weights add up.
- Under an accent, a capital O or Z is drawn the same as a small one, so Ó looks like ó.
- A symbol stays in its slot after it leaves the screen. The one that's been away longest goes first.
- A cell whose slot is being reloaded goes blank for a moment. It isn't given a substitute.
- If a load writes a slot's last row of dots, as ç's does, the next slot's cells go blank too.
- Only a reset clears the screen. An ordinary refresh never does, even if that would take fewer cycles.
- A stray pulse or a brown-out in a refresh's last bus cycle may be left for the next refresh.
- Every reset is followed by a readback, and any wrong byte in a readback causes a reset.
- An undrawn Latin letter, such as ở, is shown without its accents. Any other undrawn character,
  including a tab or a line break, is shown as `?`.
- An accent may be encoded apart from its letter. Invisible characters take no cell.
- Curly quotes, dashes and no-break spaces are shown as ASCII's, and don't count as substitutes.
- `\` and `~` each need a slot, since the fixed alphabet lacks them. ä, ö, ü and ñ don't.
- A substitute has to be in the fixed alphabet. That of ß is β.
- The first refresh waits 40 ms for the controller to power up.
- Writes are timed for the datasheet's slowest oscillator. A slower controller makes refreshes fail.
- A one-row display is driven in two-line mode.
