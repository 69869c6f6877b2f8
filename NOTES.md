# Notes

## Open questions
- **Which controller?** The spec names none. This is a driver for the HD44780 with its usual A00
  alphabet, which has eight slots and a four-bit bus.
- **What does a slip look like?** The datasheet doesn't say. Here the controller misses one pulse of
  the enable pin, and from then on pairs each half with the wrong partner. A missed read gives 0xF,
  from the pull-up resistors. Either half may decide what a mixed pair does.
- **Does a character that nobody has drawn "fit"?** Taken as no. It has no bitmap to put in a slot,
  so it gets a substitute even when slots are free, and is counted as one.

## Rules that must always hold
1. A letter on the screen never turns into another: a slot is never redefined while a cell still
   shows its old symbol, even when a half-byte is lost.
2. When everything needed fits, no substitute is used.
3. After a completed refresh, display memory matches the chosen text exactly, including after a
   lost half-byte.
4. A refresh sends only needed changes, by the cheapest mix of cursor moves and rewritten cells.
5. An electrical upset doesn't outlast the next readback.
6. A display that doesn't answer makes a refresh fail. It never hangs, and never reports success.
