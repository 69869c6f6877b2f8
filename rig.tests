// A display wired to a simulator, for tests that use the package as a caller would.

import ./eightletters { Bitmap, Display, Options, Report }
import ./font
import ./pins { Pins }
import ./simulator { DecidingHalf, Simulator }
import ./tap { Faults, Tap, Trace }

pub data Rig { display: Display, lcd: Simulator }

pub fn Rig.new(
  columns: Int = 20,
  rows: Int = 4,
  deciding_half: DecidingHalf = :second,
  options: Options = Options {},
) -> Rig {
  Rig { display: Display(columns, rows, options), lcd: Simulator(deciding_half) }
}

// The faults end with the refresh, though what they have done to the display stays.
pub fn Rig.refresh(edit self, faults: Faults = Faults {}) -> Report {
  // The longest tests are much quicker without a tap.
  if faults == Faults {} {
    return with Pins = edit @lcd { @display.refresh() }
  }

  var tap = Tap(@lcd, faults)
  @refresh_through(edit tap)
}

// Refreshes, and returns all that happened, whether or not it failed.
pub fn Rig.watch_refresh(edit self, faults: Faults = Faults {}) -> Trace {
  var tap = Tap(@lcd, faults, is_watching: true)
  report = @refresh_through(edit tap) catch fault { return Trace { ..tap.trace, fault } }
  Trace { ..tap.trace, report }
}

// A provider has to own what it changes, so the tap has a copy of the simulator to hand back.
fn Rig.refresh_through(edit self, edit tap: Tap) -> Report {
  report = with Pins = edit tap { @display.refresh() } catch fault {
    @lcd = tap.lcd
    fail fault
  }

  @lcd = tap.lcd
  report
}

pub fn Rig.succeeds_at_refresh(edit self, faults: Faults = Faults {}) -> Bool {
  _ = @refresh(faults) catch _ { return false }
  true
}

// How the next refresh goes if nothing harms it, and the rig as that leaves it.
pub data Unharmed { rig: Rig, report: Report, cycles: Int }

// Refreshes a copy, so that a test can then try a fault at each cycle and compare the results.
pub fn Rig.rehearse(self) -> Unharmed {
  var rig = self
  report = rig.refresh()
  expect report.recoveries == 0
  Unharmed { cycles: rig.lcd.cycles - @lcd.cycles, rig, report }
}

// Watches a copy's refresh, so that a test can find the moment that it aims at.
pub fn Rig.preview(self, faults: Faults = Faults {}) -> Trace {
  var rig = self
  rig.watch_refresh(faults)
}

// Expects the refresh to notice a fault, and to end as if there had been none.
pub fn Rig.expect_recovery(edit self, unharmed: Unharmed) {
  expect @refresh().recoveries > 0
  expect @matches(unharmed.rig)
  expect @lcd.controller.shown_slot_writes == 0 and @lcd.timing_errors == 0
}

pub fn Rig.tick(edit self, ticks: Int = 1) {
  for _ in 0..ticks { @display.tick() }
}

// Sets the first rows to these lines, and blanks the others.
pub fn Rig.set_lines(edit self, lines: [Text]) {
  for row in 0..@display.rows {
    @display.set_line(row, if row < lines.size { lines[row] } else { "" })
  }
}

pub fn Rig.show(edit self, lines: [Text]) -> Report {
  @set_lines(lines)
  @refresh()
}

pub fn Rig.read_back(edit self) -> Report {
  @display.request_readback()
  @refresh()
}

// The built-in symbols that tests use. No two look the same.
pub const accented = "àâçéèêëîïôûœÉ€"

// Returns what a person would read, going by the dots in the simulator's slots. A * is a symbol
// that isn't in `accented`.
pub fn Rig.screen(self) -> List<Text> {
  List.filled_by(@display.rows, row => {
    cells = @lcd.line(row, @display.columns).char_list()
    text = cells.map(cell => "{@read(cell)}").join("")
    copy text.trim_end()
  })
}

// Refreshes, and returns the whole of one row between bars.
pub fn Rig.row(edit self, row: Int = 0) -> Text {
  _ = @refresh()
  "|{@screen()[row].pad_end(@display.columns)}|"
}

fn Rig.read(self, cell: Char) -> Char {
  slot = "⓪①②③④⑤⑥⑦".char_list().find(cell) else return cell
  for character in accented.chars {
    if font.glyph_of(character) is :custom(symbol) and @slot_holds(slot, symbol.bitmap) {
      return character
    }
  }

  '*'
}

pub fn Rig.slot_holds(self, slot: Int, bitmap: Bitmap) -> Bool {
  @lcd.controller.patterns[slot * 8..slot * 8 + 8] == bitmap.rows
}

// Whether it looks like a display that has had no faults, and its bus is in step.
pub fn Rig.matches(self, unharmed: Rig) -> Bool { @looks_like(unharmed) and @lcd.is_in_step() }

// Whether every cell, shown slot and setting is as it is on a display that has had no faults.
pub fn Rig.looks_like(self, unharmed: Rig) -> Bool {
  (chip, model) = (@lcd.controller, unharmed.lcd.controller)
  has_slots = model.text.filter(code => code < 8).all(code => {
    start = Int(code) * 8
    chip.patterns[start..start + 8] == model.patterns[start..start + 8]
  })

  has_settings = chip.is_on
    and chip.has_two_lines
    and chip.counts_up
    and chip.scroll == 0
    and not chip.shows_cursor
    and not chip.scrolls_on_write

  chip.text == model.text and has_slots and has_settings
}
