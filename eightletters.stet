// A driver for HD44780 character displays on a four-bit bus. It shares the eight programmable slots
// among the symbols on the screen, sends only what has changed, and recovers when the bus slips.

pub module

must only panic explicitly

import ./address { Cell, cell_count }
import ./alphabet
import ./bitmap
import ./bus
import ./font
import ./glyph { Glyph, Symbol }
import ./line { Piece }
import ./memory { Memory, Picture }
import ./order { MovingName, Name, Order, Window }
import ./pins { Pins }
import ./slots { Scene, Slots }
import ./wire { Wire }

pub type Bitmap = bitmap.Bitmap
pub type BadDrawing = bitmap.BadDrawing
pub type Row = bitmap.Row
pub type Weight = glyph.Weight
pub type Fault = bus.Fault
pub type Rest = order.Rest

// The controller ignores the bus for this long after it's switched on.
const power_on_micros: u16 = 40_000

const max_rows = 4

const space: Glyph = :fixed(' ')

// A call that's refused changes nothing.
pub type Refusal =
  | unsupported_size
  | no_such_row(Int)
  | too_long(Int)
  | not_one_character
  | not_in_alphabet(Char)
  | no_room_for_name

Refusal is Shown {
  fn text(self) -> Text {
    match self {
      :unsupported_size => "a display has 1 or 2 rows of up to 40 columns, or 3 or 4 of up to 20"
      :no_such_row(row) => "the display has no row {row}"
      :too_long(cells) => "the line takes {cells} cells, which is more than a row has"
      :not_one_character => "a symbol has to be named by exactly one character"
      :not_in_alphabet(substitute) => "the substitute {substitute} isn't in the fixed alphabet"
      :no_room_for_name => "the label and the tail leave no cell for the name"
    }
  }
}

pub type Period = Int where it >= 1

pub data Options {
  // One refresh in this many reads the whole memory back, to catch upsets that leave the bus in
  // step.
  readback_period: Period = 16,
  // How many times one refresh may reset the display after a fault, before it fails.
  retries: Size = 8,
  // How many ticks a moving name rests for, at its start and at its end.
  rest: Rest = 3,
}

pub data Report {
  // How many cells show a substitute in place of what was asked for.
  substitutes: Int,
  // How many times the display was reset after a fault.
  recoveries: Int,
  // How many cells and slots a readback found wrong, and put right without a reset.
  mended: Int,
}

pub type Display {
  pub readonly columns: Int,
  pub readonly rows: Int,
  options: Options,
  symbols: Map<Char, Symbol> = Map(),
  // The still text, which is blank in the windows of moving names. It keeps what each cell was
  // given, so that a symbol can be defined or redrawn while it's in use.
  pieces: [Piece?; cell_count] = [none; cell_count],
  glyphs: [Glyph; cell_count] = [space; cell_count],
  // Each refresh draws these over the still text.
  moving_names: [MovingName?; max_rows] = [none; max_rows],
  slots: Slots = Slots(),
  memory: Memory = Memory(),
  // This is true while the controller's state is unknown.
  needs_reset: Bool = true,
  has_started: Bool = false,
  refreshes_before_readback: Int = 0,
} where is_supported(columns, rows)
  claim @needs_reset or (@memory.is_between_runs() and @memory.doubts.are_settled())
  claim 0 <= @refreshes_before_readback < @options.readback_period
  // Each cell's glyph is up to date with the symbols, whichever of the two was given first.
  claim every cell in 0..cell_count { is_glyph_for(@glyphs[cell], @pieces[cell], @symbols) }
  claim every row, moving_name in @moving_names {
    if moving_name is some(name) { @has_blank_window(row, name.window) }
  }

// Returns a blank display. The pins aren't touched until the first refresh.
pub fn Display.new(columns: Int, rows: Int, options: Options = Options {}) -> Display
    fails Refusal {
  claim succeeds == is_supported(columns, rows)
  claim if succeeds {
    result.columns == columns
      and result.rows == rows
      and result.options == options
      and result.symbols.is_empty()
      and (every piece in result.pieces { piece is none })
      and every name in result.moving_names { name is none }
  }

  if not is_supported(columns, rows) { fail :unsupported_size }
  Display { columns, rows, options }
}

// Gives a character a bitmap, in place of any that it had. The substitute is shown when it doesn't
// get a slot, and more weight makes that less likely. The built-in letters have a weight of 1.
pub fn Display.define(
  edit self,
  character: Str,
  drawing: Bitmap,
  substitute: Char,
  weight: Weight = 1,
) fails Refusal {
  spec given = line.pieces(character)

  claim succeeds
    == (given.size == 1 and given[0].is_exact and alphabet.letter_of(substitute) is not none)
  claim if fails { identical(self, old self) }
  claim identical(self, Display { ..old self, symbols: @symbols, glyphs: @glyphs })
  claim if succeeds {
    @symbols.get(given[0].character) is some(symbol)
      and symbol.bitmap == drawing
      and symbol.substitute == alphabet.letter_of(substitute)
      and symbol.weight == weight
  }

  claim if succeeds {
    every other: Char {
      other == given[0].character or @symbols.get(other) == (old @symbols).get(other)
    }
  }

  [piece] = line.pieces(character) else fail :not_one_character
  if not piece.is_exact { fail :not_one_character }
  letter = alphabet.letter_of(substitute) else fail :not_in_alphabet(substitute)

  symbol = Symbol { bitmap: drawing, substitute: letter, weight }
  @symbols[piece.character] = symbol
  for cell in 0..cell_count {
    if @pieces[cell] == piece { @glyphs[cell] = :custom(symbol) }
  }
}

// Replaces a row's text, and blanks the rest of the row. Rows are numbered from 0.
pub fn Display.set_line(edit self, row: Int, text: Str) fails Refusal {
  claim succeeds == (0 <= row < @rows and line.pieces(text).size <= @columns)
  claim if succeeds {
    @has_new_row(old self, row, line.pieces(text))
  } else {
    identical(self, old self)
  }

  pieces = line.pieces(text)
  if pieces.size > @columns { fail :too_long(pieces.size) }
  @fill_row(row, pieces)
}

// Does the same, but drops whatever doesn't fit.
pub fn Display.set_line_clipped(edit self, row: Int, text: Str) fails Refusal {
  claim succeeds == (0 <= row < @rows)
  claim if succeeds {
    @has_new_row(old self, row, line.pieces(text))
  } else {
    identical(self, old self)
  }

  @fill_row(row, line.pieces(text))
}

// Replaces a row's text with a label at its left edge, a tail at its right, and a name in the
// window between them. Any of them may be empty. A name that doesn't fit is moved by `tick`, and
// keeps its place if the row is set again with the same name.
pub fn Display.set_order(edit self, row: Int, label: Str, name: Str, tail: Str) fails Refusal {
  spec left = order.margin(label)
  spec right = order.margin(tail)

  claim succeeds == (0 <= row < @rows and left + right < @columns)
  claim if succeeds { @differs_only_in(row, old self) } else { identical(self, old self) }
  claim if succeeds {
    every column in 0..@columns {
      @pieces[@first_cell(row) + column] == order.still_piece(label, name, tail, @columns, column)
    }
  }

  // A name moves just if it's too long, and then it either takes up its old place or starts afresh.
  claim if succeeds {
    if @moving_names[row] is some(moving) {
      moving.name == Name { pieces: line.pieces(name), spelling: line.spelling(name) }
        and moving.window.left == left
        and moving.window.width == @columns - left - right
        and moving.follows((old @moving_names)[row])
    } else {
      line.pieces(name).size <= @columns - left - right
    }
  }

  if not (0 <= row < @rows) { fail :no_such_row(row) }
  layout = Order.of(label, name, tail, @columns) else fail :no_room_for_name

  earlier = @moving_names[row].take()
  start = @start_of(row)
  for column in 0..@columns { @put(start + column, layout.still_piece_at(column)) }
  @moving_names[row] = layout.moving_name(earlier)
}

// Advances every moving name. The next refresh shows where the ticks have led.
pub fn Display.tick(edit self) uses nothing {
  claim identical(self, Display { ..old self, moving_names: @moving_names })
  claim every row, moving_name in @moving_names {
    if (old @moving_names)[row] is some(before) {
      moving_name is some(name) and name.is_one_tick_after(before, @options.rest)
    } else {
      moving_name is none
    }
  }

  for edit moving_name in @moving_names {
    if edit moving_name is some(name) { name.tick(@options.rest) }
  }
}

// Makes the display show the current text. Wrong bytes that a readback finds are mended where they
// are. After any other fault it resets the controller and redraws. If that keeps failing then so
// does this, and the next call starts afresh.
pub fn Display.refresh(edit self) -> Report fails Fault uses Pins {
  // The bytes that were sent leave the chosen text in the controller.
  claim if succeeds {
    not @needs_reset
      and @memory.holds(@slots.picture(@scene()))
      and @memory.has_sent(@slots.picture(@scene()))
  }

  claim slots.is_chosen_for(@slots.picture(@scene()), @scene())
  claim if succeeds {
    result.substitutes == slots.substitutes_in(@slots.picture(@scene()), @scene().in_sight)
  }

  // Only that text is sent. If it hasn't changed then nor have its slots, so nothing flickers.
  claim @slots.is_fair(@scene(), cell_count)
  claim before Memory.update(_, sent) {
    slots.is_chosen_for(sent, (old self).scene())
      and if (old @slots).is_fair((old self).scene(), cell_count) {
        sent == (old @slots).picture((old self).scene())
      }
  }

  // If only the moving names have changed, no still letter gains or loses its accent.
  claim @slots.suits(@glyphs)
  claim if (old @slots).suits(@glyphs) { @slots.shows_as_before(@glyphs, old @slots) }

  // Nothing reaches the pins without also reaching the model that the proofs are about.
  claim never uses Pins.set except [
    wire.wake,
    wire.read_status,
    Wire.execute,
    Wire.write,
    Wire.read,
  ]

  claim @glyphs == old @glyphs and @pieces == old @pieces and identical(@symbols, old @symbols)
  claim @moving_names == old @moving_names

  // It never reports success unless a display has answered, on data pins that aren't stuck.
  claim if succeeds { wire.has_seen_both_levels() }

  // Nor while a slot that was read wrong is still in doubt.
  claim if succeeds { @memory.doubts.are_settled() }

  // It only gives up after using every retry, and it reports those that it used.
  claim terminates
  claim Display.send.calls.size == 1 + if succeeds { result.recoveries } else { @options.retries }
  claim if succeeds { result.recoveries <= @options.retries }

  // Each refresh reads the memory back, or else comes one nearer to doing so.
  claim if succeeds {
    Memory.read_back returned _ or @refreshes_before_readback == old @refreshes_before_readback - 1
  }

  // It reports what its last attempt mended, and nothing from one that ended in a reset.
  claim if succeeds {
    last Display.send returned mended and result.mended == mended
  }

  if not @has_started { Pins.pause(power_on_micros) }
  @has_started = true

  scene = @scene()
  @slots.assign(scene)
  picture = @slots.picture(scene)
  substitutes = @slots.count_substitutes(scene)
  for recoveries in 0..@options.retries {
    // An attempt that follows a fault reads back, whether or not that was due.
    invariant @needs_reset or @refreshes_before_readback == old @refreshes_before_readback

    mended = @send(picture) catch _ { continue }
    return Report { substitutes, recoveries, mended }
  }

  mended = @send(picture)
  Report { substitutes, recoveries: @options.retries, mended }
}

// Makes the next refresh read the memory back, as you might after a motor or a solenoid has run.
pub fn Display.request_readback(edit self) {
  claim identical(self, Display { ..old self, refreshes_before_readback: 0 })

  @refreshes_before_readback = 0
}

// Makes one attempt at a refresh, and returns how many cells and slots it mended.
fn Display.send(edit self, picture: Picture) -> Int fails Fault {
  claim if succeeds { not @needs_reset and @memory.holds(picture) } else { @needs_reset }
  claim before Memory.update(_, sent) { sent == picture }
  claim if succeeds { wire.has_seen_both_levels() }
  claim if succeeds {
    Memory.read_back returned _
      or (not old @needs_reset and @refreshes_before_readback == old @refreshes_before_readback - 1)
  }

  // Whatever a readback mends, the next one is due a whole period later.
  claim if succeeds {
    if Memory.read_back called {
      @refreshes_before_readback == @options.readback_period - 1
        and last Memory.read_back returned mended
        and result == mended
    } else {
      result == 0
    }
  }

  // Whatever made a reset necessary may not be over, so a redraw is always read back.
  is_readback_due = @needs_reset or @refreshes_before_readback <= 0

  // The flag is cleared only on success, so a fault leaves the controller's state unknown.
  if replace(edit @needs_reset, true) { @memory.reset() }
  @memory.update(picture)

  // The readback comes after the update, so that a display with a stuck dot can still be read.
  var mended = 0
  if is_readback_due {
    mended = @memory.read_back()
    @refreshes_before_readback = @options.readback_period
  }

  @refreshes_before_readback -= 1
  @needs_reset = false
  mended
}

fn Display.fill_row(edit self, row: Int, pieces: [Piece]) fails Refusal {
  claim succeeds == (0 <= row < @rows)
  claim if succeeds { @has_new_row(old self, row, pieces) } else { identical(self, old self) }

  if not (0 <= row < @rows) { fail :no_such_row(row) }

  @moving_names[row] = none
  start = @start_of(row)
  for column in 0..@columns {
    @put(start + column, if column < pieces.size { pieces[column] } else { none })
  }
}

// Draws as much of each moving name as is in its window over the still text.
fn Display.scene(self) -> Scene {
  claim result.still == @glyphs
  claim every cell, glyph in result.in_sight {
    is_glyph_for(glyph, @piece_in_sight(cell), @symbols)
  }

  var scene = Scene(@glyphs)
  for row in 0..@rows {
    some(name) = @moving_names[row] else continue
    start = @start_of(row) + name.window.left
    for at, piece in name.in_sight() { scene.draw(start + at, @glyph_of(piece)) }
  }

  scene
}

// The controller has two lines of 40 cells. A third and a fourth row continue them.
fn Display.start_of(self, row: Int) -> Int {
  row % 2 * 40 + if row >= 2 { @columns } else { 0 }
}

fn Display.put(edit self, cell: Cell, piece: Piece?) {
  proved require every row, name in @moving_names {
    name is none or not (@first_cell(row) <= cell < @first_cell(row) + @columns)
  }

  @glyphs[cell] = if piece is some(given) { @glyph_of(given) } else { space }
  @pieces[cell] = piece
}

fn Display.glyph_of(self, piece: Piece) -> Glyph {
  if not piece.is_exact { return :undrawn(alphabet.plain_letter(piece.character)) }
  if @symbols.get(piece.character) is some(symbol) { return :custom(symbol) }
  font.glyph_of(piece.character)
}

fn is_supported(columns: Int, rows: Int) -> Bool {
  1 <= rows <= max_rows and 1 <= columns <= if rows <= 2 { 40 } else { 20 }
}

spec fn Display.first_cell(self, row: Int) -> Int {
  [0, 40, @columns, 40 + @columns].get(row) else 0
}

// A row has these pieces and then blanks, and nothing moves on it.
spec fn Display.has_new_row(self, before: Display, row: Int, pieces: [Piece]) -> Bool {
  start = @first_cell(row)
  @differs_only_in(row, before)
    and (every at, name in @moving_names { at != row or name is none })
    and every cell, piece in @pieces {
      if start <= cell < start + @columns { piece == pieces.get(cell - start) }
    }
}

// Nothing has changed but one row and the glyphs.
spec fn Display.differs_only_in(self, row: Int, before: Display) -> Bool {
  start = @first_cell(row)
  identical(self, Display {
    ..before,
    pieces: @pieces,
    glyphs: @glyphs,
    moving_names: @moving_names,
  })
    and (every at, name in @moving_names { at == row or name == before.moving_names[at] })
    and every cell, piece in @pieces {
      start <= cell < start + @columns or piece == before.pieces[cell]
    }
}

// The window is inside one of the display's rows, and has no still text.
spec fn Display.has_blank_window(self, row: Int, window: Window) -> Bool {
  start = @first_cell(row) + window.left
  row < @rows and window.left + window.width <= @columns and every cell, piece in @pieces {
    if start <= cell < start + window.width { piece is none }
  }
}

// Returns what a moving name has in this cell, if it's in the window of one.
spec fn Display.moving_piece(self, cell: Int) -> Piece? {
  row = cell / 40 + if @rows > 2 and cell % 40 >= @columns { 2 } else { 0 }
  some(some(name)) = @moving_names.get(row) else return none
  at = cell - @first_cell(row) - name.window.left
  if 0 <= at < name.window.width { name.name.pieces.get(name.first + at) } else { none }
}

spec fn Display.piece_in_sight(self, cell: Cell) -> Piece? {
  @moving_piece(cell) else @pieces[cell]
}

// The caller's drawing comes before the font's. An accent that can't be combined has neither.
spec fn is_glyph_for(glyph: Glyph, piece: Piece?, symbols: Map<Char, Symbol>) -> Bool {
  match piece {
    none => glyph == :fixed(' ')
    some(given) if not given.is_exact => glyph == :undrawn(alphabet.plain_letter(given.character))
    some(given) if symbols.get(given.character) is some(symbol) => glyph == :custom(symbol)
    some(given) => glyph == font.glyph_of(given.character)
  }
}
