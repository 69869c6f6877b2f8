// Lays out an order row: a label, a window for the name, and a tail. A name that's too long for its
// window moves through it.

import ./line { Piece }

// The columns of a row that are left for the name.
pub data Window { left: Size, width: Size } where width >= 1

// The pieces alone can't tell two names apart, since they drop the accents that can't be combined.
pub data Name { pieces: List<Piece>, spelling: Text }

// How many ticks leave a moving name where it is, at its start and at its end.
pub type Rest = Int where it >= 0

pub data Order { label: List<Piece>, name: Name, tail: List<Piece>, window: Window }

// Returns none if the window would have no cell.
pub fn Order.of(label: Str, name: Str, tail: Str, columns: Size) -> Order? {
  (first, last) = (line.pieces(label), line.pieces(tail))
  width = columns - with_gap(first) - with_gap(last)
  if width < 1 { return none }

  window = Window { left: with_gap(first), width }
  middle = Name { pieces: line.pieces(name), spelling: line.spelling(name) }
  Order { label: first, name: middle, tail: last, window }
}

// Returns none for a blank, and in the window of a moving name. A blank isn't a space, which a
// caller may have redrawn.
pub fn Order.still_piece_at(self, column: Size) -> Piece? {
  right = @window.left + @window.width
  if column < @window.left { return @label.get(column) }
  if column < right {
    return if @fits() { @name.pieces.get(column - @window.left) } else { none }
  }

  @tail.get(column - right - 1)
}

// Returns none if the name fits. It starts afresh unless it's the one that was moving on its row.
pub fn Order.moving_name(take self, take earlier: MovingName?) -> MovingName? {
  if @fits() { return none }
  if earlier is some(same) and same.name == @name { return same.resized(@window) }
  MovingName { name: @name, window: @window }
}

fn Order.fits(self) -> Bool { @name.pieces.size <= @window.width }

fn with_gap(pieces: [Piece]) -> Size {
  if pieces.is_empty() { 0 } else { pieces.size + 1 }
}

pub type MovingName {
  pub readonly name: Name,
  pub readonly window: Window,
  // Which of the name's cells is at the window's left.
  pub readonly first: Size = 0,
  // How many ticks have left it there.
  pub readonly rested: Int = 0,
}
  claim @window.width < @name.pieces.size and @first + @window.width <= @name.pieces.size
  claim @rested >= 0
    and (@rested == 0 or @first == 0 or @first + @window.width == @name.pieces.size)

pub fn MovingName.in_sight(self) -> [Piece] { @name.pieces[@first..@first + @window.width] }

pub fn MovingName.tick(edit self, rest: Rest) {
  claim @is_one_tick_after(old self, rest)

  if (@first == 0 or @is_at_end()) and @rested < rest {
    @rested += 1
  } else {
    @first = if @is_at_end() { 0 } else { @first + 1 }
    @rested = 0
  }
}

// A name at its end stays there as its window narrows. If it moved on again, it could be kept from
// ever finishing its rest.
fn MovingName.resized(take self, window: Window) -> MovingName {
  proved require window.width < @name.pieces.size

  end = @name.pieces.size - window.width
  first = if @is_at_end() { end } else { min(@first, end) }
  MovingName { name: @name, window, first, rested: @rested }
}

fn MovingName.is_at_end(self) -> Bool { @first + @window.width == @name.pieces.size }

// The cells that a label or a tail takes from the window.
pub spec fn margin(text: Str) -> Int {
  cells = line.pieces(text).size
  cells + min(cells, 1)
}

// The label is at the left edge, the tail is at the right, and a name that fits follows the label.
pub spec fn still_piece(label: Str, name: Str, tail: Str, columns: Int, column: Int) -> Piece? {
  fits = margin(label) + line.pieces(name).size + margin(tail) <= columns
  line.pieces(label).get(column)
    else line.pieces(tail).get(column - (columns - line.pieces(tail).size))
    else if fits { line.pieces(name).get(column - margin(label)) } else { none }
}

// Which cell is first when the name shows its end.
spec fn MovingName.end(self) -> Int { @name.pieces.size - @window.width }

pub spec fn MovingName.is_one_tick_after(self, before: MovingName, rest: Int) -> Bool {
  @name == before.name
    and @window == before.window
    and if 0 < before.first < @end() or before.rested >= rest {
      @rested == 0 and @first == if before.first < @end() { before.first + 1 } else { 0 }
    } else {
      @rested == before.rested + 1 and @first == before.first
    }
}

// Says where a name is just after it's set, given the one that was moving on its row.
pub spec fn MovingName.follows(self, earlier: MovingName?) -> Bool {
  if earlier is some(before) and before.name == @name {
    shows_end = before.first == before.end() or before.first >= @end()
    @rested == before.rested and @first == if shows_end { @end() } else { before.first }
  } else {
    @rested == 0 and @first == 0
  }
}

// The name finishes its rest at its end within this many ticks, whatever windows it's given.
spec fn MovingName.ticks_left(self, rest: Int) -> Int {
  resting = max(rest - @rested, 0)
  if @first == @end() { return resting + 1 }
  (if @first == 0 { resting } else { 0 }) + (@name.pieces.size - @first) + rest
}

// Every tick brings the end of a name's round nearer, and no new label or tail puts it off.
pub proof fn keeps_going_round(before: MovingName, after: MovingName, rest: Rest) {
  claim 1 <= before.ticks_left(rest) <= before.name.pieces.size + 2 * rest
  claim if after.name == before.name and after.follows(before) {
    after.ticks_left(rest) <= before.ticks_left(rest)
  }

  claim if after.is_one_tick_after(before, rest) {
    after.ticks_left(rest) < before.ticks_left(rest)
      or (before.first == before.end() and after.first == 0)
  }
}
