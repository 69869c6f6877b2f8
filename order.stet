// Lays out an order row: a label, a window for the name, and a tail. A name that's too long for its
// window moves through it.

import ./line { Piece }

// The columns of a row that are left for the name.
pub data Window { left: Size, width: Size } where width >= 1

// The pieces alone can't tell two names apart, since they drop the accents that can't be combined.
pub data Name { pieces: List<Piece>, spelling: Text }

// How many ticks leave a moving name where it is, at its start and at its end.
pub type Rest = Int where it >= 0

pub data Order { label: List<Piece>, name: Name, tail: List<Piece>, window: Window }

// Returns none if the window would have no cell.
pub fn Order.of(label: Str, name: Str, tail: Str, columns: Size) -> Order? {
  (first, last) = (line.pieces(label), line.pieces(tail))
  width = columns - with_gap(first) - with_gap(last)
  if width < 1 { return none }

  window = Window { left: with_gap(first), width }
  middle = Name { pieces: line.pieces(name), spelling: line.spelling(name) }
  Order { label: first, name: middle, tail: last, window }
}

// Returns none for a blank, and in the window of a moving name. A blank isn't a space, which a
// caller may have redrawn.
pub fn Order.still_piece_at(self, column: Size) -> Piece? {
  right = @window.left + @window.width
  if column < @window.left { return @label.get(column) }
  if column < right {
    return if @fits() { @name.pieces.get(column - @window.left) } else { none }
  }

  @tail.get(column - right - 1)
}

// Returns none if the name fits. It starts afresh unless it's the one that was moving on its row.
pub fn Order.moving_name(take self, take earlier: MovingName?) -> MovingName? {
  if @fits() { return none }
  if earlier is some(same) and same.name == @name { return same.resized(@window) }
  MovingName { name: @name, window: @window }
}

fn Order.fits(self) -> Bool { @name.pieces.size <= @window.width }

fn with_gap(pieces: [Piece]) -> Size {
  if pieces.is_empty() { 0 } else { pieces.size + 1 }
}

pub type MovingName {
  pub readonly name: Name,
  pub readonly window: Window,
  // Which of the name's cells is at the window's left.
  pub readonly first: Size = 0,
  // How many ticks have left it there.
  pub readonly rested: Int = 0,
}
  claim @window.width < @name.pieces.size and @first + @window.width <= @name.pieces.size
  claim @rested >= 0
    and (@rested == 0 or @first == 0 or @first + @window.width == @name.pieces.size)

pub fn MovingName.in_sight(self) -> [Piece] { @name.pieces[@first..@first + @window.width] }

pub fn MovingName.tick(edit self, rest: Rest) {
  if (@first == 0 or @is_at_end()) and @rested < rest {
    @rested += 1
  } else {
    @first = if @is_at_end() { 0 } else { @first + 1 }
    @rested = 0
  }
}

// A name at its end stays there as its window narrows. If it moved on again, it could be kept from
// ever finishing its rest.
fn MovingName.resized(take self, window: Window) -> MovingName {
  proved require window.width < @name.pieces.size

  end = @name.pieces.size - window.width
  first = if @is_at_end() { end } else { min(@first, end) }
  MovingName { name: @name, window, first, rested: @rested }
}

fn MovingName.is_at_end(self) -> Bool { @first + @window.width == @name.pieces.size }
