// Lays out an order row: a label, a window for the name, and a tail. A name that's too long for its
// window moves through it.

import ./line { Piece }

// The columns of a row that are left for the name.
pub data Window { left: Size, width: Size } where width >= 1

// How many ticks leave a moving name where it is, at its start and at its end.
pub type Rest = Int where it >= 0

pub data Order { label: List<Piece>, name: List<Piece>, tail: List<Piece>, window: Window }

// Returns none if the window would have no cell.
pub fn Order.of(label: Str, name: Str, tail: Str, columns: Size) -> Order? {
  (first, last) = (line.pieces(label), line.pieces(tail))
  width = columns - with_gap(first) - with_gap(last)
  if width < 1 { return none }

  window = Window { left: with_gap(first), width }
  Order { label: first, name: line.pieces(name), tail: last, window }
}

// Returns none for a blank, and in the window of a moving name. A blank isn't a space, which a
// caller may have redrawn.
pub fn Order.still_piece_at(self, column: Size) -> Piece? {
  right = @window.left + @window.width
  if column < @window.left { return @label.get(column) }
  if column < right {
    return if @fits() { @name.get(column - @window.left) } else { none }
  }

  @tail.get(column - right - 1)
}

// Returns the name at its start, or none if it fits.
pub fn Order.moving_name(take self) -> MovingName? {
  if @fits() { none } else { MovingName { name: @name, window: @window } }
}

fn Order.fits(self) -> Bool { @name.size <= @window.width }

fn with_gap(pieces: [Piece]) -> Size {
  if pieces.is_empty() { 0 } else { pieces.size + 1 }
}

pub type MovingName {
  pub readonly name: List<Piece>,
  pub readonly window: Window,
  // Which of the name's cells is at the window's left.
  pub readonly first: Size = 0,
  // How many ticks have left it there.
  pub readonly rested: Int = 0,
}
  claim @window.width < @name.size and @first + @window.width <= @name.size
  claim @rested >= 0 and (@rested == 0 or @first == 0 or @first + @window.width == @name.size)

pub fn MovingName.in_sight(self) -> [Piece] { @name[@first..@first + @window.width] }

pub fn MovingName.tick(edit self, rest: Rest) {
  if (@first == 0 or @is_at_end()) and @rested < rest {
    @rested += 1
  } else {
    @first = if @is_at_end() { 0 } else { @first + 1 }
    @rested = 0
  }
}

fn MovingName.is_at_end(self) -> Bool { @first + @window.width == @name.size }
