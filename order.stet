// Lays out an order row: a label, a window for the name, and a tail.

import ./line { Piece }

// The columns of a row that are left for the name.
pub data Window { left: Size, width: Size } where width >= 1

pub data Order { label: List<Piece>, name: List<Piece>, tail: List<Piece>, window: Window }

// Returns none if the window would have no cell.
pub fn Order.of(label: Str, name: Str, tail: Str, columns: Size) -> Order? {
  (first, last) = (line.pieces(label), line.pieces(tail))
  width = columns - with_gap(first) - with_gap(last)
  if width < 1 { return none }

  window = Window { left: with_gap(first), width }
  Order { label: first, name: line.pieces(name), tail: last, window }
}

// Returns none for a blank. That isn't a space, which a caller may have redrawn.
pub fn Order.piece_at(self, column: Size) -> Piece? {
  right = @window.left + @window.width
  if column < @window.left { return @label.get(column) }
  if column < right { return @name.get(column - @window.left) }
  @tail.get(column - right - 1)
}

fn with_gap(pieces: [Piece]) -> Size {
  if pieces.is_empty() { 0 } else { pieces.size + 1 }
}
