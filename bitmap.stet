// The dots of one homemade character.

// Five dots, with the leftmost in bit 4.
pub type Row = u8 where it < 32

// The rows go from top to bottom. The fixed letters leave the last one empty.
pub data Bitmap { rows: [Row; 8] }

pub data BadDrawing {}

BadDrawing is Shown {
  fn text(self) -> Text {
    "a drawing needs eight rows of five dots, each either # or ."
  }
}

// Reads eight rows such as "#...#", with spaces or line breaks between them.
pub fn Bitmap.parse(drawing: Str) -> Bitmap fails BadDrawing {
  if drawing.words().count() != 8 { fail BadDrawing {} }

  var rows = [Row(0); 8], at = 0
  for dots in drawing.words() {
    rows[at] = parse_row(dots) else fail BadDrawing {}
    at += 1
  }

  Bitmap { rows }
}

fn parse_row(dots: Str) -> Row? {
  if dots.size != 5 { return none }

  var row: u8 = 0
  for column in 0..5 {
    match dots[column] {
      '#' => row |= u8(0x10) >> column
      '.' => {}
      else => return none
    }
  }

  Row.of(row)
}
