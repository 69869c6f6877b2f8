test "a drawing is read from the top left" {
  bitmap = Bitmap.parse("#.... .#... ..#.. ...#.\n....# ##### ..... #...#\n")
  expect bitmap.rows == [16, 8, 4, 2, 1, 31, 0, 17]
}

test "a drawing of the wrong size, or with other marks, is refused" {
  last = each("", "#### ", "###### ", "##x## ", "#é## ", "##### #####")
  expect Bitmap.parse("..... ".repeat(7) + last) fails BadDrawing {}
}
