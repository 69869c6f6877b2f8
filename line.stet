// Splits a line of text into what goes in each cell.

import unicode

// A piece is inexact if it has an accent that Unicode can't combine with its character.
pub data Piece { character: Char, is_exact: Bool = true }

// A letter and its accents share a cell, however they're encoded. Invisible characters, such as
// soft hyphens and the selectors that follow emoji, take none.
pub fn pieces(text: Str) -> List<Piece> {
  var all = List<Piece>()
  for character in spelling(text).chars {
    if is_accent(character) and not all.is_empty() {
      all[all.size - 1].is_exact = false
    } else {
      all.push(Piece { character })
    }
  }

  all
}

// Returns the text without its invisible characters, and with its accents encoded in one way.
pub fn spelling(text: Str) -> Text {
  var visible = ""
  for character in text.chars {
    if not unicode.is_default_ignorable(character) { visible.push_char(character) }
  }

  unicode.nfc(visible)
}

fn is_accent(character: Char) -> Bool {
  unicode.category(character) is :nonspacing_mark | :enclosing_mark
}
