fn custom(substitute: u8, drawing: Str) -> Glyph {
  :custom(Symbol { bitmap: Bitmap.parse(drawing), substitute })
}

test glyph_of {
  'e'  => :fixed('e')
  'é'  => custom('e', "...#. ..#.. .###. #...# ##### #.... .###. .....")
  'ç'  => custom('c', "..... .###. #.... #.... #...# .###. ..#.. .##..")
  // The fixed alphabet has this one, so it needs no slot.
  'ö'  => :fixed(0xef)
  // Two accents don't fit in a cell.
  'ở'  => :undrawn('o')
  '寿' => :undrawn('?')
}

test "the letters of these languages can all be shown, and none looks like another" {
  letters = each(
    "àâæçéèêëîïôœùûüÿ",      // French
    "äöüß",                  // German
    "áéíñóúüàâãçêôõèìòù",    // Spanish, Portuguese and Italian
    "åäæöøáðéíóúýþ",         // Nordic
    "ąćęłńóśźż",             // Polish
    "áčďéěíňóřšťúůýžäĺľôŕ",  // Czech and Slovak
    "áéíóöőúüű",             // Hungarian
    "ăâîșț",                 // Romanian
    "çğıöşü",                // Turkish
  )

  for text in [copy letters, unicode.upper(letters.replace("ß", ""))] {
    glyphs = text.char_list().map(character => glyph_of(character))
    expect glyphs.all(glyph => glyph is not :undrawn(_))
    expect glyphs.all(glyph => glyphs.count(other => other == glyph) == 1)
  }
}
