fn custom(substitute: u8, drawing: Str) -> Glyph {
  :custom(Symbol { bitmap: Bitmap.parse(drawing), substitute })
}

test glyph_of {
  'e'  => :fixed('e')
  'é'  => custom('e', "...#. ..#.. .###. #...# ##### #.... .###. .....")
  'ç'  => custom('c', "..... .###. #.... #.... #...# .###. ..#.. .##..")
  // The fixed alphabet has this one, so it needs no slot.
  'ö'  => :fixed(0xef)
  // Two accents don't fit in a cell.
  'ở'  => :undrawn('o')
  '寿' => :undrawn('?')
}

test "the letters of these languages can all be shown, and none looks like another" {
  letters = each(
    "àâæçéèêëîïôœùûüÿ",      // French
    "äöüß",                  // German
    "áéíñóúüàâãçêôõèìòù",    // Spanish, Portuguese and Italian
    "åäæöøáðéíóúýþ",         // Nordic
    "ąćęłńóśźż",             // Polish
    "áčďéěíňóřšťúůýžäĺľôŕ",  // Czech and Slovak
    "áéíóöőúüű",             // Hungarian
    "ăâîșț",                 // Romanian
    "çğıöşü",                // Turkish
  )

  for text in [copy letters, unicode.upper(letters.replace("ß", ""))] {
    glyphs = text.char_list().map(character => glyph_of(character))
    expect glyphs.all(glyph => glyph is not :undrawn(_))
    expect glyphs.all(glyph => glyphs.count(other => other == glyph) == 1)
  }
}

// Returns what's shown for each character when it has no slot.
fn substitutes(text: Str) -> List<u8> {
  text.char_list().filter_map(character => symbols.get(character)?.substitute)
}

test "an accented letter's substitute is that letter without its accent" {
  for character, symbol in symbols {
    parts = unicode.nfd("{character}").char_list()
    if parts.size > 1 {
      expect parts.size == 2 and Char(symbol.substitute) == parts[0]
    }
  }
}

test "each other character has the substitute that a reader would expect" {
  others = symbols.keys().filter(character => unicode.nfd("{character}") == "{character}")
  expect others == `æÆœŒøØßłŁđĐðÐþÞı€£×¡¿\~`.char_list()
  expect substitutes(`æÆœŒøØłŁđĐðÐþÞı€£×¡¿\~`) == `aAoOoOlLdDdDpPiELx!?/-`.bytes
  expect substitutes("ß") == [0xe2]
}

test "only the Ds with a stroke, and the two cases of o and z, look the same" {
  for character, symbol in symbols {
    twins = symbols.keys().filter(other => symbols.get(other)?.bitmap == symbol.bitmap)
    if symbol.substitute is 'o' | 'O' | 'z' | 'Z' and twins.size > 1 {
      expect twins == [unicode.lower_char(character), unicode.upper_char(character)]
    } else {
      expect twins == [character] or twins == ['Đ', 'Ð']
    }
  }
}

// Draws characters side by side, each under its name.
fn specimen(text: Str) -> Text {
  characters = text.char_list()
  names = characters.map(character => "  {character}").join("    ")
  rows = List.filled_by(8, row => {
    characters
      .filter_map(character => symbols.get(character)?.bitmap)
      .map(bitmap => {
        Int(bitmap.rows[row]).to_radix(2, 5).replace("0", " ").replace("1", "█")
      })
      .join("  ")
  })

  names + "\n" + rows.map(row => "{row.trim_end()}\n").join("")
}

// Between them, these use every body, every accent and every whole character.
const samples = ["àçďéğîĺňőŕ", "šțūÿżãąåẹÀ", "ÇĎÉĞÎĹŇŐŔŠ", "ȚŪŸŻæÆœŒøØ", "ßłŁđĐðÐþÞı", `€£×¡¿\~`]

// If you redraw something on purpose, look at it, and then change the specimen to match.
const expected_specimen: [u8] = embed "tests/specimen.txt"

test "the font looks like its specimen" {
  expect samples.map(text => specimen(text)).join("\n") == expected_specimen.utf8_lossy()
}

test "the specimen leaves out no part of the font" {
  parts = unicode.nfd(samples.join("")).char_list()
  expect (bodies + accents_above + accents_below).all(part => parts.has(part.0))
  expect whole_characters.all(whole => parts.has(whole.0))
}

// Unicode's Latin-1 and Latin Extended-A hold the letters of Europe's languages.
fn is_european_letter(character: Char) -> Bool {
  Int(character) < 0x180 and unicode.is_letter(character)
}

fn shown_without_a_slot(character: Char) -> u8 {
  match glyph_of(character) {
    :fixed(letter) | :undrawn(letter) => letter
    :custom(symbol) => symbol.substitute
  }
}

test "no European letter is shown as a question mark, whatever accents it has" {
  var unreadable = ""
  for number in 0..0x2000 {
    character = Char.of(u32(number)) else continue
    base = unicode.nfd("{character}").char_list()[0]
    if is_european_letter(base) and shown_without_a_slot(character) == '?' {
      unreadable.push_char(character)
    }
  }

  expect unreadable == ""
}
