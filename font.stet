// Bitmaps for the characters of European menus that the fixed alphabet lacks.
//
// Most are a letter five rows high with an accent of two, and are put together at build time.

import unicode
import ./alphabet
import ./bitmap { Bitmap }
import ./glyph { Glyph, Symbol }

const bodies: List<(Char, Text)> = [
  ('a', ".###. ....# .#### #...# .####"),
  ('c', ".###. #.... #.... #...# .###."),
  ('d', "....# .#### #...# #...# .####"),
  ('e', ".###. #...# ##### #.... .###."),
  ('g', ".#### #...# .#### ....# .###."),
  ('i', "..... .##.. ..#.. ..#.. .###."),
  ('l', ".##.. ..#.. ..#.. ..#.. .###."),
  ('n', "#.##. ##..# #...# #...# #...#"),
  ('o', ".###. #...# #...# #...# .###."),
  ('r', "#.##. ##..# #.... #.... #...."),
  ('s', ".###. #.... .###. ....# ####."),
  ('t', ".#... ###.. .#... .#..# ..##."),
  ('u', "#...# #...# #...# #..## .##.#"),
  ('y', "#...# #...# .#### ....# .###."),
  ('z', "##### ...#. ..#.. .#... #####"),
  ('A', ".###. #...# ##### #...# #...#"),
  ('C', ".#### #.... #.... #.... .####"),
  ('D', "####. #...# #...# #...# ####."),
  ('E', "##### #.... ####. #.... #####"),
  ('G', ".#### #.... #..## #...# .####"),
  ('I', ".###. ..#.. ..#.. ..#.. .###."),
  ('L', "#.... #.... #.... #.... #####"),
  ('N', "#...# ##..# #.#.# #..## #...#"),
  ('O', ".###. #...# #...# #...# .###."),
  ('R', "####. #...# ####. #..#. #...#"),
  ('S', ".#### #.... .###. ....# ####."),
  ('T', "##### ..#.. ..#.. ..#.. ..#.."),
  ('U', "#...# #...# #...# #...# .###."),
  ('Y', "#...# .#.#. ..#.. ..#.. ..#.."),
  ('Z', "##### ...#. ..#.. .#... #####"),
]

const accents_above: List<(Char, Text)> = [
  ('\u{300}', ".#... ..#.."),  // grave
  ('\u{301}', "...#. ..#.."),  // acute
  ('\u{302}', "..#.. .#.#."),  // circumflex
  ('\u{303}', ".##.# #..#."),  // tilde
  ('\u{304}', ".###. ....."),  // macron
  ('\u{306}', "#...# .###."),  // breve
  ('\u{307}', "..#.. ....."),  // dot
  ('\u{308}', ".#.#. ....."),  // diaeresis
  ('\u{30a}', ".###. .#.#."),  // ring
  ('\u{30b}', ".#..# #..#."),  // double acute
  ('\u{30c}', ".#.#. ..#.."),  // caron
]

const accents_below: List<(Char, Text)> = [
  ('\u{323}', "..... ..#.."),  // dot
  ('\u{326}', "..#.. .#..."),  // comma
  ('\u{327}', "..#.. .##.."),  // cedilla
  ('\u{328}', "...#. ...##"),  // ogonek
]

const whole_characters: List<(Char, Text)> = [
  ('æ', "..... ..... ##.#. ..#.# .#### #.#.. .#.## ....."),
  ('Æ', ".#### #.#.. #.#.. ##### #.#.. #.#.. #.### ....."),
  ('œ', "..... ..... .#.#. #.#.# #.### #.#.. .#.## ....."),
  ('Œ', ".#### #.#.. #.#.. #.### #.#.. #.#.. .#### ....."),
  ('ø', "..... ....# .###. #..## #.#.# ##..# .###. #...."),
  ('Ø', ".##.# #..#. #..## #.#.# ##..# .#..# #.##. ....."),
  ('ß', ".##.. #..#. #..#. #.#.. #..#. #...# #.##. ....."),
  ('ł', ".##.. ..#.. ..##. .##.. ..#.. ..#.. .###. ....."),
  ('Ł', ".#... .#... .#.#. .##.. ##... .#... .#### ....."),
  ('đ', "...#. ..### ...#. .###. #..#. #..#. .###. ....."),
  ('Đ', ".###. .#..# .#..# ###.# .#..# .#..# .###. ....."),
  ('ð', ".#.#. ..#.. .#.#. ....# .#### #...# .###. ....."),
  ('Ð', ".###. .#..# .#..# ###.# .#..# .#..# .###. ....."),
  ('þ', "#.... #.... ####. #...# #...# ####. #.... #...."),
  ('Þ', "#.... ####. #...# #...# ####. #.... #.... ....."),
  ('ı', "..... ..... .##.. ..#.. ..#.. ..#.. .###. ....."),
  ('€', "..### .#... ####. .#... ####. .#... ..### ....."),
  ('£', "..##. .#..# .#... ###.. .#... .#..# #.##. ....."),
  ('×', "..... #...# .#.#. ..#.. .#.#. #...# ..... ....."),
  ('¡', "..#.. ..... ..... ..#.. ..#.. ..#.. ..#.. ....."),
  ('¿', "..#.. ..... ..#.. .#... #.... #...# .###. ....."),
  ('\\', "..... #.... .#... ..#.. ...#. ....# ..... ....."),
  ('~', "..... ..... .#... #.#.# ...#. ..... ..... ....."),
]

const symbols: Map<Char, Symbol> = all_symbols()

// Returns how a character is shown if the caller hasn't drawn it.
pub fn glyph_of(character: Char) -> Glyph {
  if alphabet.letter_of(character) is some(letter) { return :fixed(letter) }
  if symbols.get(character) is some(symbol) { return :custom(symbol) }
  :undrawn(alphabet.plain_letter(character))
}

fn all_symbols() -> Map<Char, Symbol> {
  var all = Map<Char, Symbol>()
  for (base, body) in bodies {
    for (mark, accent) in accents_above {
      if unicode.compose_chars(base, mark) is some(accented) {
        all[accented] = symbol_of(accented, "{accent} {body} .....")
      }
    }

    // The letter moves up a row to make room.
    for (mark, accent) in accents_below {
      if unicode.compose_chars(base, mark) is some(accented) {
        all[accented] = symbol_of(accented, "..... {body} {accent}")
      }
    }
  }

  for (character, drawing) in whole_characters { all[character] = symbol_of(character, drawing) }

  all
}

fn symbol_of(character: Char, drawing: Str) -> Symbol {
  Symbol {
    bitmap: Bitmap.parse(drawing) catch _ { panic("the font has a bad drawing") },
    substitute: alphabet.plain_letter(character),
  }
}
