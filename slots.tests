import ./bitmap { Row }
import ./glyph { Symbol }

// Each letter from a to z stands for a symbol whose substitute is that letter. A capital has the
// same bitmap, and three times the weight.
fn glyphs_of(text: Str) -> [Glyph; cell_count] {
  var glyphs = [Glyph.fixed(' '); cell_count]
  for cell, byte in text.bytes {
    if not byte.is_letter() { continue }
    bitmap = Bitmap { rows: [Row(byte.lower_ascii() - 'a'); 8] }
    glyphs[cell] =
      :custom(Symbol { bitmap, substitute: byte, weight: if byte < 'a' { 3 } else { 1 } })
  }

  glyphs
}

// Returns the chosen text, with a digit for each cell that has a slot. What's between a < and a >
// is a moving name.
fn Slots.choose(edit self, text: Str) -> Text {
  var scene = Scene(glyphs_of(text))
  if text.find('<') is some(start) and text.find('>') is some(end) {
    (before, name, after) = (text[..start], text[start..end], text[end..])
    scene = Scene(glyphs_of(before + " ".repeat(name.size) + after))
    for cell in start..end { scene.draw(cell, glyphs_of(text)[cell]) }
  }

  @assign(scene)
  codes = @picture(scene).cells
  codes[..text.size].map(code => if code < 8 { code + '0' } else { u8(code) }).utf8_lossy()
}

fn last_choice(texts: [Str]) -> Text {
  var slots = Slots(), chosen = ""
  for text in texts { chosen = slots.choose(text) }
  chosen
}

test last_choice {
  ["abc defgh ha"]                         => "012 34567 70"
  // Symbols that look the same share a slot.
  ["abcdefgh AH"]                          => "01234567 07"
  // More cells, or more weight, win a slot.
  ["abcdefghi"]                            => "01234567i"
  ["abcdefghii"]                           => "a123456700"
  ["aabbccddeeffgghhI"]                    => "aa112233445566770"
  // A tie goes to the symbol that has a slot, even against one that was given a slot just now.
  ["abcdefgh", "iabcdefgh"]                => "i01234567"
  ["abcdefg", "abcdefghii"]                => "0123456h77"
  ["abcdefgh", "abcdefgijj"]               => "0123456i77"
  // A symbol is kept while it's off the screen, and the one that has been away longest goes first.
  ["ab", "c", "ba"]                        => "10"
  ["abcdefgh", "abdefgh", "h", "xy"]       => "20"
  // Still text comes first, whatever a moving name weighs, and the heaviest of the others next.
  ["<III>abcdefgh"]                        => " III 01234567"
  ["<hiijk>abcdefg"]                       => " h11jk 4567023"
  // A symbol in both is shown in both, but only its still cells count.
  ["<aAA>bbccddeeffgghhiia"]               => " aAA 0011223344556677a"
  ["<ai>abcdefgh"]                         => " 0i 01234567"
  // A moving name doesn't settle a tie in still text, unless it has already won a slot.
  ["<i>abcdefghi"]                         => " i 01234567i"
  ["<i>", "<i>abcdefghi"]                  => " 0 1234567h0"
  ["<xy>", "<x>abcdefghii"]                => " x 234567g100"
  ["<xy>", "<y>abcdefghii"]                => " y 234567g100"
  // A tie between moving symbols goes to the one with a slot, even if it has been out of sight.
  ["<x>abcdefg", "abcdefg", "<yx>abcdefg"] => " y0 1234567"
  // A new symbol in still text takes an idle slot before a moving name's.
  ["<x>", "abcdefg", "<x>bcdefgh"]         => " 0 2345671"
}

// With twelve symbols, a generated text is about as likely to fit as not.
type Pick = u8 where it < 12
type Picks = List<(Pick, Bool)> where it.size <= 80

fn plain_worth(text: Str, letter: u8) -> Int {
  text.bytes.sum(byte => if byte == letter { 1 } else if byte + 32 == letter { 3 } else { 0 })
}

test "the slots go to the eight symbols that are worth most" (screens: List<Picks>) {
  var slots = Slots()
  for picks in screens {
    text = picks.map(((pick, is_heavy)) => pick + if is_heavy { 'A' } else { 'a' }).utf8_lossy()
    chosen = slots.choose(text)
    wanted = Set.of(text.lower_ascii().bytes).keys()
    winners = wanted.filter(letter => not chosen.lower_ascii().has(letter))
    best = wanted.map(letter => plain_worth(text, letter)).sorted().last_items(8).sum()
    expect winners.size == min(wanted.size, 8)
    expect winners.sum(letter => plain_worth(text, letter)) == best

    // Asking again changes nothing, so a crowded screen doesn't flicker.
    expect slots.choose(text) == chosen
  }
}
