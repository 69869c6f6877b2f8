// Puts a bar after each cell, and a star after one that's inexact.
fn split(text: Str) -> Text {
  pieces(text).map(piece => "{piece.character}{if piece.is_exact { "" } else { "*" }}|").join("")
}

test split {
  ""                    => ""
  "thé"                 => "t|h|é|"
  "the\u{301}"          => "t|h|é|"
  "q\u{303}\u{301}a"    => "q*|a|"
  "1\u{fe0f}\u{20e3}a"  => "1*|a|"
  "\u{301}a"            => "\u{301}|a|"
  "🌶\u{fe0f}so\u{ad}up" => "🌶|s|o|u|p|"
  // Library catalogs put this joiner before a diaeresis, to tell it from an umlaut.
  "Noe\u{34f}\u{308}l"  => "N|o|ë|l|"
  // The display has this voicing mark as a letter of its own.
  "ｶﾞ"                  => "ｶ|ﾞ|"
}

const visible = "aeuqø1\u{301}\u{308}\u{323}\u{20e3}"
const invisible = "\u{ad}\u{34f}\u{200b}\u{200d}\u{fe0f}"

test "invisible characters change nothing, wherever they are" (picks: List<(u8, u8?)>) {
  (seen, unseen) = (visible.char_list(), invisible.char_list())
  var plain = "", padded = ""
  for (pick, padding) in picks {
    plain.push_char(seen[Int(pick) % seen.size])
    padded.push_char(seen[Int(pick) % seen.size])
    if padding is some(other) { padded.push_char(unseen[Int(other) % unseen.size]) }
  }

  expect split(padded) == split(plain)
}
