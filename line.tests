// Puts a bar after each cell, and a star after one that's inexact.
fn split(text: Str) -> Text {
  pieces(text).map(piece => "{piece.character}{if piece.is_exact { "" } else { "*" }}|").join("")
}

test split {
  ""                    => ""
  "thé"                 => "t|h|é|"
  "the\u{301}"          => "t|h|é|"
  "q\u{303}\u{301}a"    => "q*|a|"
  "1\u{fe0f}\u{20e3}a"  => "1*|a|"
  "\u{301}a"            => "\u{301}|a|"
  "🌶\u{fe0f}so\u{ad}up" => "🌶|s|o|u|p|"
  // Library catalogs put this joiner before a diaeresis, to tell it from an umlaut.
  "Noe\u{34f}\u{308}l"  => "N|o|ë|l|"
  // The display has this voicing mark as a letter of its own.
  "ｶﾞ"                  => "ｶ|ﾞ|"
}
