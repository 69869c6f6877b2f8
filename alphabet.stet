// The controller's fixed alphabet, which the datasheet calls ROM code A00.

import unicode
import ./glyph { Letter }

// Returns the code that shows a character without a slot, if there is one.
pub fn letter_of(character: Char) -> Letter? {
  match character {
    // The alphabet has a yen sign where ASCII has a backslash.
    '\\' => none
    ' '..='}' => Letter(Int(character))
    // Half-width katakana and their punctuation are in the same order as in Unicode.
    '\u{ff61}'..='\u{ff9f}' => Letter(Int(character) - 0xff61 + 0xa1)
    // At five dots wide, typographers' spaces, quotes and dashes are the same as ASCII's.
    '\u{a0}' | '\u{2000}'..='\u{200a}' | '\u{202f}' | '\u{205f}' => Letter(' ')
    '\u{201c}'..='\u{201f}' | '«' | '»' => Letter('"')
    '\u{2018}'..='\u{201b}' | '‹' | '›' => Letter('\'')
    '\u{2010}'..='\u{2015}' | '\u{2212}' => Letter('-')
    else => other_letter(character)
  }
}

// Returns what stands in for a character that the fixed alphabet lacks. That's a Latin letter
// without its accents, or a question mark if nothing is close.
pub fn plain_letter(character: Char) -> Letter {
  var parts = List<Int>()
  unicode.push_nfd_codes(edit parts, character)
  if parts.first() is some(code)
      and u32.of(code) is some(number)
      and Char.of(number) is some(base) {
    return if base is 'a'..='z' | 'A'..='Z' { Letter(Int(base)) } else { nearest_letter(base) }
  }

  '?'
}

// Unicode doesn't take these apart.
table nearest_letter(character: Char) -> Letter {
  'æ' or 'ª'        => 'a'
  'Æ'               => 'A'
  'đ' or 'ð'        => 'd'
  'Đ' or 'Ð'        => 'D'
  '€'               => 'E'
  'ħ'               => 'h'
  'Ħ'               => 'H'
  'ı' or 'ĳ'        => 'i'
  'Ĳ'               => 'I'
  'ĸ'               => 'k'
  'ł' or 'ŀ'        => 'l'
  'Ł' or 'Ŀ' or '£' => 'L'
  'ŋ' or 'ŉ'        => 'n'
  'Ŋ'               => 'N'
  'œ' or 'ø' or 'º' => 'o'
  'Œ' or 'Ø'        => 'O'
  'þ'               => 'p'
  'Þ'               => 'P'
  'ſ'               => 's'
  'ŧ'               => 't'
  'Ŧ'               => 'T'
  '×'               => 'x'
  '¡'               => '!'
  '\\'              => '/'
  '~'               => '-'
  // This is the code of β.
  'ß' or 'ẞ'        => 0xe2
  else              => '?'
}

table other_letter(character: Char) -> Letter? {
  '¥'        => 0x5c
  '→'        => 0x7e
  '←'        => 0x7f
  '·'        => 0xa5
  '°'        => 0xdf
  'α'        => 0xe0
  'ä'        => 0xe1
  'β'        => 0xe2
  'ε'        => 0xe3
  'µ' or 'μ' => 0xe4
  'σ'        => 0xe5
  'ρ'        => 0xe6
  '√'        => 0xe8
  '¢'        => 0xec
  'ñ'        => 0xee
  'ö'        => 0xef
  'θ'        => 0xf2
  '∞'        => 0xf3
  'Ω'        => 0xf4
  'ü'        => 0xf5
  'Σ'        => 0xf6
  'π'        => 0xf7
  '千'       => 0xfa
  '万'       => 0xfb
  '円'       => 0xfc
  '÷'        => 0xfd
  '█'        => 0xff
  else       => none
}
