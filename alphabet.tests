import ./simulator { Simulator }

test letter_of {
  'A'     => 0x41
  '}'     => 0x7d
  '¥'     => 0x5c
  'ü'     => 0xf5
  '’'     => 0x27
  'ｱ'     => 0xb1
  'ﾟ'     => 0xdf
  '\\'    => none
  '~'     => none
  'é'     => none
  '\n'    => none
  '\u{3}' => none
}

test plain_letter {
  'é'     => 'e'
  'Ž'     => 'Z'
  'ở'     => 'o'
  'ǣ'     => 'a'
  'ŧ'     => 't'
  'Ŋ'     => 'N'
  'ẞ'     => 0xe2
  'й'     => '?'
  '≠'     => '?'
  '\u{0}' => '?'
}

test "a character only gets a code that shows it, or a look-alike" {
  var lcd = Simulator(), asked = "", shown = "", exact = 0
  for number in 0..0x11_0000 {
    character = Char.of(u32(number)) else continue
    lcd.controller.text[0] = letter_of(character) else continue
    if lcd.line(0, columns: 1) == "{character}" {
      exact += 1
    } else {
      asked.push_char(character)
      shown.add(lcd.line(0, columns: 1))
    }
  }

  spaces =
    "\u{2000}\u{2001}\u{2002}\u{2003}\u{2004}\u{2005}" + "\u{2006}\u{2007}\u{2008}\u{2009}\u{200a}"

  expect asked == "\u{a0}«µ»{spaces}‐‑‒–—―‘’‚‛“”„\u{201f}\u{202f}‹›\u{205f}−･ﾟ"
  expect shown == ` "μ"           ------''''"""" '' -·°`

  // These are ASCII without its backslash and tilde, the other katakana, and 27 more.
  expect exact == 93 + 61 + 27
}

test "whatever the display can show without a slot has a code" {
  var lcd = Simulator(), missing = ""
  for code in 0x20..0x100 {
    lcd.controller.text[0] = u8(code)
    [shown] = lcd.line(0, columns: 1).char_list() else panic("a cell shows one character")
    if shown != '▯' and letter_of(shown) is none { missing.push_char(shown) }
  }

  expect missing == ""
}

test "every space, dash and quote of Latin text is shown as ASCII's" {
  quotes = unicode.property_ranges("Quotation_Mark") else panic("Unicode has this property")
  var missing = ""
  for number in 0x80..0x2070 {
    if 0x100 <= number < 0x2000 { continue }
    character = Char.of(u32(number)) else continue
    look_alikes: Str = match unicode.category(character) {
      :space_separator => " "
      :dash_punctuation => "-"
      _ if quotes.chunks(2).any(range => range[0] <= number <= range[1]) => `"'`
      else => continue
    }

    if not (letter_of(character) is some(code) and look_alikes.bytes.has(code)) {
      missing.push_char(character)
    }
  }

  expect missing == ""
}
