test letter_of {
  'A'     => 0x41
  '}'     => 0x7d
  '¥'     => 0x5c
  'ü'     => 0xf5
  '’'     => 0x27
  'ｱ'     => 0xb1
  'ﾟ'     => 0xdf
  '\\'    => none
  '~'     => none
  'é'     => none
  '\n'    => none
  '\u{3}' => none
}

test plain_letter {
  'é'     => 'e'
  'Ž'     => 'Z'
  'ở'     => 'o'
  'й'     => '?'
  '≠'     => '?'
  '\u{0}' => '?'
}
