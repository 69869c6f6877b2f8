fn Simulator.pulse(edit self, levels: Levels) -> Nibble {
  with Pins = edit self {
    Pins.set(levels)
    Pins.pause(1)
    Pins.set(Levels { ..levels, is_enabled: true })
    Pins.pause(1)
    seen = Pins.sample()
    Pins.set(levels)
    Pins.pause(1)
    seen
  }
}

fn Simulator.wait(edit self, micros: u16) {
  with Pins = edit self { Pins.pause(micros) }
}

fn Simulator.send(edit self, byte: u8, is_data: Bool = false) {
  _ = @pulse(Levels { is_data, nibble: byte >> 4 })
  _ = @pulse(Levels { is_data, nibble: byte & 0xf })
  @wait(60)
}

fn Simulator.status(edit self) -> u8 {
  high = @pulse(Levels { is_read: true })
  (u8(high) << 4) | @pulse(Levels { is_read: true })
}

fn on_four_bits(deciding_half: DecidingHalf = :second) -> Simulator {
  var lcd = Simulator(deciding_half)
  lcd.wait(40_000)
  _ = lcd.pulse(Levels { nibble: 2 })
  lcd.wait(60)
  lcd
}

test "two halves make a byte, high half first" {
  var lcd = on_four_bits()
  lcd.send(0xc5)
  lcd.send('A', is_data: true)
  expect lcd.controller.text[0x45] == 'A' and lcd.status() == 0x46
  expect lcd.is_in_step() and lcd.cycles == 7 and lcd.timing_errors == 0 and lcd.ignored_bytes == 0
}

test "a lost half-byte garbles each byte after it, and swaps the halves of the status" {
  var lcd = on_four_bits()
  lcd.lose_half_byte(0)
  for byte in "ABC".bytes { lcd.send(byte, is_data: true) }
  expect lcd.controller.text[..3] == [0x14, 0x24, 0x20]
  expect lcd.status() == 0x20 and not lcd.is_in_step()
}

test "if the first half decides, a read can finish a write" {
  var lcd = on_four_bits(:first)
  lcd.lose_half_byte(1)
  lcd.send('A', is_data: true)
  expect lcd.status() == 0xf8 and lcd.controller.text[0] == 0x4f
}

test "a repeated half-byte can turn one write into two" {
  var lcd = on_four_bits(:first)
  lcd.repeat_half_byte(0)
  lcd.send('A', is_data: true)
  expect lcd.status() == 0xf8 and lcd.controller.text[..3] == [0x44, 0x1f, 0x20]
}

test "a read that's lost, or has no display to answer it, gives ones" {
  var lcd = on_four_bits()
  lcd.lose_half_byte(1)
  expect lcd.status() == 0x0f
  lcd.is_plugged_in = false
  expect lcd.status() == 0xff
}

test "a busy controller says so, and ignores what it's sent" {
  var lcd = on_four_bits()
  lcd.send(0x01)
  lcd.send('A', is_data: true)
  expect lcd.status() == 0x80 and lcd.ignored_bytes == 1 and lcd.controller.text[0] == ' '
}

test "a stray pulse or a brown-out puts the controller out of step" {
  var lcd = on_four_bits()
  if each(false, true) { lcd.stray_pulse() } else { lcd.brown_out() }
  expect not lcd.is_in_step()
}

test "a brown-out doesn't hide an earlier write to a shown slot" {
  var lcd = on_four_bits()
  lcd.send(0, is_data: true)
  lcd.send(0x40)
  lcd.send(0x1f, is_data: true)
  expect lcd.controller.shown_slot_writes == 1
  lcd.brown_out()
  expect lcd.controller.shown_slot_writes == 1
}

type Event = send(u8, Bool) | hurry | wait(u16) | lose | repeat | stray | brown_out | switch_plug

fn Simulator.counts(self) -> [Int; 5] {
  [@cycles, @micros, @timing_errors, @ignored_bytes, @controller.shown_slot_writes]
}

test "nothing that happens to a display takes back what has been counted" (events: List<Event>) {
  var lcd = on_four_bits()
  lcd.send(0, is_data: true)
  lcd.send(0x40)
  for event in events {
    before = lcd.counts()
    match event {
      :send(byte, is_data) => lcd.send(byte, is_data)
      :hurry => _ = lcd.pulse(Levels { is_enabled: true })
      :wait(micros) => lcd.wait(micros)
      :lose => lcd.lose_half_byte(0)
      :repeat => lcd.repeat_half_byte(0)
      :stray => lcd.stray_pulse()
      :brown_out => lcd.brown_out()
      :switch_plug => lcd.is_plugged_in = not lcd.is_plugged_in
    }

    for at, count in lcd.counts() { expect count >= before[at] }
  }
}

test "hurried or overlapping edges are counted" {
  var lcd = on_four_bits()
  with Pins = edit lcd {
    Pins.set(Levels { is_enabled: true, nibble: 5 })
    Pins.set(Levels { is_enabled: true, nibble: 6 })
    Pins.set(Levels { nibble: 6 })
  }

  expect lcd.timing_errors == 3
}

test "a row is read as text, and the third row follows the first in memory" {
  var lcd = on_four_bits()
  for code in [u8('a'), 0x0a, 0xf5, 0xff] { lcd.send(code, is_data: true) }
  expect lcd.line(0, 2) == "a②" and lcd.line(2, 2) == "ü█" and lcd.line(1, 2) == "  "
  expect alphabet.size == 256
}
