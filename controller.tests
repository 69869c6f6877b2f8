fn after(instructions: [u8]) -> Controller {
  var controller = Controller {}
  for instruction in instructions { _ = controller.execute(instruction) }
  controller
}

test "the datasheet's start-up instructions set each mode" {
  controller = after([0x28, 0x0c, 0x06])
  expect not controller.is_eight_bit and controller.has_two_lines
  expect controller.is_on and not controller.shows_cursor
  expect controller.counts_up and not controller.scrolls_on_write
}

test "the counter runs from the end of each line to the start of the other" {
  (move, next) = each((u8(0xa7), 0x40), (u8(0xe7), 0x00))
  var controller = after([0x28, move])
  _ = controller.write('x')
  expect controller.text[move & 0x7f] == 'x' and controller.counter == next

  _ = controller.execute(0x10)
  expect controller.counter == Int(move & 0x7f)
}

test "a read is stale after a write, until the cursor is moved" {
  var controller = after([0x28, 0x81])
  _ = controller.write('b')
  _ = controller.execute(0x80)
  _ = controller.write('a')
  expect controller.prefetched == ' '

  _ = controller.execute(0x80)
  expect controller.prefetched == 'a'
  _ = controller.finish_read()
  expect controller.prefetched == 'b'
}

test "clearing blanks the text and undoes scrolling, but keeps the patterns" {
  var controller = after([0x28, 0x40])
  _ = controller.write(0x1f)
  for instruction in [u8(0x80), 0x07] { _ = controller.execute(instruction) }
  _ = controller.write('a')
  expect controller.scroll == 1

  expect controller.execute(0x01) == 2160
  expect controller.text[0] == ' ' and controller.scroll == 0 and controller.patterns[0] == 0x1f
}

test "a write to a slot is counted only if a cell shows that slot" {
  var controller = after([0x28])
  _ = controller.write(each(u8(2), 10))
  _ = controller.execute(0x4f)
  _ = controller.write(0)
  expect controller.shown_slot_writes == 0
  _ = controller.write(0)
  expect controller.shown_slot_writes == 1
}

test "the first two requests for eight bits take longer" {
  var controller = Controller {}
  for micros in [4100, 100, 57] { expect controller.execute(0x30) == micros }
}
