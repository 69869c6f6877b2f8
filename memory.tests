import random
import ./bitmap { Row }
import ./pins { Pins }
import ./simulator { DecidingHalf, Simulator }

// A Memory on a simulator, with no Display to choose its pictures or to retry.
type WiredMemory { lcd: Simulator, memory: Memory }

fn WiredMemory.new(deciding_half: DecidingHalf = :second) -> WiredMemory {
  var lcd = Simulator(deciding_half), memory = Memory()
  with Pins = edit lcd {
    Pins.pause(40_000)
    memory.reset()
  }

  WiredMemory { lcd, memory }
}

// Returns the bus cycles that the update took.
fn WiredMemory.show(edit self, picture: Picture) -> Int {
  before = @lcd.cycles
  with Pins = edit @lcd { @memory.update(picture) }
  @lcd.cycles - before
}

fn WiredMemory.is_showing(self, picture: Picture) -> Bool {
  chip = @lcd.controller
  chip.text[..0x28] == picture.cells[..40]
    and chip.text[0x40..0x68] == picture.cells[40..]
    and picture.cells.filter(code => code < 8).all(code => {
      chip.patterns[Int(code) * 8..Int(code) * 8 + 8] == picture.slots[code].rows
    })
}

fn solid(row: Row) -> Bitmap { Bitmap { rows: [row; 8] } }

// The text begins at the second cell, and a digit stands for that slot.
fn picture_of(text: Str, bitmap: Bitmap) -> Picture {
  var cells = [blank; cell_count]
  for at, byte in text.bytes {
    cells[at + 1] = if byte.is_digit() { byte - '0' } else { byte }
  }

  Picture { cells, slots: [bitmap; slot_count] }
}

// Changes some cells and some rows of the slots.
fn varied(picture: Picture, edit rng: random.Rng) -> Picture {
  var next = picture
  for _ in 0..rng.below(30) {
    next.cells[rng.below(80)] =
      Code(if rng.below(2) == 0 { rng.below(8) } else { 32 + rng.below(224) })
  }

  for _ in 0..rng.below(8) {
    next.slots[rng.below(8)].rows[rng.below(8)] = Row(rng.below(32))
  }

  next
}

test "an unchanged picture costs one check, and a changed cell adds a short run and a pin test" {
  var wired = WiredMemory()
  _ = wired.show(picture_of("caf0 noir", solid(1)))
  expect wired.show(picture_of("caf0 noir", solid(1))) == 2
  expect wired.show(picture_of("caf0 soir", solid(1))) == 2 + (4 + 2 + 2) + 8
}

test "a slot that's off the screen is reloaded from its first changed row to its last" {
  var wired = WiredMemory()
  _ = wired.show(picture_of("2", solid(1)))
  _ = wired.show(picture_of("x", solid(1)))
  picture = picture_of("2", Bitmap { rows: [1, 1, 7, 1, 7, 1, 1, 1] })
  expect wired.show(picture) == 2 + (4 + 3 * 2 + 2) + (8 + 2 + 2) + 8
  expect wired.is_showing(picture)
}

test "a cell that keeps its slot is blanked while the slot gets a new symbol" {
  var wired = WiredMemory()
  _ = wired.show(picture_of("01234567", solid(1)))
  _ = wired.show(picture_of("01234567", solid(2)))
  expect wired.is_showing(picture_of("01234567", solid(2)))
  expect wired.lcd.controller.shown_slot_writes == 0
}

test "each picture arrives exactly, and no slot changes while it's shown" (seed: u64) {
  var rng = random.new(seed), wired = WiredMemory(), picture = picture_of("", solid(0))
  for _ in 0..20 {
    picture = varied(picture, edit rng)
    _ = wired.show(picture)
    expect wired.is_showing(picture)
  }

  expect wired.lcd.controller.shown_slot_writes == 0
  expect wired.lcd.timing_errors == 0 and wired.lcd.ignored_bytes == 0
}

test "any lost half-byte fails the update before a shown slot can change" (seed: u64) {
  var rng = random.new(seed), ready = WiredMemory(each(DecidingHalf.all))
  first = varied(picture_of("01234567", solid(0)), edit rng)
  second = varied(first, edit rng)
  _ = ready.show(first)

  var unharmed = copy ready
  for lost in 0..unharmed.show(second) {
    var wired = copy ready
    wired.lcd.lose_half_byte(lost)
    expect wired.show(second) fails _
    expect wired.lcd.controller.shown_slot_writes == 0
  }
}
