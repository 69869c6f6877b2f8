// Runs random orders, lines and ticks against a plain model, which is written from the rules alone.

import random
import ../eightletters { Options }
import ../rig { Rig, accented }

const characters = (accented + "xyz ").char_list()
const plain = "aaceeeeiiouoEExyz ".char_list()

// A plain line is a row with no name, whose label has been padded to the whole width.
data Row {
  left: List<Char>,
  name: List<Char> = [],
  width: Int = 0,
  right: List<Char> = [],
  place: Place = :start(0),
}

// The numbers are the ticks rested, the first cell shown, and the ticks rested.
type Place = start(Int) | midway(Int) | end(Int)

fn Row.overhang(self) -> Int { @name.size - @width }

fn Row.tick(edit self, rest: Int) {
  if @overhang() <= 0 { return }
  @place = match @place {
    :start(rested) => if rested < rest { :start(rested + 1) } else { @reach(1) }
    :midway(first) => @reach(first + 1)
    :end(rested) => if rested < rest { :end(rested + 1) } else { :start(0) }
  }
}

fn Row.reach(self, first: Int) -> Place {
  if first >= @overhang() { :end(0) } else { :midway(first) }
}

fn Row.follow(edit self, earlier: Row) {
  if @name != earlier.name or earlier.overhang() <= 0 or @overhang() <= 0 { return }
  @place = if earlier.place is :midway(first) { @reach(first) } else { earlier.place }
}

data Cell { wanted: Char, is_still: Bool }

fn Row.cells(self) -> List<Cell> {
  first = match @place {
    :start(_) => 0
    :midway(at) => at
    :end(_) => @overhang()
  }

  window = (@name + blanks(@width))[first..first + @width]
  @left.map(wanted => Cell { wanted, is_still: true })
    + window.map(wanted => Cell { wanted, is_still: @overhang() <= 0 })
    + @right.map(wanted => Cell { wanted, is_still: true })
}

fn blanks(count: Int) -> List<Char> { List.filled(count, Char(' ')) }

fn text_of(cells: [Char]) -> Text { cells.map(cell => "{cell}").join("") }

// Draws on a random few of the characters, so that some screens have slots to spare.
fn random_text(edit rng: random.Rng, size: Int) -> List<Char> {
  start = rng.below(characters.size)
  List.filled_by(size, _ => characters[start + rng.below(characters.size - start)])
}

fn set_random_line(edit rig: Rig, edit rng: random.Rng, row: Int) -> Row {
  text = random_text(edit rng, rng.below(rig.display.columns + 1))
  rig.display.set_line(row, text_of(text))
  Row { left: text + blanks(rig.display.columns - text.size) }
}

// Most orders keep their row's name, as they do when a timer changes.
fn set_random_order(edit rig: Rig, edit rng: random.Rng, row: Int, earlier: Row) -> Row {
  is_new = earlier.name.is_empty() or rng.below(5) == 0
  name = if is_new {
    random_text(edit rng, rng.below(rig.display.columns + 6))
  } else {
    copy earlier.name
  }

  (label, tail) = (random_text(edit rng, rng.below(4)), random_text(edit rng, rng.below(5)))
  left = label + blanks(min(label.size, 1))
  right = blanks(min(tail.size, 1)) + tail
  width = rig.display.columns - left.size - right.size
  if width < 1 {
    expect rig.display.set_order(
      row,
      text_of(label),
      text_of(name),
      text_of(tail),
    ) fails :no_room_for_name
    return earlier
  }

  rig.display.set_order(row, text_of(label), text_of(name), text_of(tail))
  var order = Row { left, name, width, right }
  order.follow(earlier)
  order
}

fn rank(symbol: Char, cells: [Cell]) -> Int {
  still = cells.count(cell => cell.wanted == symbol and cell.is_still)
  if still > 0 { 1000 + still } else { cells.count(cell => cell.wanted == symbol) }
}

// Refreshes, checks the screen against the cells, and returns it.
fn checked_refresh(edit rig: Rig, cells: [Cell]) -> List<Char> {
  report = rig.refresh()
  seen = rig.screen().flat_map(row => row.pad_end(rig.display.columns).char_list())
  var winners = Set<Char>(), losers = Set<Char>(), substitutes = 0
  for at, cell in cells {
    if seen[at] != cell.wanted {
      expect characters.find(cell.wanted) is some(pick) and seen[at] == plain[pick]
      losers.add(cell.wanted)
      substitutes += 1
    } else if accented.char_list().has(cell.wanted) {
      winners.add(cell.wanted)
    }
  }

  expect report.substitutes == substitutes
  for loser in losers {
    expect winners.size == 8 and not winners.has(loser)
    expect winners.all(winner => rank(winner, cells) >= rank(loser, cells))
  }

  seen
}

test "orders, lines and ticks show what a plain model does" (seed: u64) {
  var rng = random.new(seed)
  (columns, count) = [(8, 1), (7, 4), (16, 2), (12, 3), (20, 4), (40, 2)][rng.below(6)]
  rest = rng.below(4)
  var rig = Rig(columns, count, options: Options { rest })
  var rows = List.filled(count, Row { left: blanks(columns) })
  var seen = blanks(columns * count)
  for _ in 0..40 {
    changes = rng.below(3)
    for _ in 0..changes {
      row = rng.below(count)
      rows[row] = if rng.below(6) == 0 {
        set_random_line(edit rig, edit rng, row)
      } else {
        set_random_order(edit rig, edit rng, row, rows[row])
      }
    }

    var unticked = copy rig
    for _ in 0..rng.below(4) {
      rig.tick()
      for edit row in rows { row.tick(rest) }
    }

    cells = rows.flat_map(row => row.cells())
    before = replace(edit seen, checked_refresh(edit rig, cells))

    // Outside the windows, it's as though there had been no ticks, even if the text has changed.
    without_ticks =
      List.filled_by(count, row => unticked.row(row)).join("").replace("|", "").char_list()
    for at, cell in cells {
      if cell.is_still { expect seen[at] == without_ticks[at] }
      if cell.is_still and changes == 0 { expect seen[at] == before[at] }
    }
  }

  expect rig.lcd.controller.shown_slot_writes == 0
}
