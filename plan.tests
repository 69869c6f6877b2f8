import random
import ./pins { Pins }
import ./prices { fewest_cycles }
import ./simulator { Simulator }

fn marked(cells: [Cell]) -> [Bool; cell_count] {
  var is_marked = [false; cell_count]
  for cell in cells { is_marked[cell] = true }
  is_marked
}

fn planned(cursor: Cell, stale: [Cell]) -> List<Cell> {
  copy cheapest(:text(cursor), marked(stale)).cells()
}

test planned {
  1, []          => []
  // A gap of two is written over, and a gap of three isn't.
  30, [2, 5]     => [2, 3, 4, 5]
  30, [2, 6]     => [2, 6]
  // Writing on from the cursor can save the first move.
  1, [2]         => [1, 2]
  // A run goes on from the last cell to the first.
  30, [79, 0, 1] => [79, 0, 1]
  // A run can't begin or end at 0x0F.
  30, [15]       => [14, 15]
  30, [14]       => [14, 15]
  // Testing the pins takes a detour from 0x1D, and one more cell is cheaper than that.
  30, [28]       => [28, 29]
  // From 0x12 to 0x21 would take a detour.
  18, [33, 34]   => [32, 33, 34]
}

// Carries out the plan on a simulated display, and returns the bus cycles that it really took.
fn measured_cycles(cursor: Address, stale: [Cell]) -> Int {
  var lcd = Simulator()
  var link = with Pins = edit lcd {
    Pins.pause(40_000)
    bus.reset()
  }

  with Pins = edit lcd {
    link.write(if cursor is :text(_) { :text(1) } else { :pattern(1) }, 0)
    while link.cursor != cursor { link.write(link.cursor, 0) }
  }

  plan = cheapest(cursor, marked(stale))
  expect stale.all(cell => plan.cells().has(cell))

  // The run that brought the cursor here is still open. Ending it is no part of the plan.
  carries_on = plan.cells().first() is some(first) and cursor == :text(first)
  before = lcd.cycles + if carries_on and not cursor.is_checkpoint() { 0 } else { check_cycles }
  with Pins = edit lcd {
    for cell in plan.cells() { link.write(:text(cell), 'x') }
    link.test_pins()
  }

  lcd.cycles - before
}

test "no plan takes fewer bus cycles" (cursor: Address, stale: List<Cell>) {
  start = if cursor.can_check() { cursor } else { cursor.next() }
  expect measured_cycles(start, stale) == fewest_cycles(start, stale)
}

test "no plan takes fewer bus cycles, however many cells are stale" (seed: u64) {
  var rng = random.new(seed)
  cursor = Address.text(rng.below(40) * 2)
  density = rng.below(81)
  stale = List.filled_by(80, cell => Cell(cell)).filter(_ => rng.below(80) < density)
  expect measured_cycles(cursor, stale) == fewest_cycles(cursor, stale)
}

test "a whole screen takes no move from wherever the cursor is, and five checkpoints" {
  expect measured_cycles(:text(7), List.filled_by(80, cell => Cell(cell))) == 162 + 5 * 2 + 8
}
