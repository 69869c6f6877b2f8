// Chooses between moving the cursor and rewriting cells that are already right.
//
// Skipping a gap costs a check, a move and another check, so a short gap is cheaper to write over.
// The choices affect each other, since a run can't begin or end at some addresses, and some moves
// cost double. So the plan is found by dynamic programming, in one pass back over the cells.

import ./address { Address, Cell, can_reach, cell_count }
import ./bus {
  check_cycles, most_move_cycles, most_pin_test_cycles, move_cycles, pin_test_cycles, write_cycles,
}

// A plan goes once around the ring of cells, and a step is a distance from where it starts.
type Step = Int where 0 <= it <= cell_count

const finished: Step = cell_count

// Beginning a run any earlier than this would cost more than the move that it could save.
const longest_lead = 2

// Reaching a cell may take a check that closes the last run, and then a move.
const most_cycles_to_reach = check_cycles + most_move_cycles

// A step either writes a cell, or closes the last run and tests the pins.
const most_step_cycles =
  max(most_cycles_to_reach + write_cycles, check_cycles + most_pin_test_cycles)

// The cells to write, in order.
pub type Plan { order: [Cell; cell_count] = [0; cell_count], size: Step = 0 }

pub fn Plan.cells(self) -> [Cell] { @order[..@size] }

// Which step to write next, and the bus cycles from now until the pins have been tested.
data Choice { step: Step, cycles: Int }

// Returns the plan with the fewest bus cycles that writes every stale cell, out of those that go
// once around from the cursor.
pub fn cheapest(cursor: Address, is_stale: [Bool; cell_count]) -> Plan {
  proved require cursor.can_check()
  claim is_checked(cursor, result.cells())
  claim cursor_after(cursor, result.cells()).can_check()
  claim every cell in 0..cell_count {
    if is_stale[cell] { result.cells().has(cell) }
  }

  origin: Cell = if cursor is :text(cell) { cell } else { 0 }

  // For each step, the best thing to do after writing it.
  var after = [Choice { step: finished, cycles: 0 }; cell_count], next_stale = finished
  for step in reverse 0..cell_count {
    invariant every done in step..cell_count {
      after[done].step > done
        and can_follow(Address.text(cell_at(origin, done)).next(), origin, after[done].step)
    }

    invariant step <= next_stale and is_fresh(is_stale, origin, step, next_stale)
    invariant every done in step..cell_count {
      is_fresh(is_stale, origin, done + 1, after[done].step)
    }

    cell = cell_at(origin, step)
    after[step] = choose(Address.text(cell).next(), step + 1, next_stale, origin, after)
    if is_stale[cell] { next_stale = step }
  }

  var plan = Plan {}, next = choose(cursor, 0, next_stale, origin, after).step
  for step in 0..cell_count {
    invariant step <= next and is_checked(cursor, plan.cells())
    invariant can_follow(cursor_after(cursor, plan.cells()), origin, next)
    invariant plan.size <= step and is_fresh(is_stale, origin, step, next)
    invariant every cell in 0..cell_count {
      if is_stale[cell] and step_of(origin, cell) < step { plan.cells().has(cell) }
    }

    if step < next { continue }
    plan.order[plan.size] = cell_at(origin, step)
    plan.size += 1
    next = after[step].step
  }

  plan
}

// Decides what to do once the steps before `here` are dealt with. `after` is known from there on.
fn choose(
  cursor: Address,
  here: Step,
  next_stale: Step,
  origin: Cell,
  after: [Choice; cell_count],
) -> Choice {
  proved require here <= next_stale and can_follow(cursor, origin, here)
  proved require every step in here..cell_count { 0 <= after[step].cycles <= most_cycles(step + 1) }
  claim can_follow(cursor, origin, result.step) and 0 <= result.cycles <= most_cycles(here)
  claim here <= result.step <= next_stale

  // Once anything has been written, a run is open, and it takes a check to close it.
  closing_cycles = if here > 0 { check_cycles } else { 0 }
  if here == finished { return stop_at(cursor, closing_cycles) }

  checkpoint = if cursor.is_checkpoint() { closing_cycles } else { 0 }
  var best = write_at(here, checkpoint + move_cycles(cursor, :text(cell_at(origin, here))), after)
  if not cursor.can_check() { return best }
  if next_stale == finished { return cheaper(stop_at(cursor, closing_cycles), best) }

  for step in max(here + 1, next_stale - longest_lead)..next_stale + 1 {
    start = Address.text(cell_at(origin, step))
    if start.can_check() {
      best = cheaper(write_at(step, closing_cycles + move_cycles(cursor, start), after), best)
    }
  }

  best
}

fn stop_at(cursor: Address, closing_cycles: Int) -> Choice {
  proved require 0 <= closing_cycles <= check_cycles

  Choice { step: finished, cycles: closing_cycles + pin_test_cycles(cursor) }
}

fn write_at(step: Cell, cycles_to_reach: Int, after: [Choice; cell_count]) -> Choice {
  proved require 0 <= cycles_to_reach <= most_cycles_to_reach
  proved require 0 <= after[step].cycles <= most_cycles(step + 1)

  Choice { step, cycles: cycles_to_reach + write_cycles + after[step].cycles }
}

// A tie goes to the first, so callers put first whichever writes fewer cells.
fn cheaper(first: Choice, second: Choice) -> Choice {
  if first.cycles <= second.cycles { first } else { second }
}

fn cell_at(origin: Cell, step: Cell) -> Cell {
  if origin + step < cell_count { origin + step } else { origin + step - cell_count }
}

spec fn step_of(origin: Cell, cell: Int) -> Int {
  if cell >= origin { cell - origin } else { cell - origin + cell_count }
}

// No cell from one step up to another is stale.
spec fn is_fresh(is_stale: [Bool; cell_count], origin: Cell, from: Int, to: Int) -> Bool {
  every cell in 0..cell_count {
    if from <= step_of(origin, cell) < to { not is_stale[cell] }
  }
}

// Each run of these writes begins where the status can be checked, and so does each gap.
pub spec fn is_checked(cursor: Address, cells: [Cell]) -> Bool {
  every at, cell in cells { can_reach(cursor_after(cursor, cells[..at]), :text(cell)) }
}

pub spec fn cursor_after(cursor: Address, cells: [Cell]) -> Address {
  if cells.last() is some(cell) { Address.text(cell).next() } else { cursor }
}

spec fn can_follow(cursor: Address, origin: Cell, step: Step) -> Bool {
  if step == finished {
    cursor.can_check()
  } else {
    can_reach(cursor, :text(cell_at(origin, step)))
  }
}

// This loose bound only shows that the sums can't overflow.
spec fn most_cycles(from: Int) -> Int { most_step_cycles * (cell_count + 1 - from) }
