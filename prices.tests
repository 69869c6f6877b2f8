// The tests' own prices in bus cycles, and a plain version of the planner that uses them.

import ./address { Address, Cell }

// A readback of a full display is the opening check, the settings, eight slots, the text with five
// checkpoints, a detour, and a test of the pins.
pub const readback_cycles = 2 + 32 + 8 * (4 + 16 + 2) + (4 + 160 + 5 * 2 + 2) + 4 + 8

fn move_price(from: Address, to: Address) -> Int {
  if to == from { 0 } else if address.needs_detour(from, to) { 8 } else { 4 }
}

// A move to cell 29, by way of another if it's there already, and then a read and a check.
pub fn pin_test_price(at: Address) -> Int {
  4 + if at == :text(29) { 8 } else { move_price(at, :text(29)) }
}

// Tries every possible run after every other, once around memory from the cursor.
pub fn fewest_cycles(cursor: Address, stale: [Cell]) -> Int {
  origin = if cursor is :text(cell) { cell } else { 0 }
  ring = List.filled_by(81, step => Address.text((origin + step) % 80))
  is_stale = List.filled_by(80, step => stale.has((origin + step) % 80))

  // The cheapest way to finish, if the last run ended at each step.
  var from_end = [0; 81]
  for end in reverse 0..81 {
    at = if end == 0 { cursor } else { ring[end] }
    var best = if is_stale[end..].has(true) { 1_000_000 } else { pin_test_price(at) }
    for start in end..80 {
      move = move_price(at, ring[start])
      for stop in start + 1..81 {
        if ring[start].can_check() and ring[stop].can_check() {
          best = min(best, move + 2 * (stop - start) + 2 + from_end[stop])
        }

        if ring[stop].is_checkpoint() { break }
      }

      if is_stale[start] { break }
    }

    from_end[end] = best
  }

  from_end[0]
}

// Returns what it takes to read or write these addresses in order, and then test the pins.
pub fn price(cursor: Address, visits: [Address]) -> Int {
  var at = cursor, cycles = 0
  for index, visit in visits {
    if index == 0 or visit != at or at.is_checkpoint() { cycles += move_price(at, visit) + 2 }
    cycles += 2
    at = visit.next()
  }

  cycles + pin_test_price(at)
}
