// Upsets cells and slots, and watches a readback put them right where they are.

import random
import ../eightletters { Options, Report }
import ../rig { Rig }
import ../samples { orders, random_lines, showing, with_beef }
import ../simulator { DecidingHalf }
import ../tap { Change, Faults, Mishap }

// Reads back, expects a mend with no reset, and returns every change to a cell.
fn expect_mend(edit rig: Rig, mended: Int) -> List<Change> {
  rig.display.request_readback()
  trace = rig.watch_refresh()
  expect trace.report is some(report) and report.mended == mended and report.recoveries == 0
  expect rig.lcd.controller.shown_slot_writes == 0
  expect rig.lcd.timing_errors == 0 and rig.lcd.ignored_bytes == 0
  trace.changes
}

// Upsets a cell of the second line and a row of the first slot, partway through a refresh.
fn upset_after(delay: Int) -> Faults {
  Faults { mishap: Mishap { harm: :upset([:cell(0x41, '#'), :row(1, 0x1f)]), delay } }
}

test "a wrong letter is mended, and no other cell changes at any moment" {
  var rig = showing(orders)
  rig.lcd.controller.text[2] = '3'
  expect expect_mend(edit rig, 1) == [Change { address: 2, code: '2' }]
  expect rig.screen() == orders
  expect expect_mend(edit rig, 0).is_empty()
}

test "several cells are mended, with no retries" {
  var rig = showing(orders, Options { retries: 0 })
  for address in [0x00, 0x43, 0x67] { rig.lcd.controller.text[address] = 'X' }
  expect expect_mend(edit rig, 3).size == 3
  expect rig.screen() == orders
}

test "a slot that's off the screen is mended, and needs no load when its symbol comes back" {
  var rig = Rig(16, 2)
  _ = rig.show(["Café"])
  _ = rig.show(["Tea"])
  var unharmed = copy rig
  for row in [2, 3] { rig.lcd.controller.patterns[row] ^= 4 }
  expect expect_mend(edit rig, 1).is_empty()
  expect rig.lcd.controller.patterns == unharmed.lcd.controller.patterns

  // There's only the opening check, a move, four cells, a check and a rest.
  before = rig.lcd.cycles
  _ = rig.show(["Café"])
  expect rig.screen()[0] == "Café" and rig.lcd.cycles - before == 2 + 4 + 4 * 2 + 2 + 8
}

test "a shown slot's cells are blank while it's mended, as are the next slot's for a last row" {
  var rig = Rig(16, 2)
  _ = rig.show(["àâçéèêëî"])
  (slot, row) = (each(0..8), each(0..8))
  rig.lcd.controller.patterns[slot * 8 + row] ^= 1
  changes = expect_mend(edit rig, 1)
  expect rig.screen()[0] == "àâçéèêëî"

  // Each slot is shown in the cell with its number.
  hidden = if row == 7 { [slot, (slot + 1) % 8].sorted() } else { [slot].sorted() }
  expect changes.sorted_by(change => change.address) == hidden.flat_map(address => {
    [Change { address, code: ' ' }, Change { address, code: u8(address) }]
  })
}

test "a cell that has come to show a wrong slot is mended before the slot is" {
  var rig = showing(orders)
  rig.lcd.controller.text[0x50] = each(u8(0), 1, 8, 9)
  rig.lcd.controller.patterns[7] ^= 1
  _ = expect_mend(edit rig, 2)
  expect rig.screen() == orders
}

test "a cell that's off the panel is mended" {
  var rig = Rig(16, 2)
  _ = rig.show(["Tea"])
  rig.lcd.controller.text[20] = 'X'
  expect expect_mend(edit rig, 1) == [Change { address: 20, code: ' ' }]
}

test "a mend doesn't move a name" {
  var rig = with_beef()
  rig.tick(6)
  expect rig.row() == "|T12 f à la bour 4:59|"
  rig.lcd.controller.text[8] = 'X'
  expect expect_mend(edit rig, 1) == [Change { address: 8, code: 'l' }]
  expect rig.screen()[0] == "T12 f à la bour 4:59"
  rig.tick()
  expect rig.row() == "|T12  à la bourg 4:59|"
}

test "a stuck cell fails the refresh after every retry, and the next works once it's free" {
  options = each(Options {}, Options { retries: 0 })
  var rig = showing(orders, options)
  rig.display.request_readback()
  trace = rig.watch_refresh(Faults { stuck_bytes: [:cell(2, 'X')] })
  expect trace.fault == :wrong_memory

  // Each reset clears the first cell.
  expect trace.changes.count(change => change == Change { address: 0, code: ' ' })
    == options.retries

  expect rig.refresh() is Report { mended: 0, recoveries: 0, .. }
  expect rig.screen() == orders
}

test "a stuck row of dots fails the refresh" {
  var rig = showing(orders)
  rig.display.request_readback()
  expect rig.refresh(Faults { stuck_bytes: [:row(each(0..24), 0xff)] }) fails :wrong_memory
  expect rig.lcd.controller.shown_slot_writes == 0
}

test "a second upset at any point of a mend causes no reset, and a slot still counts once" {
  var ready = showing(orders, Options { retries: 0 })
  ready.lcd.controller.text[2] = '3'
  ready.lcd.controller.patterns[5] ^= 1
  ready.display.request_readback()
  once = ready.rehearse()
  expect once.report.mended == 2
  for delay in 0..once.cycles {
    var rig = copy ready
    report = rig.refresh(upset_after(delay))

    // A byte that goes wrong after its last reading is left for the next readback.
    expect report.mended == if rig.screen()[1] == "T7 Soup" { 3 } else { 2 }
    _ = rig.read_back()
    expect rig.matches(once.rig) and rig.lcd.controller.shown_slot_writes == 0
  }
}

test "a mend doesn't change when the next readback is due" {
  var rig = showing(orders, Options { readback_period: 4 }), unharmed = copy rig
  rig.lcd.controller.text[2] = '3'
  _ = expect_mend(edit rig, 1)
  _ = expect_mend(edit unharmed, 0)
  extra_cycles = rig.lcd.cycles - unharmed.lcd.cycles
  for _ in 0..9 {
    _ = rig.refresh()
    _ = unharmed.refresh()
    expect rig.lcd.cycles - unharmed.lcd.cycles == extra_cycles
  }
}

test "the readback after a start-up or a recovery mends too" {
  var rig = Rig(options: Options { retries: 1 })
  recoveries = each(0, 1)
  if recoveries == 1 {
    _ = rig.refresh()
    rig.lcd.stray_pulse()
  }

  rig.set_lines(orders)
  var unharmed = copy rig
  _ = unharmed.refresh()

  // This is after the slots have been read, and before the second line is.
  report = rig.refresh(upset_after(unharmed.lcd.cycles - rig.lcd.cycles - 150))
  expect report == Report { substitutes: 0, recoveries, mended: 2 }
  expect rig.matches(unharmed)
}

test "every byte can be wrong at once" {
  var rig = Rig(options: Options { retries: 0 })
  _ = rig.show(["àâçéèêëî"])
  unharmed = copy rig
  byte = each(u8(0x10), 0xff)
  for cell in 0..80 { rig.lcd.controller.text[cell / 40 * 0x40 + cell % 40] = byte }
  rig.lcd.controller.patterns = [0xff; 64]
  _ = expect_mend(edit rig, 80 + 8)
  expect rig.matches(unharmed)
}

test "random upsets are counted and mended, and disturb only what they must" (seed: u64) {
  var rng = random.new(seed), rig = Rig(options: Options { retries: 0, readback_period: 1000 })
  _ = rig.show(["àâçéèêëî"])
  for _ in 0..4 {
    _ = rig.show(random_lines(edit rng))
    right = copy rig.lcd.controller
    var upset = copy right
    for _ in 0..rng.below(30) {
      upset.text[rng.below(2) * 0x40 + rng.below(40)] = u8(rng.below([16, 256][rng.below(2)]))
    }

    for _ in 0..rng.below(6) { upset.patterns[rng.below(64)] = u8(rng.below(256)) }
    rig.lcd.controller = upset

    cells = List.filled_by(128, at => at).filter(at => upset.text[at] != right.text[at])
    rows = List.filled_by(64, at => at).filter(at => upset.patterns[at] != right.patterns[at])
    changes = expect_mend(edit rig, cells.size + Set.of(rows.map(row => row / 8)).size)
    expect rig.lcd.controller.text == right.text and rig.lcd.controller.patterns == right.patterns

    hidden = rows.flat_map(row => [row / 8, (row + 1) / 8 % 8])
    for change in changes {
      code = right.text[change.address]
      if hidden.has(Int(code)) {
        expect change.code == ' ' or change.code == code
      } else {
        expect cells.has(change.address) and change.code == code
      }
    }
  }
}

test "any one half-byte can be lost from a mend, which then counts nothing" {
  var ready = showing(orders, half: each(DecidingHalf.all))
  ready.lcd.controller.text[2] = '3'
  ready.display.request_readback()
  unharmed = ready.rehearse()
  for lost in 0..unharmed.cycles {
    var rig = copy ready
    rig.lcd.lose_half_byte(lost)
    expect rig.refresh() is Report { mended: 0, recoveries: 1, .. }
    expect rig.screen() == orders
    expect rig.matches(unharmed.rig) and rig.lcd.controller.shown_slot_writes == 0
  }
}
