// Upsets cells and slots, and watches a readback put them right where they are.

import random
import ../eightletters { Options, Report }
import ../prices { readback_cycles }
import ../rig { Rig }
import ../samples { lunch, orders, random_lines, showing, with_beef }
import ../simulator { DecidingHalf }
import ../tap { Change, Faults, Harm, Mishap }

// Reads back, expects a mend with no reset, and returns every change to a cell.
fn expect_mend(edit rig: Rig, mended: Int) -> List<Change> {
  rig.display.request_readback()
  trace = rig.watch_refresh()
  expect trace.report is some(report) and report.mended == mended and report.recoveries == 0
  expect rig.lcd.controller.shown_slot_writes == 0
  expect rig.lcd.timing_errors == 0 and rig.lcd.ignored_bytes == 0
  trace.changes
}

// Upsets a cell of the second line and a row of the first slot, partway through a refresh.
fn upset_after(delay: Int) -> Faults {
  Faults { mishap: Mishap { harm: :upset([:cell(0x41, '#'), :row(1, 0x1f)]), delay } }
}

test "a wrong letter is mended, and no other cell changes at any moment" {
  var rig = showing(orders)
  rig.lcd.controller.text[2] = '3'
  expect expect_mend(edit rig, 1) == [Change { address: 2, code: '2' }]
  expect rig.screen() == orders
  expect expect_mend(edit rig, 0).is_empty()
}

test "several cells are mended, with no retries" {
  var rig = showing(orders, Options { retries: 0 })
  for address in [0x00, 0x43, 0x67] { rig.lcd.controller.text[address] = 'X' }
  expect expect_mend(edit rig, 3).size == 3
  expect rig.screen() == orders
}

test "a wrong cell that new text replaces isn't counted" {
  var rig = showing(["T12 Soup"])
  for address in [2, 4] { rig.lcd.controller.text[address] = 'X' }
  rig.display.set_line(0, "T13 Soup")
  expect rig.read_back() is Report { mended: 1, recoveries: 0, .. }
  expect rig.screen()[0] == "T13 Soup"
}

test "a readback mends any flipped bit of any cell or slot" {
  ready = showing(lunch, Options { readback_period: 1 })
  mask = u8(1) << each(0..8)
  for at in 0..80 + 64 {
    var rig = copy ready
    edit chip = rig.lcd.controller
    if at < 80 {
      chip.text[at / 40 * 0x40 + at % 40] ^= mask
    } else {
      chip.patterns[at - 80] ^= mask
    }

    expect rig.refresh() is Report { mended: 1, recoveries: 0, .. }
    expect rig.matches(ready) and rig.lcd.controller.shown_slot_writes == 0
  }
}

test "a slot that's off the screen is mended, and needs no load when its symbol comes back" {
  var rig = Rig(16, 2)
  _ = rig.show(["Café"])
  _ = rig.show(["Tea"])
  var unharmed = copy rig
  for row in [2, 3] { rig.lcd.controller.patterns[row] ^= 4 }
  expect expect_mend(edit rig, 1).is_empty()
  expect rig.lcd.controller.patterns == unharmed.lcd.controller.patterns

  // There's only the opening check, a move, four cells, a check and a test of the pins.
  before = rig.lcd.cycles
  _ = rig.show(["Café"])
  expect rig.screen()[0] == "Café" and rig.lcd.cycles - before == 2 + 4 + 4 * 2 + 2 + 8
}

test "a symbol that's kept off the screen is read back too" {
  var rig = showing(lunch)
  _ = rig.show([])
  rig.lcd.controller.patterns[0] ^= 1
  expect rig.read_back() is Report { mended: 1, recoveries: 0, .. }
  _ = rig.show(lunch)
  expect rig.screen() == lunch
}

test "a shown slot's cells are blank while it's mended, as are the next slot's for a last row" {
  var rig = Rig(16, 2)
  _ = rig.show(["àâçéèêëî"])
  (slot, row) = (each(0..8), each(0..8))
  rig.lcd.controller.patterns[slot * 8 + row] ^= 1
  changes = expect_mend(edit rig, 1)
  expect rig.screen()[0] == "àâçéèêëî"

  // Each slot is shown in the cell with its number.
  hidden = if row == 7 { [slot, (slot + 1) % 8].sorted() } else { [slot].sorted() }
  expect changes.sorted_by(change => change.address) == hidden.flat_map(address => {
    [Change { address, code: ' ' }, Change { address, code: u8(address) }]
  })
}

test "a cell that has come to show a wrong slot is mended before the slot is" {
  var rig = showing(orders)
  rig.lcd.controller.text[0x50] = each(u8(0), 1, 8, 9)
  rig.lcd.controller.patterns[7] ^= 1
  _ = expect_mend(edit rig, 2)
  expect rig.screen() == orders
}

test "a cell that's off the panel is mended" {
  var rig = Rig(16, 2)
  _ = rig.show(["Tea"])
  rig.lcd.controller.text[20] = 'X'
  expect expect_mend(edit rig, 1) == [Change { address: 20, code: ' ' }]
}

test "an upset that sends a run of text to the slots is mended" {
  var rig = showing(lunch)
  _ = rig.show(["", "", "Table 12:"])

  // The status doesn't say which memory the cursor is in, and the next run needs no move.
  rig.lcd.controller.is_in_patterns = true
  lines: List<Text> = ["", "", "Table 12: Thé glacés", ""]
  rig.display.request_readback()
  expect rig.show(lines).recoveries == 1
  expect rig.screen() == lines
}

// The first line's addresses are all in the slots too, so there the status doesn't give this away.
test "a run of text that goes to a slot unnoticed is mended in both places" {
  var rig = showing(lunch)
  _ = rig.show(["", "", "T12 : Thé"])
  rig.lcd.controller.is_in_patterns = true
  rig.display.request_readback()

  // The four letters go to the end of one slot and the start of the next.
  expect rig.show(["", "", "T12 : Thé vert"]) is Report { mended: 6, recoveries: 0, .. }
  expect rig.screen()[2] == "T12 : Thé vert"
}

test "a mend doesn't move a name" {
  var rig = with_beef()
  rig.tick(6)
  expect rig.row() == "|T12 f à la bour 4:59|"
  rig.lcd.controller.text[8] = 'X'
  expect expect_mend(edit rig, 1) == [Change { address: 8, code: 'l' }]
  expect rig.screen()[0] == "T12 f à la bour 4:59"
  rig.tick()
  expect rig.row() == "|T12  à la bourg 4:59|"
}

test "a readback mends an upset in a window, and doesn't move the name" {
  var rig = with_beef()
  rig.tick(4)
  _ = rig.refresh()
  if each(false, true) {
    rig.lcd.controller.text[6] = '#'
  } else {
    rig.lcd.controller.patterns[0] ^= 1
  }

  rig.display.request_readback()
  expect rig.refresh() is Report { mended: 1, recoveries: 0, .. }
  expect rig.screen()[0] == "T12 œuf à la bo 4:59"
}

test "a stuck cell fails the refresh after every retry, and the next works once it's free" {
  options = each(Options {}, Options { retries: 0 })
  var rig = showing(orders, options)
  rig.display.request_readback()
  trace = rig.watch_refresh(Faults { stuck_bytes: [:cell(2, 'X')] })
  expect trace.fault == :wrong_memory

  // Each reset clears the first cell.
  expect trace.changes.count(change => change == Change { address: 0, code: ' ' })
    == options.retries

  expect rig.refresh() is Report { mended: 0, recoveries: 0, .. }
  expect rig.screen() == orders
}

test "a stuck row of dots fails the refresh" {
  var rig = showing(orders)
  rig.display.request_readback()
  expect rig.refresh(Faults { stuck_bytes: [:row(each(0..24), 0xff)] }) fails :wrong_memory
  expect rig.lcd.controller.shown_slot_writes == 0
}

test "a second upset at any point of a mend causes no reset, and a slot still counts once" {
  var ready = showing(orders, Options { retries: 0 })
  ready.lcd.controller.text[2] = '3'
  ready.lcd.controller.patterns[5] ^= 1
  ready.display.request_readback()
  once = ready.rehearse()
  expect once.report.mended == 2
  for delay in 0..once.cycles {
    var rig = copy ready
    report = rig.refresh(upset_after(delay))

    // A byte that goes wrong after its last reading is left for the next readback.
    expect report.mended == if rig.screen()[1] == "T7 Soup" { 3 } else { 2 }
    _ = rig.read_back()
    expect rig.matches(once.rig) and rig.lcd.controller.shown_slot_writes == 0
  }
}

test "a mend of one letter adds a short run and a second reading, and takes under 24 ms" {
  var rig = showing(lunch)
  rig.lcd.controller.text[2] = '#'
  before = copy rig.lcd
  expect rig.read_back().mended == 1

  // The wrong byte adds a move to the beacon. The second reading has a detour, but no opening check
  // or settings.
  expect rig.lcd.cycles - before.cycles
    == readback_cycles + 4 + (4 + 2 + 2) + (4 + readback_cycles - 2 - 32)
  expect rig.lcd.micros - before.micros < 24_000
}

test "a mend doesn't change when the next readback is due" {
  var rig = showing(orders, Options { readback_period: 4 }), unharmed = copy rig
  rig.lcd.controller.text[2] = '3'
  _ = expect_mend(edit rig, 1)
  _ = expect_mend(edit unharmed, 0)
  extra_cycles = rig.lcd.cycles - unharmed.lcd.cycles
  for _ in 0..9 {
    _ = rig.refresh()
    _ = unharmed.refresh()
    expect rig.lcd.cycles - unharmed.lcd.cycles == extra_cycles
  }
}

test "the readback after a start-up or a recovery mends too" {
  var rig = Rig(options: Options { retries: 1 })
  recoveries = each(0, 1)
  if recoveries == 1 {
    _ = rig.refresh()
    rig.lcd.stray_pulse()
  }

  rig.set_lines(orders)
  var unharmed = copy rig
  preview = unharmed.watch_refresh()

  // The upset comes after its row of dots has been read, and before its cell is.
  upset = preview.delay_of(:read, :text(14))
  expect preview.delay_of(:read, :pattern(1)) < upset < preview.delay_of(:read, :text(41))
  report = rig.refresh(upset_after(upset))
  expect report == Report { substitutes: 0, recoveries, mended: 2 }
  expect rig.matches(unharmed)
}

test "every byte can be wrong at once" {
  var rig = Rig(options: Options { retries: 0 })
  _ = rig.show(["àâçéèêëî"])
  unharmed = copy rig
  byte = each(u8(0x10), 0xff)
  for cell in 0..80 { rig.lcd.controller.text[cell / 40 * 0x40 + cell % 40] = byte }
  rig.lcd.controller.patterns = [0xff; 64]
  _ = expect_mend(edit rig, 80 + 8)
  expect rig.matches(unharmed)
}

test "random upsets are counted and mended, and disturb only what they must" (seed: u64) {
  var rng = random.new(seed), rig = Rig(options: Options { retries: 0, readback_period: 1000 })
  _ = rig.show(["àâçéèêëî"])
  for _ in 0..4 {
    _ = rig.show(random_lines(edit rng))
    right = copy rig.lcd.controller
    var upset = copy right
    for _ in 0..rng.below(30) {
      upset.text[rng.below(2) * 0x40 + rng.below(40)] = u8(rng.below([16, 256][rng.below(2)]))
    }

    for _ in 0..rng.below(6) { upset.patterns[rng.below(64)] = u8(rng.below(256)) }
    rig.lcd.controller = upset

    cells = List.filled_by(128, at => at).filter(at => upset.text[at] != right.text[at])
    rows = List.filled_by(64, at => at).filter(at => upset.patterns[at] != right.patterns[at])
    changes = expect_mend(edit rig, cells.size + Set.of(rows.map(row => row / 8)).size)
    expect rig.lcd.controller.text == right.text and rig.lcd.controller.patterns == right.patterns

    hidden = rows.flat_map(row => [row / 8, (row + 1) / 8 % 8])
    for change in changes {
      code = right.text[change.address]
      if hidden.has(Int(code)) {
        expect change.code == ' ' or change.code == code
      } else {
        expect cells.has(change.address) and change.code == code
      }
    }
  }
}

test "any one half-byte can be lost from a mend, which then counts nothing" {
  var ready = showing(orders, half: each(DecidingHalf.all))
  ready.lcd.controller.text[2] = '3'
  ready.display.request_readback()
  unharmed = ready.rehearse()
  for lost in 0..unharmed.cycles {
    var rig = copy ready
    rig.lcd.lose_half_byte(lost)
    expect rig.refresh() is Report { mended: 0, recoveries: 1, .. }
    expect rig.screen() == orders
    expect rig.matches(unharmed.rig) and rig.lcd.controller.shown_slot_writes == 0
  }
}

// The slots' runs begin early, skip a row, and could spill into a shown slot.
test "a fault at any point of a mend is overcome, and changes no shown slot" {
  set_time_limit(120s)
  var ready = Rig(8, 2, each(DecidingHalf.all))
  _ = ready.show(["àâçéè", "soup"])
  for row in [15, 30] { ready.lcd.controller.patterns[row] ^= 1 }
  ready.lcd.controller.text[0] = '#'
  ready.lcd.controller.text[0x41] = 9
  ready.display.request_readback()
  unharmed = ready.rehearse()
  expect unharmed.report.mended == 4

  harm = each(Harm.brown_out, Harm.unplug, Harm.loss, Harm.stray)
  least_pause = each(u16(0), 100, 50_000)
  for delay in 0..unharmed.cycles - 1 {
    var rig = copy ready
    faults = Faults { mishap: Mishap { harm, delay }, least_pause }
    if harm == :unplug {
      expect rig.refresh(faults) fails :no_answer
      continue
    }

    report = rig.refresh(faults)
    expect report.mended == 0 and report.recoveries > 0
    expect rig.matches(unharmed.rig) and rig.lcd.controller.shown_slot_writes == 0
  }
}

// These cancel out, so a byte can be wrong with the bus in step. That's an upset like any other.
test "a readback mends a stray pulse and a lost half-byte that come together" {
  var ready = showing(lunch, half: each(DecidingHalf.all))
  ready.set_lines(["Côte à l'ail 7€", "Crème brûlée", "Bœuf niçois", "Thé"])
  unharmed = ready.rehearse()
  for stray in 0..unharmed.cycles {
    for lost in max(stray - 3, 0)..min(stray + 4, unharmed.cycles) {
      var rig = copy ready
      rig.lcd.repeat_half_byte(stray)
      rig.lcd.lose_half_byte(lost)
      _ = rig.refresh()
      _ = rig.read_back()
      expect rig.matches(unharmed.rig)
    }
  }
}
