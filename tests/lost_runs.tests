// Loses half-bytes in bursts, most of which are unbroken runs. An even number of them leaves the
// bus in step.

import random
import ../address { Cell }
import ../eightletters { Options }
import ../rig { Rig }
import ../samples { orders, random_lines, showing }
import ../simulator { DecidingHalf }

data Run { first: Int, count: Int }

fn lose(edit rig: Rig, run: Run) {
  for lost in run.first..run.first + run.count { rig.lcd.lose_half_byte(lost) }
}

test "a readback that loses two half-bytes in a row still undoes an upset setting" {
  var ready = showing(orders, half: each(DecidingHalf.all))
  unharmed = copy ready

  // These switch the display off, show a blinking cursor, and scroll on each write.
  _ = ready.lcd.controller.execute(each(u8(0x08), 0x0f, 0x07))
  ready.display.request_readback()
  for first in 0..ready.rehearse().cycles - 1 {
    var rig = copy ready
    lose(edit rig, Run { first, count: 2 })
    _ = rig.refresh()
    expect rig.matches(unharmed)
  }
}

test "a start-up that loses a `display on`, and any later two half-bytes, switches the display on" {
  var ready = Rig()
  ready.display.set_line(0, "T12 Soup")
  preview = ready.preview()
  display_on = preview.first(transfer => transfer.kind == :instruction and transfer.byte == 0x0c)
  for second in display_on.delay + 2..preview.cycles() {
    var rig = copy ready
    for first in [display_on.delay, second] { lose(edit rig, Run { first, count: 2 }) }
    _ = rig.refresh()
    expect rig.lcd.controller.is_on and rig.screen()[0] == "T12 Soup"
  }
}

// Loses each run of up to `longest` in turn, and expects the refresh to fail or be right. Returns
// the runs that it succeeded with.
fn expect_no_run_hides(ready: Rig, unharmed: Rig, longest: Int = Int.max_value()) -> List<Run> {
  var survived = List<Run>()
  for first in 0..ready.rehearse().cycles {
    for count in 1..=longest {
      var rig = copy ready
      lose(edit rig, Run { first, count })
      if rig.succeeds_at_refresh() {
        expect rig.looks_like(unharmed)
        survived.push(Run { first, count })
      }

      // A longer run would only go on past the end of this refresh.
      if rig.lcd.cycles - ready.lcd.cycles <= first + count { break }
    }
  }

  survived
}

// With no retries, a run that's noticed ends the refresh, so that every run can be tried.
fn without_retries() -> Rig { Rig(20, 4, each(DecidingHalf.all), Options { retries: 0 }) }

test "no run of losses lets any wrong setting outlast a readback" {
  var ready = without_retries()
  _ = ready.show(["T12 Café"])
  unharmed = copy ready

  // One line, off with a cursor, counting down and scrolling on each write, and scrolled.
  for instruction in [u8(0x20), 0x0b, 0x05, 0x18] { _ = ready.lcd.controller.execute(instruction) }
  ready.display.request_readback()
  _ = expect_no_run_hides(ready, unharmed)
}

test "no run that a start-up survives lets a short one leave a setting wrong" {
  set_time_limit(120s)
  var ready = without_retries()
  ready.display.set_line(0, "T12")
  unharmed = ready.rehearse().rig
  for run in expect_no_run_hides(ready, unharmed) {
    var harmed = copy ready
    lose(edit harmed, run)
    _ = expect_no_run_hides(harmed, unharmed, longest: 3)
  }
}

// Most of these runs are short, and come while the settings are sent.
fn random_run(edit rng: random.Rng) -> Run {
  Run {
    first: rng.below([40, 130, 600][rng.below(3)]),
    count: 1 + rng.below([2, 6, 200][rng.below(3)]),
  }
}

test "retries keep every setting right through a run, or two at start-up" (
  seed: u64,
  half: DecidingHalf,
) {
  var rng = random.new(seed), new = Rig(deciding_half: half)
  new.set_lines(orders)
  unharmed = new.rehearse().rig
  for _ in 0..10 {
    var starting = copy new
    for _ in 0..2 { lose(edit starting, random_run(edit rng)) }
    if starting.succeeds_at_refresh() { expect starting.looks_like(unharmed) }

    var upset = copy unharmed
    _ = upset.lcd.controller.execute(u8(rng.below(0x40)))
    upset.display.request_readback()
    lose(edit upset, random_run(edit rng))
    if upset.succeeds_at_refresh() { expect upset.looks_like(unharmed) }
  }
}

// A read that's lost gives 0xFF, which is the code of █.
test "a readback of a test pattern can't lose all of its reads and pass" {
  var ready = Rig(options: Options { retries: 30 })
  _ = ready.show(List.filled(4, "█".repeat(20)))
  unharmed = copy ready
  ready.lcd.controller.text[2] = 'X'
  ready.display.request_readback()
  for first in 0..ready.rehearse().cycles {
    var rig = copy ready
    lose(edit rig, Run { first, count: 160 })
    _ = rig.refresh()
    expect rig.matches(unharmed)
  }
}

// Each of these has ones in neither half, in one, or in both, as a lost read does.
test "no run of losses lets a wrong cell outlast a readback" {
  set_time_limit(120s)
  var ready = without_retries()
  _ = ready.show(List.filled(4, each(" ", "O", "ü", "█").repeat(20)))
  unharmed = copy ready
  ready.lcd.controller.text[each(0x02, 0x67)] = 'X'
  ready.display.request_readback()
  _ = expect_no_run_hides(ready, unharmed)
}

// The burst begins with the write to this cell.
fn expect_burst_is_overcome(before: [Text], after: [Text], cell: Cell, count: Int) {
  // A long burst goes on to spoil one retry for each ten cycles.
  var rig = Rig(40, 2, options: Options { retries: 20 })
  _ = rig.show(before)
  rig.set_lines(after)
  unharmed = rig.rehearse()
  lose(edit rig, Run { first: rig.preview().delay_of(:write, :text(cell)), count })
  rig.expect_recovery(unharmed)
}

// The cursor stays at 0x24, which reads as the 0x42 that it should have reached.
test "a burst of losses can't hide behind the swapped halves of the status" {
  expect_burst_is_overcome([], ["{" ".repeat(36)}Tabl", "e7"], cell: 36, count: 11)
}

// The cursor is left on cell 30, so the pass over all 80 cells begins and ends there.
test "a burst of losses can't hide in a run that ends where it began" {
  (before, after) = ("àâçéèêëî".repeat(5), "ïôûœÉ€ab".repeat(5))
  expect_burst_is_overcome([before, before], [after, after], cell: 30, count: 160)
}

test "a long shift on a noisy bus shows what a quiet one would" (seed: u64, half: DecidingHalf) {
  var rng = random.new(seed), noisy = Rig(deciding_half: half), quiet = Rig()
  for _ in 0..20 {
    // Losses come in bursts, and may fall in this refresh or a later one.
    start = rng.below(400)
    for _ in 0..rng.below(5) { noisy.lcd.lose_half_byte(start + rng.below(12)) }

    lines = random_lines(edit rng)
    expect noisy.show(lines).substitutes == quiet.show(lines).substitutes
    expect noisy.matches(quiet)
  }

  expect noisy.lcd.controller.shown_slot_writes == 0
}
