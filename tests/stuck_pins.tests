// Holds one of the seven pins high or low, for reads and writes alike.

import random
import ../eightletters { Bitmap, Options }
import ../rig { Rig, Unharmed }
import ../samples { define_a_to_h, random_lines, showing }
import ../simulator { DecidingHalf }
import ../tap { Faults, Pin, StuckPin }

test "a stuck pin fails a change of table, which is shown once the pin is free" {
  (first, second, after, pin) = each(
    ("T12 Soup", "T13 Soup", "T14 Soup", Pin.d6),
    ("T1 Soup", "T1 Soup", "T21 Soup", Pin.d5),
    ("T1 Soup", "T1 Soup", "T11 Soup", Pin.d4),
  )

  var rig = Rig()
  for line in [first, second] { _ = rig.show([line]) }
  rig.display.set_line(0, after)
  expect rig.refresh(Faults { stuck_pin: StuckPin { pin, is_high: false } }) fails _
  _ = rig.refresh()
  expect rig.screen()[0] == after
}

test "a control pin that's stuck low is reported as no answer, or as a bus out of step" {
  (pin, message) = each(
    (Pin.enable, "the display doesn't answer"),
    (Pin.read_write, "the display doesn't answer"),
    (Pin.register_select, "the display's bus is out of step"),
  )

  var rig = showing(["T12 Soup"])
  rig.display.set_line(0, "T13 Soup")
  stuck_pin = StuckPin { pin, is_high: false }
  expect rig.refresh(Faults { stuck_pin }) fails fault and "{fault}" == message
  expect rig.refresh().recoveries == 0
  expect rig.screen()[0] == "T13 Soup"
}

test "with any pin stuck, a letter after the last one is shown or the refresh fails" {
  var blank = Rig()
  _ = blank.refresh()
  stuck_pin = StuckPin { pin: each(Pin.all), is_high: each(false, true) }
  for row in 0..4 {
    for column in 0..19 {
      var rig = copy blank
      rig.display.set_line(row, " ".repeat(column) + "1")
      _ = rig.refresh()
      text = " ".repeat(column) + "1H"
      rig.display.set_line(row, text)
      expect not rig.succeeds_at_refresh(Faults { stuck_pin }) or rig.screen()[row] == text
    }
  }
}

// A pin that sticks in the last bus cycles may leave the bus out of step, with the screen right.
fn expect_right_or_failure(ready: Rig, stuck_pin: StuckPin, unharmed: Unharmed) {
  var rig = copy ready
  expect not rig.succeeds_at_refresh(Faults { stuck_pin }) or rig.looks_like(unharmed.rig)
}

// Tries each pin at each level, from the start of the refresh.
fn expect_no_pin_hides(ready: Rig) {
  unharmed = ready.rehearse()
  for pin in Pin.all {
    for is_high in [false, true] {
      expect_right_or_failure(ready, StuckPin { pin, is_high }, unharmed)
    }
  }
}

// Tries each pin at each level, from each bus cycle of the refresh.
fn expect_no_pin_hides_at_any_point(ready: Rig) {
  unharmed = ready.rehearse()
  (pin, is_high) = (each(Pin.all), each(false, true))
  for delay in 0..unharmed.cycles {
    expect_right_or_failure(ready, StuckPin { pin, is_high, delay }, unharmed)
  }
}

// Returns a blank display that gives up at its first fault.
fn blank_display() -> Rig {
  var rig = Rig(40, 2, options: Options { retries: 0 })
  _ = rig.refresh()
  rig
}

// Sets the 80 cells of a 40×2 display.
fn set_cells(edit rig: Rig, cells: [Char]) {
  for row in 0..2 {
    rig.display.set_line(row, cells[row * 40..row * 40 + 40].map(cell => "{cell}").join(""))
  }
}

test "no stuck pin lets a refresh succeed with any letter wrong in any cell" {
  set_time_limit(120s)
  blank = blank_display()
  letter = each(List.filled_by(94, at => Char(u8(at + '!'))) + "äöüπ█é".char_list())
  for cell in 0..80 {
    var ready = copy blank
    set_cells(edit ready, List.filled_by(80, at => if at == cell { letter } else { ' ' }))
    expect_no_pin_hides(ready)
  }
}

test "no stuck pin lets a refresh succeed with a run of any length wrong" {
  set_time_limit(120s)
  blank = blank_display()
  start = each(0..80)
  for length in 1..=80 {
    var ready = copy blank
    cells =
      List.filled_by(80, at => Char(if (at - start).floor_mod(80) < length { 'H' } else { ' ' }))
    set_cells(edit ready, cells)
    expect_no_pin_hides(ready)
  }
}

test "a pin can stick at any point of a start-up, a slot swap or a mend" {
  set_time_limit(120s)
  var ready = Rig(8, 2, each(DecidingHalf.all), Options { retries: 1 })
  kind = each("start-up", "swap", "mend")
  if kind != "start-up" {
    _ = ready.show([if kind == "swap" { "àâçéèêëî" } else { "Thé" }])
  }

  if kind == "mend" {
    _ = ready.lcd.controller.execute(0x08)
    ready.lcd.controller.text[2] ^= 4
    ready.lcd.controller.patterns[5] ^= 1
    ready.display.request_readback()
  } else {
    ready.display.set_line(0, "Côte")
  }

  expect_no_pin_hides_at_any_point(ready)
}

test "a pin that stays stuck never lets a wrong screen pass" (seed: u64, pin: Pin, is_high: Bool) {
  var rng = random.new(seed), rig = Rig(), quiet = Rig(), lines = random_lines(edit rng)
  _ = rig.show(lines)
  _ = quiet.show(lines)
  for turn in 0..20 {
    if rng.below(2) == 0 { lines[rng.below(4)] = "T{rng.below(40)} Soup" }
    rig.set_lines(lines)
    _ = quiet.show(lines)
    delay = if turn == 0 { rng.below(2) * rng.below(30) } else { 0 }
    if rig.succeeds_at_refresh(Faults { stuck_pin: StuckPin { pin, is_high, delay } }) {
      expect rig.looks_like(quiet)
    }
  }

  _ = rig.refresh()
  expect rig.matches(quiet)
}

// If RS sticks high after X's load, the checks read old dots: a row of A, and then three of B.
test "rows of dots can't pass for the status" {
  var ready = blank_display()
  define_a_to_h(edit ready, dots_of_a: 1)
  ready.display.define("B", Bitmap { rows: [0, 0, 0x02, 0x1d, 0x1e, 0, 0, 0] }, '?')
  ready.display.define("X", Bitmap { rows: [9; 8] }, '?')
  _ = ready.show(["", "ABCDEFGH"])
  _ = ready.show([])
  ready.display.set_line(0, " X")
  expect_no_pin_hides_at_any_point(ready)
}
