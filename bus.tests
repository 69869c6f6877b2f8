import ./simulator { DecidingHalf, Simulator }

fn started(edit lcd: Simulator) -> Bus {
  with Pins = edit lcd {
    Pins.pause(40_000)
    reset()
  }
}

fn checkable_addresses() -> List<Address> {
  all = List.filled_by(80, cell => Address.text(cell))
    + List.filled_by(64, row => Address.pattern(row))

  all.filter(at => at.can_check())
}

fn is_ready(lcd: Simulator) -> Bool {
  chip = lcd.controller
  lcd.is_in_step()
    and chip.has_two_lines
    and chip.is_on
    and chip.counts_up
    and not (chip.shows_cursor or chip.scrolls_on_write)
    and chip.scroll == 0
    and chip.text.all(code => code == ' ')
}

test "a run costs one move, its bytes and one check, and keeps to the datasheet's timing" {
  var lcd = Simulator()
  var bus = started(edit lcd)
  before = lcd.cycles
  with Pins = edit lcd {
    for i, byte in "soup".bytes { bus.write(:text(38 + i), byte) }
    bus.rest()
  }

  expect lcd.controller.text[0x26..0x28] == "so".bytes
  expect lcd.controller.text[0x40..0x42] == "up".bytes
  expect lcd.cycles - before == 4 + 8 + 2 and lcd.timing_errors == 0 and lcd.ignored_bytes == 0
}

test "a reset works whatever half-byte was pending, and whatever instruction came before" {
  var lcd = Simulator(each(DecidingHalf.all))
  _ = started(edit lcd)
  for instruction in 0..256 {
    with Pins = edit lcd {
      send(u8(instruction), is_data: false)
      Pins.pause(clear_micros)
      if instruction % 3 > 0 {
        _ = pulse(Levels { is_data: instruction % 3 == 1, nibble: u8(instruction % 16) })
      }

      _ = reset()
    }

    expect is_ready(lcd)
  }
}

test "a reset that loses a half-byte either works or says that it didn't" {
  var lcd = Simulator(each(DecidingHalf.all))
  if each(false, true) { _ = started(edit lcd) }
  if each(false, true) { lcd.stray_pulse() }
  lcd.lose_half_byte(each(0..26))
  _ = started(edit lcd) catch _ { return }
  expect is_ready(lcd)
}

test "every move notices the loss of any of its halves, or of any two" {
  set_time_limit(120s)
  var fresh = Simulator(each(DecidingHalf.all))
  fresh_bus = started(edit fresh)
  for from in checkable_addresses() {
    var ready = copy fresh, ready_bus = copy fresh_bus
    with Pins = edit ready { ready_bus.move_to(from) }
    for to in checkable_addresses() {
      for second in 0..move_cycles(from, to) {
        for first in 0..=second {
          var lcd = copy ready, bus = copy ready_bus
          lcd.lose_half_byte(first)
          lcd.lose_half_byte(second)
          with Pins = edit lcd { expect bus.move_to(to) fails _ }
        }
      }
    }
  }
}

test "a run that ends anywhere notices the loss of any of its halves" {
  var ready = Simulator(each(DecidingHalf.all))
  var ready_bus = started(edit ready)
  for start in checkable_addresses() {
    with Pins = edit ready { ready_bus.move_to(start) }
    for lost in 0..6 {
      var lcd = copy ready, bus = copy ready_bus
      lcd.lose_half_byte(lost)
      with Pins = edit lcd {
        bus.write(start, 0x1f)
        bus.write(bus.cursor, 0x1f)
        if bus.cursor.can_check() { expect bus.end_run() fails _ }
      }
    }
  }
}

test "wherever the cursor rests, a check notices a stray pulse or a brown-out" {
  var lcd = Simulator(each(DecidingHalf.all))
  var bus = started(edit lcd)
  with Pins = edit lcd {
    bus.move_to(each(checkable_addresses()))
    bus.rest()
  }

  if each(false, true) { lcd.stray_pulse() } else { lcd.brown_out() }
  with Pins = edit lcd {
    Pins.pause(50_000)
    expect bus.check() fails :out_of_step
  }
}

test "a display that isn't there doesn't answer" {
  var lcd = Simulator()
  lcd.is_plugged_in = false
  expect started(edit lcd) fails :no_answer
}
