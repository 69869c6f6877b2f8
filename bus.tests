import ./pins { Levels }
import ./simulator { DecidingHalf, Simulator }

fn started(edit lcd: Simulator) -> Bus {
  with Pins = edit lcd {
    Pins.pause(40_000)
    reset()
  }
}

fn checkable_addresses() -> List<Address> {
  all = List.filled_by(80, cell => Address.text(cell))
    + List.filled_by(64, row => Address.pattern(row))

  all.filter(at => at.can_check())
}

fn is_ready(lcd: Simulator) -> Bool {
  chip = lcd.controller
  lcd.is_in_step()
    and chip.has_two_lines
    and chip.is_on
    and chip.counts_up
    and not (chip.shows_cursor or chip.scrolls_on_write)
    and chip.scroll == 0
    and chip.text.all(code => code == ' ')
}

test "a run costs one move, its bytes and one check, and keeps to the datasheet's timing" {
  var lcd = Simulator()
  var bus = started(edit lcd)
  before = lcd.cycles
  with Pins = edit lcd {
    for i, byte in "soup".bytes { bus.write(:text(38 + i), byte) }
    bus.test_pins()
  }

  expect lcd.controller.text[0x26..0x28] == "so".bytes
  expect lcd.controller.text[0x40..0x42] == "up".bytes
  expect lcd.timing_errors == 0 and lcd.ignored_bytes == 0

  // The second line begins at a checkpoint. Testing the pins is a move, a read and a check.
  expect lcd.cycles - before == 4 + (4 + 2) + (4 + 2) + (4 + 2 + 2)
}

test "a reset works whatever half-byte was pending, and whatever instruction came before" {
  var lcd = Simulator(each(DecidingHalf.all))
  var bus = started(edit lcd)
  for instruction in 0..256 {
    with Pins = edit lcd {
      bus.wire.execute(u8(instruction))
      Pins.pause(clear_micros)
      if instruction % 3 > 0 {
        half = Levels { is_data: instruction % 3 == 1, nibble: u8(instruction % 16) }
        for is_enabled in [false, true, false] { Pins.set(Levels { ..half, is_enabled }) }
      }

      bus = reset()
    }

    expect is_ready(lcd)
  }
}

test "a reset that loses a half-byte either works or says that it didn't" {
  var unharmed = Simulator(), lcd = Simulator(each(DecidingHalf.all))
  _ = started(edit unharmed)
  if each(false, true) { _ = started(edit lcd) }
  if each(false, true) { lcd.stray_pulse() }
  lcd.lose_half_byte(each(0..unharmed.cycles))
  _ = started(edit lcd) catch _ { return }
  expect is_ready(lcd)
}

test "every move notices the loss of any of its halves, or of any two" {
  set_time_limit(120s)
  var fresh = Simulator(each(DecidingHalf.all))
  fresh_bus = started(edit fresh)
  for from in checkable_addresses() {
    var ready = copy fresh, ready_bus = copy fresh_bus
    with Pins = edit ready { ready_bus.move_to(from) }
    for to in checkable_addresses() {
      for second in 0..move_cycles(from, to) {
        for first in 0..=second {
          var lcd = copy ready, bus = copy ready_bus
          lcd.lose_half_byte(first)
          lcd.lose_half_byte(second)
          with Pins = edit lcd { expect bus.move_to(to) fails _ }
        }
      }
    }
  }
}

// Passes everything on, but each pause is longer than the controller's usual work.
type SlowPins {}

SlowPins is Pins {
  fn pause(self, micros: u16) { Pins.pause(max(micros, 100)) }

  forward set, sample
}

// Whether the controller's cursor is where the bus thinks it is.
fn agrees(lcd: Simulator, bus: Bus) -> Bool {
  chip = lcd.controller
  not chip.is_eight_bit
    and chip.counter == bus.cursor.status()
    and chip.is_in_patterns == (bus.cursor is :pattern(_))
}

test "a move with a stray pulse either fails, or leaves the cursor in the right place" {
  set_time_limit(120s)
  var fresh = Simulator(each(DecidingHalf.all))
  fresh_bus = started(edit fresh)
  for from in checkable_addresses() {
    var ready = copy fresh, ready_bus = copy fresh_bus
    with Pins = edit ready { ready_bus.move_to(from) }
    for to in checkable_addresses() {
      for stray in 0..move_cycles(from, to) {
        var lcd = copy ready, bus = copy ready_bus
        lcd.repeat_half_byte(stray)
        with Pins = edit lcd { bus.move_to(to) } catch _ { continue }
        expect agrees(lcd, bus)
      }
    }
  }
}

// A check can't notice a stray pulse that follows its last half. The next move's first half is then
// paired with whichever half the controller has kept, which makes some other instruction.
test "a move that begins out of step fails, whatever was written last" {
  set_time_limit(120s)
  var fresh = Simulator(each(DecidingHalf.all))
  fresh_bus = started(edit fresh)
  kept_half = each(0..16)
  for from in checkable_addresses() {
    var ready = copy fresh, ready_bus = copy fresh_bus
    with Pins = edit ready { ready_bus.move_to(from) }
    chip = ready.controller
    with Pins = edit ready { ready_bus.wire.write(u8(kept_half * 16)) }
    ready.controller = chip
    ready.repeat_half_byte(1)
    with Pins = edit ready { ready_bus.check() }

    for to in checkable_addresses() {
      var lcd = copy ready, bus = copy ready_bus
      with Pins = edit lcd { expect bus.move_to(to) fails _ }

      var slow_lcd = copy ready, slow_bus = copy ready_bus
      with Pins = edit slow_lcd, Pins = SlowPins {} { slow_bus.move_to(to) } catch _ { continue }

      // Given time, a 3 and then a 2 put the controller back in step, with its cursor unmoved.
      expect kept_half == 3 and to == from and to.status() % 16 == 2
      expect slow_lcd.is_in_step() and agrees(slow_lcd, slow_bus)
    }
  }
}

// Passes everything on, except that RS is stuck high.
type AlwaysData {}

AlwaysData is Pins {
  fn set(self, levels: Levels) { Pins.set(Levels { ..levels, is_data: true }) }

  forward sample, pause
}

// In the text, it's the status where the cursor parks that gives this pin away.
test "a move out of the slots fails if RS is stuck high, whatever dots they hold" {
  var ready = Simulator()
  var ready_bus = started(edit ready)
  ready.controller.patterns = [u8(each(0..32)); 64]
  with Pins = edit ready { ready_bus.move_to(:pattern(8)) }
  for to in checkable_addresses().filter(at => at is :text(_)) {
    var lcd = copy ready, bus = copy ready_bus
    with Pins = edit lcd, Pins = AlwaysData {} { expect bus.move_to(to) fails _ }
  }
}

fn write_two_and_check(edit bus: Bus) {
  for _ in 0..2 { bus.write(bus.cursor, 0x1f) }
  bus.end_run()
}

test "a run that ends anywhere notices the loss of any of its halves" {
  var ready = Simulator(each(DecidingHalf.all))
  var ready_bus = started(edit ready)
  for start in checkable_addresses() {
    if not start.next().next().can_check() { continue }
    with Pins = edit ready { ready_bus.move_to(start) }
    for lost in 0..if start.next().is_checkpoint() { 8 } else { 6 } {
      var lcd = copy ready, bus = copy ready_bus
      lcd.lose_half_byte(lost)
      with Pins = edit lcd { expect write_two_and_check(edit bus) fails _ }
    }
  }
}

test "a run of any length notices a burst of losses of any length" {
  set_time_limit(120s)
  var ready = Simulator(each(DecidingHalf.all))
  var ready_bus = started(edit ready)
  start = each(checkable_addresses())
  with Pins = edit ready { ready_bus.move_to(start) }
  for burst in 1..=2 * address.cell_count {
    var lcd = copy ready, bus = copy ready_bus
    for lost in 0..burst { lcd.lose_half_byte(lost) }
    for _ in 0..address.cell_count {
      with Pins = edit lcd { bus.write(bus.cursor, 0x1f) } catch _ { break }
      if not bus.cursor.can_check() { continue }

      var ended_lcd = copy lcd, ended_bus = copy bus
      with Pins = edit ended_lcd { expect ended_bus.end_run() fails _ }
    }
  }
}

fn load_and_skip(edit bus: Bus) {
  while bus.cursor.can_check() { bus.write(bus.cursor, 0x1f) }
  bus.skip()
  bus.end_run()
}

test "a load that skips a row either fails, or leaves the cursor in the right place" {
  var ready = Simulator(each(DecidingHalf.all))
  var ready_bus = started(edit ready)
  ready.controller.patterns = [u8(each(0..16)); 64]
  for start in checkable_addresses() {
    if not (start is :pattern(row) and row % 16 >= 8) { continue }
    with Pins = edit ready { ready_bus.move_to(start) }
    for burst in 1..=16 {
      var lcd = copy ready, bus = copy ready_bus
      for lost in 0..burst { lcd.lose_half_byte(lost) }
      with Pins = edit lcd, Pins = SlowPins {} { load_and_skip(edit bus) } catch _ { continue }
      expect agrees(lcd, bus)
    }
  }
}

// Reads back the text, which should be blank, or a slot, whose rows should all be 0x10.
fn wrong_bytes(edit bus: Bus, start: Address) -> List<Bool> {
  expected = if start is :text(_) { List.filled(80, u8(' ')) } else { List.filled(8, u8(0x10)) }
  var is_wrong = List.filled(expected.size, false)
  bus.read_back(start, expected, edit is_wrong)
  is_wrong
}

test "a readback tells which bytes are wrong" {
  var lcd = Simulator()
  var bus = started(edit lcd)
  cell = each(0..80)
  lcd.controller.text[cell / 40 * 0x40 + cell % 40] = each(u8(0), 'X', 0xff)
  is_wrong = with Pins = edit lcd { wrong_bytes(edit bus, :text(0)) }
  expect is_wrong == List.filled_by(80, other => other == cell)
}

// Every byte's low half is 0, which can pass for half of the status where a readback ends.
test "a readback never blames the memory for a burst of losses" {
  set_time_limit(120s)
  var ready = Simulator(each(DecidingHalf.all))
  ready_bus = started(edit ready)
  ready.controller.patterns = [0x10; 64]
  start = each([Address.text(0)] + List.filled_by(8, slot => Address.pattern(slot * 8)))
  cycles = if start is :text(_) { 4 + 160 + 5 * 2 + 2 } else { 4 + 16 + 2 }
  is_slow = each(false, true)
  for first in 0..cycles {
    for burst in [1, 2, 3, cycles - 6] {
      var lcd = copy ready, bus = copy ready_bus
      for lost in first..first + burst { lcd.lose_half_byte(lost) }
      with Pins = edit lcd {
        if is_slow {
          with Pins = SlowPins {} { expect wrong_bytes(edit bus, start) fails _ }
        } else {
          expect wrong_bytes(edit bus, start) fails _
        }
      }
    }
  }
}

test "wherever the cursor is parked from, a check notices a stray pulse or a brown-out" {
  var lcd = Simulator(each(DecidingHalf.all))
  var bus = started(edit lcd)
  with Pins = edit lcd {
    bus.move_to(each(checkable_addresses()))
    bus.test_pins()
  }

  if each(false, true) { lcd.stray_pulse() } else { lcd.brown_out() }
  with Pins = edit lcd {
    Pins.pause(50_000)
    expect bus.check() fails :out_of_step
  }
}

test "a display that isn't there doesn't answer" {
  var lcd = Simulator()
  lcd.is_plugged_in = false
  expect started(edit lcd) fails :no_answer
}
