// A simulated HD44780 behind the Pins port, with the faults that a real one suffers.

pub module

import ./controller
import ./pins { Levels, Nibble, Pins }

pub type Counter = controller.Counter

pub type Controller = controller.Controller

const floating: Nibble = 0xf
const power_on_micros = 40_000

// After a slip, the two halves of a byte can disagree about RS and R/W. The datasheet doesn't say
// which of them the controller goes by.
pub type DecidingHalf = first | second

pub type Simulator {
  // Read this to see what's displayed, or edit it to cause an upset.
  pub controller: Controller = Controller {},
  pub is_plugged_in: Bool = true,
  // Each pulse of the enable pin is one bus cycle.
  pub readonly cycles: Int = 0,
  pub readonly micros: Int = 0,
  // Counts pin changes that came too soon after the last, or during a pulse of the enable pin.
  pub readonly timing_errors: Int = 0,
  // Counts the bytes that were ignored because the controller was still busy.
  pub readonly ignored_bytes: Int = 0,
  deciding_half: DecidingHalf,
  cycles_to_lose: Set<Int> = Set(),
  cycles_to_repeat: Set<Int> = Set(),
  levels: Levels = Levels {},
  changed_at: Int = -1,
  busy_until: Int = power_on_micros,
  // The pins as they were for a first half whose second half hasn't come yet.
  first_half: Levels? = none,
  // The last first half that was written. A read leaves it as it is.
  high_nibble: Nibble = 0,
}

// Returns a display that has just been switched on.
pub fn Simulator.new(deciding_half: DecidingHalf = :second) -> Simulator {
  Simulator { deciding_half }
}

// Makes the controller miss one half-byte, after `delay` more bus cycles have passed.
pub fn Simulator.lose_half_byte(edit self, delay: Size) { @cycles_to_lose.add(@cycles + delay) }

// Makes the controller count one half-byte twice, after `delay` more bus cycles have passed. That's
// what a stray pulse does while the driver is using the bus.
pub fn Simulator.repeat_half_byte(edit self, delay: Size) { @cycles_to_repeat.add(@cycles + delay) }

// Gives the controller a half-byte that nobody sent, as noise on the enable pin does.
pub fn Simulator.stray_pulse(edit self) { @receive(@levels) }

// Cuts the power for an instant, which the driver isn't told about.
pub fn Simulator.brown_out(edit self) {
  @controller = Controller { shown_slot_writes: @controller.shown_slot_writes }
  @first_half = none
  @busy_until = @micros + power_on_micros
}

// Whether the controller is on four bits, and expects the first half of a byte.
pub fn Simulator.is_in_step(self) -> Bool { not @controller.is_eight_bit and @first_half is none }

// Returns what a row of a panel with this many columns holds. ⓪ to ⑦ stand for the slots.
pub fn Simulator.line(self, row: Int, columns: Int) -> Text {
  require 0 <= row < 4, 0 <= columns <= if row < 2 { 40 } else { 20 }

  start = row % 2 * 0x40 + if row >= 2 { columns } else { 0 }
  var text = ""
  for code in @controller.text[start..start + columns] { text.push_char(alphabet[code]) }
  text
}

pub Simulator is Pins {
  fn set(edit self, levels: Levels) {
    if @breaks_timing(levels) { @timing_errors += 1 }
    if @levels.is_enabled and not levels.is_enabled {
      if @notices_pulse() {
        @receive(@levels)
        if @cycles_to_repeat.has(@cycles) { @stray_pulse() }
      }

      @cycles += 1
    }

    if levels != @levels { @changed_at = @micros }
    @levels = levels
  }

  fn sample(edit self) -> Nibble {
    if @changed_at == @micros { @timing_errors += 1 }
    if not (@levels.is_enabled and @levels.is_read and @notices_pulse()) { return floating }

    first = @first_half else return @byte_to_read(@levels) >> 4
    deciding = @deciding(first, @levels)
    if deciding.is_read { @byte_to_read(deciding) & 0xf } else { floating }
  }

  fn pause(edit self, micros: u16) { @micros += micros }
}

// The datasheet's setup times, hold times and pulse widths are all under one tick of this clock.
fn Simulator.breaks_timing(self, next: Levels) -> Bool {
  if next == @levels { return false }
  others_change = Levels { ..next, is_enabled: @levels.is_enabled } != @levels
  @changed_at == @micros or (others_change and (next.is_enabled or @levels.is_enabled))
}

fn Simulator.notices_pulse(self) -> Bool { @is_plugged_in and not @cycles_to_lose.has(@cycles) }

fn Simulator.is_busy(self) -> Bool { @micros < @busy_until }

fn Simulator.deciding(self, first: Levels, second: Levels) -> Levels {
  if @deciding_half == :first { first } else { second }
}

fn Simulator.byte_to_read(self, levels: Levels) -> u8 {
  if levels.is_data { return @controller.prefetched }
  u8(@controller.counter) | if @is_busy() { 0x80 } else { 0 }
}

fn Simulator.receive(edit self, half: Levels) {
  if @first_half.take() is some(first) {
    @finish_byte(@deciding(first, half), if half.is_read { floating } else { half.nibble })
    return
  }

  if not half.is_read { @high_nibble = half.nibble }

  // On eight bits each pulse is a whole byte, whose low half comes from pins that aren't connected.
  if @controller.is_eight_bit { @finish_byte(half, floating) } else { @first_half = half }
}

fn Simulator.finish_byte(edit self, deciding: Levels, low_nibble: Nibble) {
  // Reading the status changes nothing, and is allowed at any time.
  if deciding.is_read and not deciding.is_data { return }
  if @is_busy() {
    @ignored_bytes += 1
    return
  }

  byte: u8 = (@high_nibble << 4) | low_nibble
  work = if deciding.is_read {
    @controller.finish_read()
  } else if deciding.is_data {
    @controller.write(byte)
  } else {
    @controller.execute(byte)
  }

  @busy_until = @micros + work
}

// The fixed alphabet, in the datasheet's order. A code that has no look-alike in Unicode is a ▯.
const low_alphabet = "⓪①②③④⑤⑥⑦⓪①②③④⑤⑥⑦"
  + "▯".repeat(16)
  + ` !"#$%&'()*+,-./0123456789:;<=>?@ABCDEFGHIJKLMNOPQRSTUVWXYZ[¥]^_`
  + "`abcdefghijklmnopqrstuvwxyz\{|}→←"

const high_alphabet = "▯".repeat(33)
  + "｡｢｣､·ｦｧｨｩｪｫｬｭｮｯｰｱｲｳｴｵｶｷｸｹｺｻｼｽｾｿﾀﾁﾂﾃﾄﾅﾆﾇﾈﾉﾊﾋﾌﾍﾎﾏﾐﾑﾒﾓﾔﾕﾖﾗﾘﾙﾚﾛﾜﾝﾞ°"
  + "αäβεμσρg√▯j▯¢▯ñöpqθ∞ΩüΣπ▯y千万円÷▯█"

const alphabet: List<Char> = (low_alphabet + high_alphabet).char_list()
