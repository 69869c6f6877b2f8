// What a simulated HD44780 does with whole bytes. simulator.stet gives it pins and a clock.
//
// This is written from the datasheet, and shares nothing with the driver. The tests run it, and the
// proofs use it as their model of a display (wire.stet).

const blank: u8 = 0x20

// These are the datasheet's times, scaled to the slowest oscillator that it allows.
const short_micros = 57
const long_micros = 2160

// After power-on, the datasheet asks for longer waits after the first two requests for eight bits.
const wake_micros = [4100, 100]

pub type Counter = Int where 0 <= it < 128

// The defaults are the state after power-on.
pub data Controller {
  // This is indexed by address. The two lines are at 0x00 to 0x27 and 0x40 to 0x67.
  text: [u8; 128] = [blank; 128],
  // Eight rows for each slot. Power-on doesn't clear them, so they start out as noise.
  patterns: [u8; 64] = [0x15; 64],
  counter: Counter = 0,
  is_in_patterns: Bool = false,
  // What the next read returns. Only a move or a read loads it, so it's stale after a write.
  prefetched: u8 = 0,
  is_eight_bit: Bool = true,
  // How many of the waits in `wake_micros` have begun.
  wakes: Size = 0,
  has_two_lines: Bool = false,
  is_on: Bool = false,
  shows_cursor: Bool = false,
  counts_up: Bool = true,
  scrolls_on_write: Bool = false,
  // How many columns the text has been scrolled to the left.
  scroll: Int = 0,
  // Counts writes to a slot that some cell was showing.
  shown_slot_writes: Int = 0,
}

// Carries out an instruction, and returns how many microseconds that takes. An instruction is known
// by its highest bit.
pub fn Controller.execute(edit self, instruction: u8) -> Int {
  match instruction {
    0x00 => {}
    0x01 => {
      @text = [blank; 128]
      @counts_up = true
      return @go_home()
    }
    0x02..=0x03 => return @go_home()
    0x04..=0x07 => {
      @counts_up = has_bit(instruction, 0x02)
      @scrolls_on_write = has_bit(instruction, 0x01)
    }
    0x08..=0x0f => {
      @is_on = has_bit(instruction, 0x04)
      @shows_cursor = has_bit(instruction, 0x03)
    }
    0x10..=0x17 => {
      @advance(has_bit(instruction, 0x04))
      @prefetch()
    }
    0x18..=0x1f => @scroll_by(if has_bit(instruction, 0x04) { -1 } else { 1 })
    0x20..=0x3f => {
      @is_eight_bit = has_bit(instruction, 0x10)
      @has_two_lines = has_bit(instruction, 0x08)
      if @is_eight_bit and @wakes < wake_micros.size {
        @wakes += 1
        return wake_micros[@wakes - 1]
      }
    }
    0x40..=0x7f => @move_to(instruction & 0x3f, is_in_patterns: true)
    0x80..=0xff => @move_to(instruction & 0x7f, is_in_patterns: false)
  }

  short_micros
}

// Stores a byte at the counter, and returns how many microseconds that takes.
pub fn Controller.write(edit self, byte: u8) -> Int {
  if @is_in_patterns {
    if @shows_slot(@pattern_row() / 8) { @shown_slot_writes += 1 }
    @patterns[@pattern_row()] = byte
  } else {
    @text[@counter] = byte
    if @scrolls_on_write {
      @scroll_by(if @counts_up { 1 } else { -1 })
    }
  }

  @advance(@counts_up)
  short_micros
}

// Moves on after `prefetched` has been read, and returns how many microseconds that takes.
pub fn Controller.finish_read(edit self) -> Int {
  @advance(@counts_up)
  @prefetch()
  short_micros
}

// The patterns have only six address lines, which matters if an upset sets the seventh bit.
fn Controller.pattern_row(self) -> Int { @counter % 64 }

// The codes 8 to 15 show the same slots as 0 to 7.
fn Controller.shows_slot(self, slot: Int) -> Bool {
  @text.any(code => code < 16 and Int(code) % 8 == slot)
}

fn Controller.go_home(edit self) -> Int {
  @move_to(0, is_in_patterns: false)
  @scroll = 0
  long_micros
}

fn Controller.move_to(edit self, address: Counter, is_in_patterns: Bool) {
  @counter = address
  @is_in_patterns = is_in_patterns
  @prefetch()
}

fn Controller.prefetch(edit self) {
  @prefetched = if @is_in_patterns { @patterns[@pattern_row()] } else { @text[@counter] }
}

fn Controller.scroll_by(edit self, columns: Int) {
  require -1 <= columns <= 1

  @scroll = (@scroll.floor_mod(40) + columns).floor_mod(40)
}

fn Controller.advance(edit self, is_up: Bool) {
  next = @counter + if is_up { 1 } else { -1 }
  @counter = if @is_in_patterns {
    next.floor_mod(64)
  } else if not @has_two_lines {
    next.floor_mod(80)
  } else {
    match (@counter, is_up) {
      (0x27, true) => 0x40
      (0x67, true) => 0x00
      (0x40, false) => 0x27
      (0x00, false) => 0x67
      else => next.floor_mod(128)
    }
  }
}

fn has_bit(byte: u8, mask: u8) -> Bool { (byte & mask) != 0 }
