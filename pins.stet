// The seven wires between the driver and a display. Provide this port to connect them.

pub module

pub type Nibble = u8 where it < 16

pub data Levels {
  // RS: high for a byte of memory, and low for an instruction or the status.
  is_data: Bool = false,
  // R/W: while this is high the display drives D4 to D7, so they have to be inputs on your side.
  is_read: Bool = false,
  // E: each pulse moves one half-byte.
  is_enabled: Bool = false,
  // D4 to D7, with D4 in the lowest bit. It's ignored during a read.
  nibble: Nibble = 0,
}

pub port Pins {
  set(levels: Levels)

  // Reads D4 to D7. They must be pulled up, so that they read as 0xF when nothing drives them.
  sample() -> Nibble

  // Lets at least this many microseconds pass. Longer is harmless.
  pause(micros: u16)
}
