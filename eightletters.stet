// A driver for HD44780 character displays on a four-bit bus.

pub module
