# Eight Custom Letters

A driver for HD44780 character displays, as a Stet package. SPEC.md says what it's for.
