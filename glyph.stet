// What a cell would show if there were slots for everything.

import ./bitmap { Bitmap }

// A code of the controller's fixed alphabet.
pub type Letter = u8 where it >= ' '

// How much each cell that shows a symbol counts toward winning it a slot.
pub type Weight = u16 where it >= 1

pub data Symbol { bitmap: Bitmap, substitute: Letter, weight: Weight = 1 }

// A character is undrawn if it has neither a letter nor a bitmap, and then it holds its substitute.
pub type Glyph = fixed(Letter) | custom(Symbol) | undrawn(Letter)
