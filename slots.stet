// Decides which symbols deserve the eight slots.

import arrays
import ./address { Slot, cell_count, slot_count }
import ./bitmap { Bitmap }
import ./glyph { Glyph }
import ./memory { Code, Picture }

// A symbol keeps its slot after it leaves the screen, in case it comes back.
pub type Slots {
  bitmaps: [Bitmap?; slot_count] = [none; slot_count],
  // The latest turn on which each slot's symbol was wanted, or 0 if it has only just arrived.
  last_wanted: [Int; slot_count] = [0; slot_count],
  turn: Int = 0,
}

pub fn Slots.new() -> Slots { Slots {} }

// Gives the slots to the bitmaps that are worth most. On a tie, one that has a slot keeps it.
pub fn Slots.assign(edit self, glyphs: [Glyph; cell_count]) {
  var worths: [Int; slot_count] = arrays.filled_by(slot => worth(@bitmaps[slot], glyphs))
  for glyph in glyphs {
    :custom(symbol) = glyph else continue
    if @slot_of(symbol.bitmap) is not none { continue }

    challenger = worth(symbol.bitmap, glyphs)
    slot = weakest(worths, @last_wanted)
    if challenger > worths[slot] {
      @bitmaps[slot] = symbol.bitmap
      @last_wanted[slot] = 0
      worths[slot] = challenger
    }
  }

  @turn += 1
  for slot in 0..slot_count {
    if worths[slot] > 0 { @last_wanted[slot] = @turn }
  }
}

// Returns the chosen text, in which a symbol that has no slot is replaced by its substitute.
pub fn Slots.picture(self, glyphs: [Glyph; cell_count]) -> Picture {
  Picture {
    cells: arrays.filled_by(cell => @code_of(glyphs[cell])),
    // No cell shows an empty slot, so any bitmap will do for one.
    slots: arrays.filled_by(slot => @bitmaps[slot] else Bitmap { rows: [0; 8] }),
  }
}

pub fn Slots.is_substituted(self, glyph: Glyph) -> Bool {
  match glyph {
    :fixed(_) => false
    :custom(symbol) => @slot_of(symbol.bitmap) is none
    :undrawn(_) => true
  }
}

fn Slots.code_of(self, glyph: Glyph) -> Code {
  match glyph {
    :fixed(letter) | :undrawn(letter) => letter
    :custom(symbol) => if @slot_of(symbol.bitmap) is some(slot) {
      Code(slot)
    } else {
      symbol.substitute
    }
  }
}

fn Slots.slot_of(self, bitmap: Bitmap) -> Slot? { @bitmaps.find(bitmap) }

// Adds up the weights of the cells that want a bitmap. Symbols that look the same count together.
fn worth(bitmap: Bitmap?, glyphs: [Glyph; cell_count]) -> Int {
  glyphs.sum(glyph => if glyph is :custom(symbol) and bitmap == symbol.bitmap {
    Int(symbol.weight)
  } else {
    0
  })
}

// Of the slots that are worth least, returns the one that has been off the screen longest. Taking
// one that's still on the screen would cost extra writes to clear it.
fn weakest(worths: [Int; slot_count], last_wanted: [Int; slot_count]) -> Slot {
  var best: Slot = 0
  for slot in 1..slot_count {
    if (worths[slot], last_wanted[slot]) < (worths[best], last_wanted[best]) { best = slot }
  }

  best
}
