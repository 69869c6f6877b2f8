// Decides which symbols deserve the eight slots.

import ./address { Cell, Slot, cell_count, slot_count }
import ./bitmap { Bitmap }
import ./glyph { Glyph }
import ./memory { Code, Picture }

// The text in sight, and the same text without the moving names.
pub type Scene {
  pub readonly in_sight: [Glyph; cell_count],
  pub readonly still: [Glyph; cell_count],
  // This spares a screen of still text from being weighed twice.
  has_names: Bool = false,
}
  claim @has_names or @in_sight == @still
  claim every cell, glyph in @still { glyph is :fixed(_) or glyph == @in_sight[cell] }

pub fn Scene.new(still: [Glyph; cell_count]) -> Scene { Scene { in_sight: still, still } }

// Puts one cell of a moving name in its window.
pub fn Scene.draw(edit self, cell: Cell, glyph: Glyph) {
  proved require @still[cell] == :fixed(' ')

  @in_sight[cell] = glyph
  @has_names = true
}

// The most that a symbol's cells can weigh.
const most_weight = cell_count * Int(u16.max_value())

// A symbol keeps its slot after it leaves the screen, in case it comes back.
pub type Slots {
  bitmaps: [Bitmap?; slot_count] = [none; slot_count],
  // The latest turn on which each slot's symbol was wanted, or 0 if it has only just arrived.
  last_wanted: [Int; slot_count] = [0; slot_count],
  turn: Int = 0,
}
  // No slot is wasted on a bitmap that another one has.
  claim every a in 0..slot_count {
    every b in 0..a { @bitmaps[a] is none or @bitmaps[a] != @bitmaps[b] }
  }

pub fn Slots.new() -> Slots { Slots {} }

// Gives the slots to the still text first, and any that are left to the moving names.
pub fn Slots.assign(edit self, scene: Scene) {
  claim @is_fair(scene, cell_count)
  claim if (old self).is_fair(scene, cell_count) { @bitmaps == old @bitmaps }

  // Once still text has had its slots, the moving names can't change how it's shown.
  claim @suits(scene.still)
  claim if (old self).suits(scene.still) { @shows_as_before(scene.still, old self) }

  // If the still text needs every slot, the names are left out, so that they can't sway its ties.
  if scene.has_names {
    var alone = self
    alone.share(Scene(scene.still))
    if alone.bitmaps.all(held => weight_of(held, scene.still) > 0) {
      self = alone
      return
    }
  }

  @share(scene)
}

// Gives the slots to the bitmaps that are worth most. On a tie, one that has a slot keeps it.
fn Slots.share(edit self, scene: Scene) {
  claim @is_fair(scene, cell_count)
  claim if (old self).is_fair(scene, cell_count) { @bitmaps == old @bitmaps }
  claim if (old self).suits(scene.still) { @keeps_slots_of(scene.still, old self) }

  var worths = [0; slot_count]
  for slot in 0..slot_count { worths[slot] = worth(@bitmaps[slot], scene) }

  for cell, glyph in scene.in_sight {
    // `worths` is kept up to date, so that it needn't be added up again for each cell.
    invariant every slot in 0..slot_count { worths[slot] == worth(@bitmaps[slot], scene) }

    // One pass is enough: the weakest slot only gets stronger, so a symbol that loses can't win
    // later.
    invariant @is_fair(scene, cell)

    // A moving name's symbol can only win a slot that the still text doesn't use.
    invariant if (old self).suits(scene.still) { @keeps_slots_of(scene.still, old self) }

    :custom(symbol) = glyph else continue
    if @slot_of(symbol.bitmap) is not none { continue }

    challenger = worth(symbol.bitmap, scene)
    slot = weakest(worths, @last_wanted)
    if challenger > worths[slot] {
      @bitmaps[slot] = symbol.bitmap
      @last_wanted[slot] = 0
      worths[slot] = challenger
    }
  }

  @turn += 1
  for slot in 0..slot_count {
    if worths[slot] > 0 { @last_wanted[slot] = @turn }
  }
}

// Returns the chosen text, in which a symbol that has no slot is replaced by its substitute.
pub fn Slots.picture(self, scene: Scene) -> Picture {
  claim if @is_fair(scene, cell_count) { is_chosen_for(result, scene) }
  claim every cell, code in result.cells { code == @code_of(scene.in_sight[cell]) }

  var picture = Picture { cells: [' '; cell_count], slots: [Bitmap { rows: [0; 8] }; slot_count] }
  for cell in 0..cell_count {
    invariant every done in 0..cell { picture.cells[done] == @code_of(scene.in_sight[done]) }

    picture.cells[cell] = @code_of(scene.in_sight[cell])
  }

  for slot in 0..slot_count {
    invariant every done in 0..slot {
      @bitmaps[done] is none or @bitmaps[done] == picture.slots[done]
    }

    if @bitmaps[slot] is some(bitmap) { picture.slots[slot] = bitmap }
  }

  picture
}

pub fn Slots.count_substitutes(self, scene: Scene) -> Int {
  claim result == substitutes_in(@picture(scene), scene.in_sight)

  var count = 0
  for cell, glyph in scene.in_sight {
    invariant count == range_list(0, cell)
      .count(at => is_substitute(@picture(scene).cells[at], scene.in_sight[at]))

    if @is_substituted(glyph) { count += 1 }
  }

  count
}

fn Slots.is_substituted(self, glyph: Glyph) -> Bool {
  match glyph {
    :fixed(_) => false
    :custom(symbol) => @slot_of(symbol.bitmap) is none
    :undrawn(_) => true
  }
}

fn Slots.code_of(self, glyph: Glyph) -> Code {
  match glyph {
    :fixed(letter) | :undrawn(letter) => letter
    :custom(symbol) => if @slot_of(symbol.bitmap) is some(slot) {
      Code(slot)
    } else {
      symbol.substitute
    }
  }
}

fn Slots.slot_of(self, bitmap: Bitmap) -> Slot? { @bitmaps.find(bitmap) }

// A symbol in still text is ranked by its weight there alone, and above any that isn't.
fn worth(bitmap: Bitmap?, scene: Scene) -> Int {
  still = weight_of(bitmap, scene.still)
  if still > 0 { return most_weight + still }
  if scene.has_names { weight_of(bitmap, scene.in_sight) } else { 0 }
}

// Adds up the weights of the cells that want a bitmap. Symbols that look the same count together.
fn weight_of(bitmap: Bitmap?, glyphs: [Glyph; cell_count]) -> Int {
  claim 0 <= result <= most_weight
  claim (result > 0) == any glyph in glyphs { glyph is :custom(symbol) and bitmap == symbol.bitmap }

  glyphs.sum(glyph => if glyph is :custom(symbol) and bitmap == symbol.bitmap {
    Int(symbol.weight)
  } else {
    0
  })
}

// Of the slots that are worth least, returns the one that has been off the screen longest. Taking
// one that's still on the screen would cost extra writes to clear it.
fn weakest(worths: [Int; slot_count], last_wanted: [Int; slot_count]) -> Slot {
  claim every other in worths { worths[result] <= other }

  var best: Slot = 0
  for slot in 1..slot_count {
    if (worths[slot], last_wanted[slot]) < (worths[best], last_wanted[best]) { best = slot }
  }

  best
}

// If one of the first cells has a symbol with no slot, each slot has one that's worth as much.
pub spec fn Slots.is_fair(self, scene: Scene, cells: Int) -> Bool {
  every cell, glyph in scene.in_sight {
    if cell < cells and glyph is :custom(symbol) and not @bitmaps.has(symbol.bitmap) {
      every held in @bitmaps { worth(held, scene) >= worth(symbol.bitmap, scene) }
    }
  }
}

// The slots would be fair to this still text if there were no moving names.
pub spec fn Slots.suits(self, still: [Glyph; cell_count]) -> Bool {
  every glyph in still {
    if glyph is :custom(symbol) and not @bitmaps.has(symbol.bitmap) {
      every held in @bitmaps { weight_of(held, still) >= weight_of(symbol.bitmap, still) }
    }
  }
}

// No symbol of this still text has won a slot or lost one.
spec fn Slots.keeps_slots_of(self, still: [Glyph; cell_count], before: Slots) -> Bool {
  every slot, held in @bitmaps {
    held == before.bitmaps[slot]
      or (weight_of(held, still) == 0 and weight_of(before.bitmaps[slot], still) == 0)
  }
}

// Each cell of this still text has the slot, letter or substitute that it had.
pub spec fn Slots.shows_as_before(self, still: [Glyph; cell_count], before: Slots) -> Bool {
  every glyph in still { @code_of(glyph) == before.code_of(glyph) }
}

// Each cell has its letter or its symbol. It has a substitute for a symbol only if that lost its
// slot to eight others.
pub spec fn is_chosen_for(picture: Picture, scene: Scene) -> Bool {
  every cell, code in picture.cells {
    match scene.in_sight[cell] {
      :fixed(letter) | :undrawn(letter) => code == letter
      :custom(symbol) => if code < slot_count {
        picture.slots[code] == symbol.bitmap
      } else {
        code == symbol.substitute and is_outranked(symbol.bitmap, picture.slots, scene)
      }
    }
  }
}

// Counts the cells that show a plain letter in place of something else.
pub spec fn substitutes_in(picture: Picture, glyphs: [Glyph; cell_count]) -> Int {
  range_list(0, cell_count).count(cell => is_substitute(picture.cells[cell], glyphs[cell]))
}

spec fn is_substitute(code: Code, wanted: Glyph) -> Bool {
  code >= slot_count and wanted is not :fixed(_)
}

// The winners are all different, from each other and from the loser, and the text needs each of
// them. So it needs at least nine symbols.
spec fn is_outranked(loser: Bitmap, winners: [Bitmap; slot_count], scene: Scene) -> Bool {
  every slot, winner in winners {
    winner != loser
      and not winners[..slot].has(winner)
      and (any glyph in scene.in_sight { glyph is :custom(symbol) and symbol.bitmap == winner })
      and may_come_before(winner, loser, scene)
  }
}

// Only still cells count against a symbol in still text, and any such symbol beats the others.
spec fn may_come_before(winner: Bitmap, loser: Bitmap, scene: Scene) -> Bool {
  if weight_of(loser, scene.still) > 0 {
    weight_of(winner, scene.still) >= weight_of(loser, scene.still)
  } else {
    weight_of(winner, scene.still) > 0
      or weight_of(winner, scene.in_sight) >= weight_of(loser, scene.in_sight)
  }
}
