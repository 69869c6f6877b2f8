// The texts, symbols and displays that several files of tests begin with.

import random
import ./eightletters { Bitmap, Options, Row }
import ./rig { Rig, accented }
import ./simulator { DecidingHalf }

pub const orders: List<Text> = ["T12 Crème brûlée", "T7 Soup", "", ""]

// These need all eight slots, and few of the same symbols, so shown slots have to be reloaded.
pub const lunch: List<Text> = ["Pâté à l'ail 7€", "Crème brûlée", "Bœuf niçois", "Thé"]

pub const dinner: List<Text> = [
  "Côte rôtie", "Crêpe de Noël", "Île, maïs, huîtres", "Éclair 3€ à part",
]

pub const beef = "Bœuf à la bourguignonne"

pub const chili = Bitmap { rows: [1, 2, 6, 14, 14, 12, 24, 0] }

pub fn random_lines(edit rng: random.Rng) -> List<Text> {
  characters = (accented + "abc      ").char_list()
  var lines = List<Text>()
  for _ in 0..4 {
    var text = ""
    for _ in 0..rng.below(21) { text.push_char(characters[rng.below(characters.size)]) }
    lines.push(text)
  }

  lines
}

// Returns a 20×4 display that has been refreshed with these lines.
pub fn showing(lines: [Text], options: Options = Options {}, half: DecidingHalf = :second) -> Rig {
  var rig = Rig(deciding_half: half, options: options)
  _ = rig.show(lines)
  rig
}

// Returns a 20×4 display with a name that's too long for its first row, before any refresh.
pub fn with_beef(tail: Str = "4:59", rest: Int = 3, half: DecidingHalf = :second) -> Rig {
  var rig = Rig(deciding_half: half, options: Options { rest })
  rig.display.set_order(0, "T12", beef, tail)
  rig
}

// Draws eight symbols. Each row of A has these dots, each row of B has one more, and so on.
pub fn define_a_to_h(edit rig: Rig, dots_of_a: Int = 0) {
  for at, name in ["A", "B", "C", "D", "E", "F", "G", "H"] {
    rig.display.define(name, Bitmap { rows: [Row(dots_of_a + at); 8] }, '?')
  }
}
