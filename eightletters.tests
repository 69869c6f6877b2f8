import ./pins { Levels, Nibble }
import ./rig { Rig, accented }
import ./samples { chili }

const leaf = Bitmap { rows: [3, 15, 31, 31, 30, 8, 16, 0] }

test "accented names are shown as they're written" {
  var rig = Rig()
  lines: List<Text> = ["Crème brûlée", "Bœuf à la niçoise", "Käsespätzle 80°", "Jalapeño 4€"]
  expect rig.show(lines).substitutes == 0
  expect rig.screen() == lines
  expect rig.lcd.timing_errors == 0 and rig.lcd.ignored_bytes == 0
}

test "with nine symbols, one that's used least gets a plain letter until there's room" {
  var rig = Rig(16, 2)
  expect rig.show(["ààââççééèè", "êêëëîïï"]).substitutes == 1
  expect rig.screen() == ["ààââççééèè", "êêëëiïï"]
  expect rig.show(["ââççééèè", "êêëëîïï"]).substitutes == 0
  expect rig.screen() == ["ââççééèè", "êêëëîïï"]
}

test "a symbol with more weight wins a slot from the accents" {
  var rig = Rig(16, 2)
  rig.display.define("🌶️", chili, substitute: '!', weight: 10)
  expect rig.show(["àâçéèêëî", "àâçéèêë 🌶"]).substitutes == 1
  expect rig.screen() == ["àâçéèêëi", "àâçéèêë *"]
}

test "by default, a symbol weighs the same as a built-in letter" {
  var rig = Rig(16, 2)
  rig.display.define("🌶", chili, substitute: '!')

  // So whichever has the last slot keeps it.
  (first, both) = each(("î", "î!"), ("🌶", "i*"))
  _ = rig.show(["ààââççééèèêêëë", first])
  _ = rig.show(["ààââççééèèêêëë", "î🌶"])
  expect rig.screen()[1] == both
}

test "a symbol that's redrawn counts as new, and so loses a tie" {
  var rig = Rig(16, 2)
  rig.display.define("🌶", chili, substitute: '!', weight: 1)
  _ = rig.show(["àâçéèêë🌶"])
  expect rig.show(["îàâçéèêë🌶"]).substitutes == 1
  expect rig.screen()[0] == "iàâçéèêë*"

  rig.display.define("🌶", leaf, substitute: '!', weight: 1)
  expect rig.refresh().substitutes == 1
  expect rig.screen()[0] == "îàâçéèêë!"
}

test "a character has a substitute until it's drawn, and can be redrawn while it's shown" {
  var rig = Rig(8, 1)
  expect rig.show(["phở☘\t"]).substitutes == 3
  expect rig.screen() == ["pho??"]

  for slot, drawing in [chili, leaf] {
    rig.display.define("☘", drawing, substitute: 'v')
    expect rig.refresh().substitutes == 2
    expect rig.lcd.controller.text[3] == u8(slot) and rig.slot_holds(slot, drawing)
  }
}

test "an accent that can't be combined is counted as a substitute, but a curly quote isn't" {
  var rig = Rig(16, 1)
  expect rig.show(["“ẹ\u{301}wa”\u{a0}–\u{a0}2"]).substitutes == 1
  expect rig.screen() == [`"ewa" - 2`]
}

test "a letter with a stroke is shown without it, if nobody has drawn it" {
  var rig = Rig(40, 1)
  expect rig.show(["Ħobż, għaġin, rǿd"]).substitutes == 3
  expect rig.screen() == ["Hob*, gha*in, rod"]
}

test "German and French quotes, and a hyphen that doesn't break, are shown as ASCII's" {
  var rig = Rig(40, 1)
  expect rig.show(["„Wiener Art“ «\u{202f}pot\u{2011}au\u{2011}feu\u{202f}»"]).substitutes == 0
  expect rig.screen() == [`"Wiener Art" " pot-au-feu "`]
}

test "every letter of the fixed alphabet is shown without a slot" {
  var rig = Rig(40, 1)
  text = each(` !"#$%&'()*+,-./09:;<=>?@AZ[]^_az{|}`, "¥→←·°αäβμ¢ñö∞Ωüπ円÷█｡ｱﾝﾞ", "1万5千円")
  expect rig.show([text]).substitutes == 0
  expect rig.screen() == [text]
}

test "each size of display has its rows in the right places" {
  (columns, rows) = each((1, 1), (8, 2), (40, 2), (20, 3), (16, 4), (20, 4))
  var rig = Rig(columns, rows)
  lines = ["a", "b", "c", "d"][..rows].map(letter => letter.repeat(columns))
  _ = rig.show(lines)
  expect rig.screen() == lines
  expect rig.lcd.controller.text.count(code => code != ' ') == columns * rows
}

test "a size that the controller can't drive is refused" {
  (columns, rows) = each((0, 1), (16, 0), (41, 2), (21, 3), (16, 5), (-1, -1))
  expect Display(columns, rows) fails :unsupported_size
}

test "a call that's refused changes nothing" {
  var rig = Rig(4, 2)
  _ = rig.show(["café"])
  expect rig.display.set_line(0, "crème") fails :too_long(5)
  expect rig.display.set_line(2, "thé") fails :no_such_row(2)
  expect rig.display.set_line_clipped(-1, "thé") fails :no_such_row(-1)
  expect rig.display.define(each("", "éé", "q\u{303}"), leaf, 'e') fails :not_one_character
  expect rig.display.define("é", leaf, 'è') fails :not_in_alphabet('è')
  _ = rig.refresh()
  expect rig.screen() == ["café", ""]
}

test "each refusal says what's wrong" {
  var display = Display(4, 2)
  expect display.set_line(2, "crème") fails why
    and "{why}" == "the line takes 5 cells, which is more than a row has"
  expect display.set_line_clipped(2, "crème") fails why and "{why}" == "the display has no row 2"
  expect display.set_order(2, "crème", "", "crème") fails why
    and "{why}" == "the display has no row 2"
  expect display.set_order(1, "crème", "", "") fails why
    and "{why}" == "the label and the tail leave no cell for the name"
  expect display.define("ab", leaf, 'è') fails why
    and "{why}" == "a symbol has to be named by exactly one character"
  expect display.define("a", leaf, 'è') fails why
    and "{why}" == "the substitute è isn't in the fixed alphabet"
  expect Display(21, 3) fails why
    and "{why}" == "a display has 1 or 2 rows of up to 40 columns, or 3 or 4 of up to 20"
}

test "a clipped line keeps the accent on its last letter" {
  var rig = Rig(4, 2)
  rig.display.set_line_clipped(0, "cafe\u{301} noir")
  _ = rig.refresh()
  expect rig.screen() == ["café", ""]
}

test "a refresh sends only what has changed" {
  var rig = Rig()
  _ = rig.show(["Table 12", "2 crêpes"])
  before = rig.lcd.cycles
  _ = rig.refresh()
  expect rig.lcd.cycles - before == 2
  _ = rig.show(["Table 12", "3 crêpes"])
  expect rig.lcd.cycles - before == 2 + 18
}

type Pick = u8 where it < 16
type Line = List<Pick> where it.size <= 16

test "whatever came before, substitutes are used only if over eight symbols are needed" (
  screens: List<(Line, Line)>,
) {
  characters = (accented + "xö").char_list()
  plain = "aaceeeeiiouoEExö".char_list()
  var rig = Rig(16, 2)
  for (top, bottom) in screens {
    lines = [top, bottom].map(picks => picks.map(pick => "{characters[pick]}").join(""))
    report = rig.show(lines)

    picks = top + bottom
    seen = rig.screen().join("").char_list()
    replaced = List.filled_by(picks.size, at => at).filter(at => seen[at] != characters[picks[at]])
    needed = Set.of(picks.filter(pick => pick < 14)).size
    expect seen.size == picks.size and report.substitutes == replaced.size
    expect replaced.all(at => seen[at] == plain[picks[at]])
    expect Set.of(replaced.map(at => picks[at])).size == max(needed - 8, 0)
  }

  expect rig.lcd.controller.shown_slot_writes == 0
}

// Passes everything on, and notes when each half-byte is written.
type Probe { micros: Int = 0, writes: List<(Int, Nibble)> = [] }

Probe is Pins {
  fn set(edit self, levels: Levels) {
    if levels.is_enabled and not levels.is_read { @writes.push((@micros, levels.nibble)) }
    Pins.set(levels)
  }

  fn pause(edit self, micros: u16) {
    @micros += micros
    Pins.pause(micros)
  }

  forward sample
}

test "the first refresh follows the datasheet's start-up, and its waits" {
  var rig = Rig(), probe = Probe {}
  with Pins = edit rig.lcd {
    with Pins = edit probe { _ = rig.display.refresh() }
  }

  expect probe.writes[..6].map(write => write.1) == [3, 3, 3, 2, 2, 8]
  times = probe.writes.map(write => write.0)
  expect times[0] > 40_000 and times[1] - times[0] > 4100 and times[2] - times[1] > 100
  expect rig.lcd.ignored_bytes == 0
}

test "only the first refresh waits for the power to come on" {
  var rig = Rig()
  _ = rig.refresh()
  before = rig.lcd.micros
  _ = rig.refresh()
  expect rig.lcd.micros - before < 100
}
