// Watches whole refreshes from the controller's side, and checks that nothing is sent in vain.

import random
import ../address { Address, Cell }
import ../eightletters { Bitmap, Options, Row }
import ../prices { fewest_cycles, price }
import ../rig { Rig }
import ../samples { beef, showing }
import ../simulator { Controller }
import ../tap { Transfer, cells_of, cursor_of }

// A slot's rows from the first that changes to the last, and the slots that writing them puts at
// risk.
data Load { rows: List<Address>, risks: List<u8> }

fn needed_loads(before: Controller, after: Controller) -> List<Load> {
  var loads = List<Load>()
  for slot in 0..8 {
    changed = List
      .filled_by(8, row => slot * 8 + row)
      .filter(row => before.patterns[row] != after.patterns[row])

    first = changed.first() else continue
    last = changed.last() else continue

    // A run can't begin or end at a row whose number ends in 0xF.
    start = if first % 16 == 15 { first - 1 } else { first }
    end = if last % 16 == 14 { last + 2 } else { last + 1 }
    loads.push(Load {
      rows: List.filled_by(end - start, row => Address.pattern(start + row)),
      risks: if last % 8 == 7 { [u8(slot), u8((slot + 1) % 8)] } else { [u8(slot)] },
    })
  }

  loads
}

// The reads and writes that haven't been accounted for yet, and the state that the others have led
// to.
type Audit { visits: List<Transfer>, cursor: Address, cells: List<u8> }

fn Audit.take_visits(edit self, count: Int) -> List<Address> {
  taken = copy @visits[..count]
  @visits.remove_range(0, count)
  if taken.last() is some(last) {
    @cursor = last.at.next()
    @cells = last.cells
  }

  taken.map(visit => visit.at)
}

fn Audit.expect_loads(edit self, loads: [Load]) {
  for load in loads { expect @take_visits(load.rows.size) == load.rows }
}

// Expects a pass that changes just the cells that differ, in as few cycles as any could.
fn Audit.expect_pass(edit self, wanted: [u8]) {
  (cursor, cells) = (@cursor, copy @cells)
  stale = List.filled_by(80, cell => Cell(cell)).filter(cell => cells[cell] != wanted[cell])
  if stale.is_empty() { return }

  count = @visits.find_where(visit => visit.at is :pattern(_)) else @visits.size
  for visit in @visits[..count] {
    if visit.at is :text(cell) { expect visit.cells[cell] == wanted[cell] }
  }

  expect price(cursor, @take_visits(count)) == fewest_cycles(cursor, stale)
  expect @cells == wanted
}

// Refreshes the display, accounts for every bus cycle, and returns how many there were.
fn audited_refresh(edit rig: Rig, lines: [Text]) -> Int {
  for row, text in lines { rig.display.set_line(row, text) }
  before = copy rig.lcd
  trace = rig.watch_refresh()
  expect trace.fault is none

  var visits = trace.transfers.filter(transfer => transfer.kind is :read | :write)
  (cursor, cycles) = (cursor_of(before.controller), rig.lcd.cycles - before.cycles)

  // A refresh that sends anything ends with a test of the pins, which reads one cell.
  if visits.pop() is some(last) {
    expect last.at == :text(29) and last.kind == :read and not visits.is_empty()

    // There's a check at the start, and an extra one after each row that's skipped.
    checks = 1 + visits.count(visit => visit.kind == :read)
    expect cycles == 2 * checks + price(cursor, visits.map(visit => visit.at))
  } else {
    expect cycles == 2
  }

  // A load that puts nothing on the screen at risk comes first.
  (shown, wanted) = (cells_of(before.controller), cells_of(rig.lcd.controller))
  loads = needed_loads(before.controller, rig.lcd.controller)
  late = loads.filter(load => load.risks.any(slot => shown.has(slot)))
  var audit = Audit { visits, cursor, cells: shown }
  audit.expect_loads(loads.filter(load => not late.has(load)))

  // A cell only goes blank if it can show neither its old code nor its new one.
  if not late.is_empty() {
    risks = late.flat_map(load => load.risks)
    audit.expect_pass(List.filled_by(80, cell => {
      [wanted[cell], shown[cell]].first_where(code => not risks.has(code)) else u8(' ')
    }))

    audit.expect_loads(late)
  }

  audit.expect_pass(wanted)
  expect audit.visits.is_empty()
  cycles
}

// Returns a display that has loaded every slot, and won't read back.
fn settled_on(lines: [Text]) -> Rig { showing(lines, Options { readback_period: 1000 }) }

test "a cell that waits for a slot keeps its letter until the slot is ready" {
  var rig = settled_on(["-àâçéèêëî", "-à la carte"])

  // ô takes slot 0 from à. One à goes blank, the other becomes an a, and the c is left alone.
  // The moves into the slots and out again both take a detour.
  (clear, load, fill, pin_test) = (8 + 8, 8 + 2 * 7 + 2, 12 + 8, 8)
  expect audited_refresh(edit rig, ["-ôâçéèêëî", "-a la ôarte"])
    == 2 + clear + load + fill + pin_test
}

test "the next slot's cells are blanked only if a load writes its own slot's last row" {
  var rig = settled_on(["", "-àâçéèêëî"])
  (letter, blanked, rows) = each(("ô", 1, 7), ("ø", 2, 8))
  pass = 4 + 2 * blanked + 2
  expect audited_refresh(edit rig, ["", "-{letter}âçéèêëî"])
    == 2 + pass + (4 + 2 * rows + 2) + pass + 8
}

test "every cycle of a refresh is accounted for, whichever slots it reloads" (seed: u64) {
  var rng = random.new(seed), rig = settled_on(["àâçéèêëî"])

  // These differ in only a few rows, so that loads begin and end everywhere.
  names = "ABCDEFGHIJKL".char_list()
  for name in names {
    var rows = [Row(0); 8]
    for _ in 0..3 { rows[rng.below(8)] = Row(rng.below(32)) }
    rig.display.define("{name}", Bitmap { rows }, '?')
  }

  characters = names + "abcdef    ".char_list()
  var cells = List.filled(80, Char(' '))
  for _ in 0..8 {
    for _ in 0..rng.below(40) {
      cells[rng.below(80)] = characters[rng.below(characters.size)]
    }

    _ = audited_refresh(edit rig, cells.chunks(20).map(row => row.map(cell => "{cell}").join("")))
  }
}

test "every cycle of a refresh is accounted for while names move" {
  var rig = settled_on(["àâçéèêëî"])
  rig.display.set_order(0, "T12", beef, "4:59")
  rig.display.set_order(1, "", "Île, maïs, huîtres, pâté, côte rôtie", "7€")
  rig.display.set_order(2, "T3", "Crème brûlée et crêpe de Noël", "")
  for _ in 0..60 {
    _ = audited_refresh(edit rig, [])
    rig.tick()
  }
}
