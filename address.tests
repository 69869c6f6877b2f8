fn all_addresses() -> List<Address> {
  List.filled_by(80, cell => Address.text(cell)) + List.filled_by(64, row => Address.pattern(row))
}

test "the status follows the datasheet's addresses" {
  expect Address.text(39).status() == 0x27 and Address.text(39).next().status() == 0x40
  expect Address.text(79).status() == 0x67 and Address.text(79).next().status() == 0x00
  expect Address.pattern(63).next() == :pattern(0)
}

test "only a few cells have a status that can mislead" {
  cells = all_addresses()[..80]
  expect cells.filter(at => not at.can_check()).map(at => at.status()) == [0x0f, 0x1f, 0x4f, 0x5f]
}

test "a detour never needs a detour of its own" {
  for at in all_addresses() {
    expect not needs_detour(at, beacon) and not needs_detour(waypoint(at), at)
    for from in all_addresses() { expect not needs_detour(from, waypoint(at)) }
  }
}
