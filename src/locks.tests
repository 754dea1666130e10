import ./samples

test "a tile needs the locked colors that it has" {
  sheet = samples.sheet_of(2, [samples.row_of([2, 1, 3, 3, 1, 1, color.transparent])])
  locks = Locks(sheet, Set.of([Color(0), 1, 2]))
  expect locks.needs == [[1, 2], [], [1], []]
  expect locks.unused() == [0]
}

test "a pin lasts until its last tile leaves" {
  var pins = Locks { colors: Set(), needs: [[1, 2], [1]] }.pins_of([0, 1])
  expect pins.has_room([1, 2], 2) and not pins.has_room([1, 3], 2)
  pins.remove([1, 2])
  expect pins.colors() == Set.of([Color(1)]) and pins.has_room([1, 3], 2)
}
