import ./samples

test "a tile needs the locked colors that it has" {
  sheet = samples.sheet_of(2, [samples.row_of([2, 1, 3, 3, 1, 1, color.transparent])])
  absent = List.filled_by(each(0, few_locks), i => Color(u32(10 + i)))
  locks = Locks(sheet, Set.of(absent + [0, 1, 2]))
  expect List.filled_by(4, at => copy locks.needs(at)) == [[1, 2], [], [1], []]
  expect locks.unused() == absent + [0]
}

test "a locked color that's drawn as another is noticed, however many locks there are" {
  absent = List.filled_by(each(0, few_locks), i => Color(u32(10 + i)))
  locks = Locks(samples.sheet_of(1, [samples.row_of([1])]), Set.of(absent + [1]))
  expect locks.are_kept([2, 1, color.transparent], [1, 1, color.transparent])
  expect not locks.are_kept([2, 1, 1], [2, 1, 2])
}

test "a pin lasts until its last tile leaves" {
  sheet = samples.sheet_of(2, [samples.row_of([1, 2, 1])])
  var pins = Locks(sheet, Set.of([Color(1), 2])).pins_of([0, 1])
  expect pins.has_room([1, 2], 2) and not pins.has_room([1, 3], 2)
  pins.remove([1, 2])
  expect pins.colors() == Set.of([Color(1)]) and pins.has_room([1, 3], 2)
}
