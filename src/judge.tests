import ./layout { Layout }
import ./palette { Palette }
import ./samples

fn best_for(palettes: [Palette], own: u8, limit: Int, barred: [Int] = []) -> Rival {
  sheet = samples.sheet_of(1, [samples.row_of([10])])
  paints = Layout { palettes: copy palettes, choices: [own] }.paints(sheet)
  Judge(sheet, sheet.bands[0], paints).best_rival(0, own, limit, number => not barred.has(number))
}

test "a rival has to be allowed, and to beat the limit" {
  expect best_for([[10], [13], [11]], 0, 99) == Rival { number: 2, error: 2 }
  expect best_for([[10], [13], [11]], 0, 99, barred: [2]) == Rival { number: 1, error: 18 }
  expect best_for([[13], [11], [10]], 2, 2) == Rival { number: 2, error: 2 }
}

test "the first of two equal rivals wins, even if the second has the lower floor" {
  padding = List.filled(each(0, 14, 20), Palette([200]))
  palettes: List<Palette> = [[99], [11]] + padding + [[0, 11, 16]]
  expect best_for(palettes, 0, Int.max_value()) == Rival { number: 1, error: 2 }
}
