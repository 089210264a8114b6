import random
import ./plain { Plot, Site }

test "the rectangles hold each cell once" (site: Site, plot: Plot, seed: Int, tenths: u8) {
  var rng = random.new(seed), cells = Cells()
  numbers = plain.numbers_where(plot.at(site), (_, _) => rng.below(10) < tenths % 11)
  for number in numbers { cells.push(number, number + 1) }
  expect of(cells).flat_map(rect => plain.numbers_where(rect, (_, _) => true)).sorted() == numbers
}

test "a rectangle comes back as one" (site: Site, plot: Plot) {
  expect of(curve.cells_of(plot.at(site))) == [plot.at(site)]
}

test "so does the whole grid" {
  expect of(curve.cells_of(curve.whole_grid.rect())) == [curve.whole_grid.rect()]
}
