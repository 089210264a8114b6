// Lemmas about the curve.
part of curve

pub proof fn grid_is_on_curve() {
  claim whole_grid.is_on_curve() and every cell: Cell { whole_grid.has(cell) }
}

pub proof fn quarter_is_on_curve(square: Square, step: Int) {
  require square.is_on_curve(), square.level > 0, 0 <= step < 4
  claim square.quarter(step).is_on_curve()
}

// The square of this level that a cell is in, given its turn and start.
spec fn around(x: Coordinate, y: Coordinate, level: Level, turn: Turn, start: Position) -> Square {
  Square { x: x >> level << level, y: y >> level << level, level, turn, start }
}

proof fn corner_follows(square: Square, x: Coordinate, y: Coordinate) {
  require square.is_aligned(), square.has(Cell { x, y })
  claim square == around(x, y, square.level, square.turn, square.start)
}

proof fn descends(x: Coordinate, y: Coordinate, level: Level, turn: Turn, start: Position) {
  require level > 0, around(x, y, level, turn, start).is_on_curve()

  spec step = step_to(turn, (x >> (level - 1)) & 1, (y >> (level - 1)) & 1)
  claim start + (step << (2 * (level - 1))) <= cells.curve_length
  claim around(x, y, level - 1, turn ^ turns[step], start + (step << (2 * (level - 1))))
    .is_on_curve()

  square = around(x, y, level, turn, start)
  quarter_is_on_curve(square, step)
  prove square.has(Cell { x, y }) and square.step_of(Cell { x, y }) == step by { cases level }
  prove square.quarter(step).has(Cell { x, y })
  corner_follows(square.quarter(step), x, y)
}

// No two cells of a square are at the same place in it.
proof fn places_differ(turn: Turn, level: Level, a: Cell, b: Cell) {
  require place_in(turn, level, a) == place_in(turn, level, b)
  require a.x >> level == b.x >> level and a.y >> level == b.y >> level
  decreases level
  claim a == b

  if level > 0 {
    step = step_to(turn, (a.x >> (level - 1)) & 1, (a.y >> (level - 1)) & 1)
    prove step == step_to(turn, (b.x >> (level - 1)) & 1, (b.y >> (level - 1)) & 1)

    places_differ(turn ^ turns[step], level - 1, a, b)
  }
}

// No two cells have the same number.
pub proof fn numbers_differ(a: Cell, b: Cell) {
  require number(a) == number(b)
  claim a == b

  places_differ(0, grid.levels, a, b)
}

// The step at which the curve gets to one of a square's 64 parts, whose place is 8 * y + x.
pub spec fn step_at(turn: Turn, place: Int) -> Int {
  opaque

  require 0 <= place < 64
  claim 0 <= result < 64

  place_in(turn, 3, Cell { x: place % 8, y: place / 8 })
}

// The table of chips takes three steps down at once.
pub proof fn three_levels(turn: Turn, level: Level, cell: Cell, place: Int) {
  require level == 3 or level == 6
  require place == 8 * ((cell.y >> (level - 3)) % 8) + (cell.x >> (level - 3)) % 8
  claim place_in(turn, level, cell)
    == (step_at(turn, place) << (2 * (level - 3)))
      + place_in(chips[64 * turn + step_at(turn, place)].turn, level - 3, cell)

  three_steps(turn, place)
  prove every i in 0..3 {
    (cell.x >> (level - 3 + i)) & 1 == (place >> i) & 1
      and (cell.y >> (level - 3 + i)) & 1 == (place >> (3 + i)) & 1
  }

  first = step_to(turn, (place >> 2) & 1, (place >> 5) & 1)
  second = step_to(turn ^ turns[first], (place >> 1) & 1, (place >> 4) & 1)
  one_level(turn, level, cell, (place >> 2) & 1, (place >> 5) & 1)
  one_level(turn ^ turns[first], level - 1, cell, (place >> 1) & 1, (place >> 4) & 1)
  one_level(turn ^ turns[first] ^ turns[second], level - 2, cell, place & 1, (place >> 3) & 1)
}

proof fn one_level(turn: Turn, level: Level, cell: Cell, column: Int, row: Int) {
  require level > 0, column == (cell.x >> (level - 1)) & 1, row == (cell.y >> (level - 1)) & 1

  spec step = step_to(turn, column, row)
  claim place_in(turn, level, cell)
    == (step << (2 * (level - 1))) + place_in(turn ^ turns[step], level - 1, cell)
}

proof fn three_steps(turn: Turn, place: Int) {
  require 0 <= place < 64

  spec first = step_to(turn, (place >> 2) & 1, (place >> 5) & 1)
  spec second = step_to(turn ^ turns[first], (place >> 1) & 1, (place >> 4) & 1)
  spec third = step_to(turn ^ turns[first] ^ turns[second], place & 1, (place >> 3) & 1)
  claim step_at(turn, place) == 16 * first + 4 * second + third
  claim chips[64 * turn + step_at(turn, place)].turn
    == turn ^ turns[first] ^ turns[second] ^ turns[third]
}
