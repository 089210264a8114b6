// Lemmas about the curve.
part of curve

pub proof fn quarter_is_on_curve(square: Square, step: Int) {
  require square.is_on_curve(), square.level > 0, 0 <= step < 4
  claim square.quarter(step).is_on_curve()
}

// A square's cells have their numbers in its stretch of the curve.
pub proof fn numbers_of(square: Square) {
  require square.is_on_curve()
  claim every cell: Cell {
    if square.has(cell) {
      square.start <= number(cell) < square.start + (1 << (2 * square.level))
    }
  }
}

// The square of this level that a cell is in, given its turn and start.
spec fn around(x: Coordinate, y: Coordinate, level: Level, turn: Turn, start: Position) -> Square {
  Square { x: x >> level << level, y: y >> level << level, level, turn, start }
}

proof fn corner_follows(square: Square, x: Coordinate, y: Coordinate) {
  require square.is_aligned(), square.has(Cell { x, y })
  claim square == around(x, y, square.level, square.turn, square.start) by { cases square.level }
}

proof fn descends(x: Coordinate, y: Coordinate, level: Level, turn: Turn, start: Position) {
  require level > 0, around(x, y, level, turn, start).is_on_curve()

  spec step = step_to(turn, (x >> (level - 1)) & 1, (y >> (level - 1)) & 1)
  claim start + (step << (2 * (level - 1))) <= cells.curve_length
  claim around(x, y, level - 1, turn ^ turns[step], start + (step << (2 * (level - 1))))
    .is_on_curve()

  square = around(x, y, level, turn, start)
  quarter_is_on_curve(square, step)
  prove square.has(Cell { x, y }) and square.step_of(Cell { x, y }) == step by { cases level }
  prove square.quarter(step).has(Cell { x, y })
  corner_follows(square.quarter(step), x, y)
}

// No two cells of a square are at the same place in it.
proof fn places_differ(turn: Turn, level: Level, a: Cell, b: Cell) {
  require place_in(turn, level, a) == place_in(turn, level, b)
  require a.x >> level == b.x >> level and a.y >> level == b.y >> level
  decreases level
  claim a == b

  if level > 0 {
    step = step_to(turn, (a.x >> (level - 1)) & 1, (a.y >> (level - 1)) & 1)
    prove step == step_to(turn, (b.x >> (level - 1)) & 1, (b.y >> (level - 1)) & 1) by {
      cases level
    }

    places_differ(turn ^ turns[step], level - 1, a, b)
  }
}

// No two cells have the same number.
pub proof fn numbers_differ(a: Cell, b: Cell) {
  require number(a) == number(b)
  claim a == b

  places_differ(0, grid.levels, a, b)
}
