// Lemmas about where a square is in its tile.
part of area

proof fn quarter_in_tile(square: Square, step: Int, quarter: Square) {
  require square.is_on_curve(), 0 < square.level <= patch.tile_level, 0 <= step < 4
  require quarter == square.quarter(step)

  spec size = 1 << (2 * square.level - 2)
  claim square.is_aligned() and quarter.is_on_curve()
  claim patch.offset_in_tile(quarter.start)
    == patch.offset_in_tile(square.start) + (step << (2 * square.level - 2))

  claim end_in_tile(quarter)
    == patch.offset_in_tile(square.start) + ((step + 1) << (2 * square.level - 2))

  claim end_in_tile(square) == patch.offset_in_tile(square.start) + 4 * size

  curve.quarter_is_on_curve(square, step)
}
