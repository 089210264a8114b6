import ./plain

test "the first sixteen cells, worked by hand" {
  expected = [[0, 1, 14, 15], [3, 2, 13, 12], [4, 7, 8, 11], [5, 6, 9, 10]]
  (x, y) = (each(0..4), each(0..4))
  expect number_of(x, y) == expected[y][x]
}

test "a cell has the textbook's number" (x: Coordinate, y: Coordinate) {
  expect number_of(x, y) == plain.number_of(x, y)
}

test "the next cell along the curve is a neighbor" (x: Coordinate, y: Coordinate) {
  next = number_of(x, y) + 1
  neighbors = [(x - 1, y), (x + 1, y), (x, y - 1), (x, y + 1)]
  expect next == cells.curve_length
    or neighbors.any(
      ((near_x, near_y)) => Rect.of(near_x, near_y, 1, 1) is some(near)
        and number_of(near.x, near.y) == next
    )
}

test "the square that a cell is in is the one that quartering finds" (
  x: Coordinate,
  y: Coordinate,
) {
  cell = Rect { x, y, width: 1, height: 1 }
  var square = whole_grid
  while square.level > 0 {
    quarters = List.filled_by(4, step => square.quarter(step))
    square = quarters.first_where(quarter => quarter.rect().contains(cell)) else panic("lost")
    expect square_at(x, y, square.level) == square
  }
}
