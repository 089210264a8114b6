// Slow and obvious versions for the tests, which share no logic with the program.
import ./cells { Cells }
import ./grid { Rect }

// The textbook way to number a cell along a Hilbert curve.
pub fn number_of(cell_x: Int, cell_y: Int) -> Int {
  var x = cell_x, y = cell_y, number = 0, half = 1 << 23
  while half > 0 {
    (right, down) = (x / half, y / half)
    number += half * half * ((3 * right) ^ down)
    (x, y) = (x % half, y % half)
    if down == 0 {
      if right == 1 { (x, y) = (half - 1 - x, half - 1 - y) }
      (x, y) = (y, x)
    }

    half /= 2
  }

  number
}

// The numbers of those cells in a rectangle that pass a test, in order.
pub fn numbers_where(rect: Rect, keep: fn(Int, Int) -> Bool) -> List<Int> {
  var numbers = List<Int>()
  for y in rect.y..rect.y + rect.height {
    for x in rect.x..rect.x + rect.width {
      if keep(x, y) { numbers.push(number_of(x, y)) }
    }
  }

  numbers.sorted()
}

pub fn numbers_in(cells: Cells) -> List<Int> {
  var numbers = List<Int>()
  for range in cells.ranges {
    for number in range.start..range.end { numbers.push(number) }
  }

  numbers
}

// Places for a test's ground to start, so that it lies across the seams of the curve.
pub table Site | x: Int     | y: Int {
  first_corner | 0          | 0
  block_seam   | 50         | 120
  tile_seam    | 4090       | 8185
  middle       | 8_388_600  | 8_388_603
  last_corner  | 16_777_000 | 16_777_000
}

pub type Small = Int where 0 <= it < 24

// A small rectangle near a site.
pub data Plot { x: Small, y: Small, extra_width: Small, extra_height: Small }

pub fn Plot.at(self, site: Site) -> Rect {
  Rect { x: site.x + @x, y: site.y + @y, width: 1 + @extra_width, height: 1 + @extra_height }
}

// The cells of a rectangle that pass a test.
pub fn cells_where(rect: Rect, keep: fn(Int, Int) -> Bool) -> Cells {
  var cells = Cells()
  for number in numbers_where(rect, keep) { cells.push(number, number + 1) }
  cells
}

// A set of the cells 0 to 15, with a bit for each.
pub fn from_bits(bits: u16) -> Cells {
  var cells = Cells()
  for cell in 0..16 {
    if (bits >> cell) & 1 == 1 { cells.push(cell, cell + 1) }
  }

  cells
}
