// Slow and obvious versions for the tests, which share no logic with the program.
import random
import ./cells { CellRanges }
import ./grid { Rect }
import ./pbm { Mask }

// The textbook way to number a cell along a Hilbert curve.
pub fn number_of(cell_x: Int, cell_y: Int) -> Int {
  var x = cell_x, y = cell_y, number = 0, half = 1 << 23
  while half > 0 {
    (right, down) = (x / half, y / half)
    number += half * half * ((3 * right) ^ down)
    (x, y) = (x % half, y % half)
    if down == 0 {
      if right == 1 { (x, y) = (half - 1 - x, half - 1 - y) }
      (x, y) = (y, x)
    }

    half /= 2
  }

  number
}

// The textbook way back, from a number to its cell.
pub fn cell_of(number: Int) -> (Int, Int) {
  var x = 0, y = 0
  for level in 0..24 {
    (half, step) = (1 << level, (number >> (2 * level)) % 4)
    (right, down) = (step / 2, (step ^ (step / 2)) % 2)
    if down == 0 {
      if right == 1 { (x, y) = (half - 1 - x, half - 1 - y) }
      (x, y) = (y, x)
    }

    (x, y) = (x + half * right, y + half * down)
  }

  (x, y)
}

// Divides a set into squares, each of which is one stretch of the curve.
fn squares_of(cells: CellRanges) -> List<Rect> {
  var squares = List<Rect>()
  for range in cells.ranges {
    var start: Int = range.start
    while start < range.end {
      var side = 1
      while start % (4 * side * side) == 0 and start + 4 * side * side <= range.end { side *= 2 }
      (x, y) = cell_of(start)
      squares.push(Rect { x: x - x % side, y: y - y % side, width: side, height: side })
      start += side * side
    }
  }

  squares
}

// Returns a mask with just these cells, and a margin of cloud. The bits that pad its rows are set.
pub fn mask_of(cells: CellRanges, margin: Int) -> Mask {
  squares = squares_of(cells)
  var tight = squares[0]
  for square in squares { tight = tight.spanning(square) }
  (x, y) = (max(tight.x - margin, 0), max(tight.y - margin, 0))
  (right, bottom) = (min(tight.right() + margin, 1 << 24), min(tight.bottom() + margin, 1 << 24))
  bounds = Rect { x, y, width: right - x, height: bottom - y }

  stride = (bounds.width + 7) / 8
  var rows = List.filled(stride * bounds.height, u8(0))
  for row in 0..bounds.height {
    set_bits(edit rows[row * stride..], bounds.width, 8 * stride)
  }

  for square in squares {
    for row in square.y - y..square.bottom() - y {
      set_bits(edit rows[row * stride..], square.x - x, square.right() - x)
    }
  }

  Mask { bounds, date: none, rows }
}

fn set_bits(edit row: [u8], from: Int, to: Int) {
  var bit = from
  while bit < to {
    count = if bit % 8 == 0 and bit + 8 <= to { 8 } else { 1 }
    row[bit / 8] |= if count == 8 { 0xff } else { u8(0x80) >> (bit % 8) }
    bit += count
  }
}

// The parts that masks are traced in. Each is one stretch of the curve, with this many cells.
pub table Part | cell_count: Int {
  chip         | 64
  block        | 64 * 64
  square       | 256 * 256
  tile         | 4096 * 4096
}

// The cells between the first two of these numbers, the next two, and so on.
pub fn cells_between(edges: [Int]) -> CellRanges {
  var cells = CellRanges()
  for pair in edges.chunks(2) { cells.push(pair[0], pair[1]) }
  cells
}

// A few ranges near where two parts meet. Most start and end at or beside the end of some part.
pub fn ranges_at_seam(part: Part, edit rng: random.Rng) -> CellRanges {
  seam = (1 << 24) * rng.between(1, (1 << 24) - 2) + part.cell_count * rng.below(256) % (1 << 24)
  var edges = Set<Int>()
  count = 2 * rng.between(1, 6)
  while edges.size < count {
    var edge = seam + Part.square.cell_count * rng.between(-2, 2)
    for (size, per_part) in [(Part.block.cell_count, 16), (Part.chip.cell_count, 64), (1, 64)] {
      edge += size * [0, 0, 0, 1, -1, rng.below(per_part)][rng.below(6)]
    }

    edges.add(edge)
  }

  cells_between(edges.keys().sorted())
}

// The numbers of those cells in a rectangle that pass a test, in order.
pub fn numbers_where(rect: Rect, keep: fn(Int, Int) -> Bool) -> List<Int> {
  var numbers = List<Int>()
  for y in rect.y..rect.y + rect.height {
    for x in rect.x..rect.x + rect.width {
      if keep(x, y) { numbers.push(number_of(x, y)) }
    }
  }

  numbers.sorted()
}

pub fn numbers_in(cells: CellRanges) -> List<Int> {
  var numbers = List<Int>()
  for range in cells.ranges {
    for number in range.start..range.end { numbers.push(number) }
  }

  numbers
}

// Places for a test's ground to start, so that it lies across the seams of the curve.
pub table Site | x: Int     | y: Int {
  first_corner | 0          | 0
  block_seam   | 50         | 120
  tile_seam    | 4090       | 8185
  middle       | 8_388_600  | 8_388_603
  last_corner  | 16_777_000 | 16_777_000
}

pub type Small = Int where 0 <= it < 24

// A small rectangle near a site.
pub data SmallRect { x: Small, y: Small, extra_width: Small, extra_height: Small }

pub fn SmallRect.at(self, site: Site) -> Rect {
  Rect { x: site.x + @x, y: site.y + @y, width: 1 + @extra_width, height: 1 + @extra_height }
}

// The cells of a rectangle that pass a test.
pub fn cells_where(rect: Rect, keep: fn(Int, Int) -> Bool) -> CellRanges {
  var cells = CellRanges()
  for number in numbers_where(rect, keep) { cells.push(number, number + 1) }
  cells
}

// A set of the cells 0 to 15, with a bit for each.
pub fn from_bits(bits: u16) -> CellRanges {
  var cells = CellRanges()
  for cell in 0..16 {
    if (bits >> cell) & 1 == 1 { cells.push(cell, cell + 1) }
  }

  cells
}
