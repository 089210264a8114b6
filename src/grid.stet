// The ground, as a flat grid of cells. x grows to the east and y to the south, as in a picture.

pub const levels = 24
pub const side = 1 << levels

pub type Coordinate = Int where 0 <= it < side
pub type Length = Int where 1 <= it <= side

// Claims are about one cell at a time, though the code never is.
pub data Cell { x: Coordinate, y: Coordinate }

// A rectangle of cells. It's written as X,Y,WxH, where X,Y is its top left cell.
pub data Rect { x: Coordinate, y: Coordinate, width: Length, height: Length }
  where x + width <= side and y + height <= side

// Returns none if the rectangle is empty or leaves the grid.
pub fn Rect.of(x: Int, y: Int, width: Int, height: Int) -> Rect? {
  if not (0 <= x < side and 1 <= width <= side - x) { return none }
  if not (0 <= y < side and 1 <= height <= side - y) { return none }
  Rect { x, y, width, height }
}

pub Rect is Shown {
  fn text(self) -> Text { "{@x},{@y},{@width}x{@height}" }
}

pub Rect is FromText {
  misfit = "must be like 100,200,30x20, with at least one cell, on a grid of 16777216x16777216"

  fn read(text: Str) -> Rect? {
    (corner, size) = text.cut_last(',')
    (x, y) = try parse_pair(corner, ',')
    (width, height) = try parse_pair(try size, 'x')
    Rect.of(x, y, width, height)
  }
}

// Reads two whole numbers with a separator between them.
pub fn parse_pair(text: [u8], separator: u8) -> (Int, Int)? {
  (first, some(second)) = text.cut(separator) else return none
  (try first.parse_digits(10), try second.parse_digits(10))
}

// These two are just outside the rectangle.
pub fn Rect.right(self) -> Int { @x + @width }
pub fn Rect.bottom(self) -> Int { @y + @height }

pub spec fn Rect.has(self, cell: Cell) -> Bool {
  @x <= cell.x < @x + @width and @y <= cell.y < @y + @height
}

pub fn Rect.overlaps(self, other: Rect) -> Bool {
  @x < other.right() and other.x < @right() and @y < other.bottom() and other.y < @bottom()
}

pub fn Rect.contains(self, other: Rect) -> Bool {
  @x <= other.x and other.right() <= @right() and @y <= other.y and other.bottom() <= @bottom()
}

pub fn Rect.shared_with(self, other: Rect) -> Rect? {
  (x, y) = (max(@x, other.x), max(@y, other.y))
  Rect.of(x, y, min(@right(), other.right()) - x, min(@bottom(), other.bottom()) - y)
}

// Returns the smallest rectangle that contains both.
pub fn Rect.spanning(self, other: Rect) -> Rect {
  claim result.contains(self) and result.contains(other)

  (x, y) = (min(@x, other.x), min(@y, other.y))
  Rect { x, y, width: max(@right(), other.right()) - x, height: max(@bottom(), other.bottom()) - y }
}

// Returns the smallest rectangle around this one whose sides are all at multiples of `step`.
pub fn Rect.aligned(self, step: Length) -> Rect {
  require step.is_power_of_two()

  (x, y) = (@x & ~(step - 1), @y & ~(step - 1))
  Rect { x, y, width: @right().round_up(step) - x, height: @bottom().round_up(step) - y }
}

pub type Side = west | east | north | south

// Returns the strip along one side and then the rest, or none if the strip would be all of it.
pub fn Rect.peel(self, along: Side, depth: Length) -> (Rect, Rect)? {
  claim if result is some((strip, rest)) {
    every cell: Cell { @has(cell) == (strip.has(cell) or rest.has(cell)) }
  }

  (width, height) = (@width - depth, @height - depth)
  match along {
    :west if width > 0 => (Rect { ..self, width: depth }, Rect { ..self, x: @x + depth, width })
    :east if width > 0 => (Rect { ..self, x: @x + width, width: depth }, Rect { ..self, width })
    :north if height > 0 => (Rect { ..self, height: depth }, Rect { ..self, y: @y + depth, height })
    :south if height > 0 =>
      (Rect { ..self, y: @y + height, height: depth }, Rect { ..self, height })
    else => none
  }
}

// Cuts a rectangle in two, where the largest of the grid's squares meet inside it. Returns none if
// it's all in one square that's 2^level cells wide.
pub fn Rect.split(self, level: Int) -> (Rect, Rect)? {
  require 0 <= level <= levels
  claim if result is some((first, second)) {
    every cell: Cell { @has(cell) == (first.has(cell) or second.has(cell)) }
  }

  claim if result is none {
    @x >> level == (@right() - 1) >> level and @y >> level == (@bottom() - 1) >> level
  }

  (east, south) = (@right() - 1, @bottom() - 1)
  if @x >> level == east >> level and @y >> level == south >> level { return none }

  (across, down) = (@x ^ east, @y ^ south)
  seam_level = max(across, down).bit_width() - 1
  halves = if across > down {
    @peel(:west, (east >> seam_level << seam_level) - @x)
  } else {
    @peel(:north, (south >> seam_level << seam_level) - @y)
  }

  halves else panic("the seam is inside the rectangle")
}

test "a rectangle reads back from its text" (rect: Rect) { expect Rect.read("{rect}") == rect }

test "a rectangle has to have cells, and be on the grid" {
  expect Rect.read("16777215,0,1x16777216") == Rect { x: side - 1, y: 0, width: 1, height: side }
  bad = each(
    "",
    "1,2",
    "1,2,3",
    "1,2,0x1",
    "-1,0,1x1",
    "16777215,0,2x1",
    "0,1,1x16777216",
    "0,0,1x99999999999999999999",
    "1,2,3,4x5",
  )
  expect Rect.read(bad) is none
}
