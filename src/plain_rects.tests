// The plain way to turn ranges along the curve into rectangles, which the program has to match.
//
// It goes down through the squares until they're wholly in or out, or are chips, which it cuts up
// as bits. On the way back up, it joins rectangles that share a whole side, so cells that form one
// rectangle always come out as one.
import random
import ./cells { CellRanges, Range }
import ./curve { Square }
import ./grid { Rect }
import ./plain { Site, SmallRect }

// `open` has the rectangles that touch the edge of a finished square, and so may still grow.
type Walk { rest: [Range], open: List<Rect> = [], done: List<Rect> = [] }

// Returns rectangles that hold just these cells and don't overlap, from north to south.
pub fn of(cells: CellRanges) -> List<Rect> {
  var walk = Walk { rest: cells.ranges }
  walk.visit(curve.whole_grid)

  var rects = take walk.done
  rects.extend(walk.open)
  rects.sort_by_int(by_row)
  rects
}

fn by_row(rect: Rect) -> Int { rect.y * grid.side + rect.x }
fn by_column(rect: Rect) -> Int { rect.x * grid.side + rect.y }

inline fn Walk.visit(edit self, square: Square) {
  range = @rest.first() else return
  if range.start >= square.end() { return }
  if range.start <= square.start and square.end() <= range.end {
    @open.push(square.rect())
    if range.end == square.end() { @rest = @rest[1..] }
  } else if square.level == curve.chip_level {
    @visit_chip(square)
  } else {
    @visit_quarters(square)
  }
}

// For each turn and each count from 0 to 64, that many of a chip's first cells along the curve. The
// cell at x,y is bit 8 * y + x.
const first_cells: List<u64> = List.filled_by(4 * 65, i => {
  curve.visits[i / 65][..i % 65].sum(cell => u64(1) << (8 * cell.y + cell.x))
})

fn Walk.visit_chip(edit self, chip: Square) {
  var bits = u64(0)
  while @rest.first() is some(range) and range.start < chip.end() {
    from = max(range.start - chip.start, 0)
    to = min(range.end - chip.start, 64)
    bits |= first_cells[65 * chip.turn + to] ^ first_cells[65 * chip.turn + from]
    if range.end > chip.end() { break }
    @rest = @rest[1..]
  }

  // Takes the first run of cells that's left, along with as many rows below as have all of it.
  while bits != 0 {
    corner = bits.trailing_zeros()
    width = min((~(bits >> corner)).trailing_zeros(), 8 - corner % 8)
    var row = ((u64(1) << width) - 1) << corner, height = 0
    while row != 0 and bits & row == row {
      bits ^= row
      row = row <<% 8
      height += 1
    }

    @open.push(Rect { x: chip.x + corner % 8, y: chip.y + corner / 8, width, height })
  }
}

fn Walk.visit_quarters(edit self, square: Square) {
  first = @open.size
  for step in 0..4 { @visit(square.quarter(step)) }
  if @open.size - first < 2 { return }

  join_neighbors(edit @open, first, by_row, joined_across)
  join_neighbors(edit @open, first, by_column, joined_down)

  var kept = first
  for i in first..@open.size {
    rect = @open[i]
    if touches_edge(rect, square.rect()) {
      @open[kept] = rect
      kept += 1
    } else {
      @done.push(rect)
    }
  }

  @open.truncate(kept)
}

// Sorts the rectangles from `first` on, and joins each to the one before it if it can.
inline fn join_neighbors(
  edit rects: List<Rect>,
  first: Int,
  key: fn(Rect) -> Int,
  joined: fn(Rect, Rect) -> Rect?,
) {
  rects[first..].sort_by(key)
  var last = first
  for i in first + 1..rects.size {
    if joined(rects[last], rects[i]) is some(both) {
      rects[last] = both
    } else {
      last += 1
      rects[last] = rects[i]
    }
  }

  rects.truncate(last + 1)
}

fn joined_across(west: Rect, east: Rect) -> Rect? {
  if west.right() != east.x or west.y != east.y or west.height != east.height { return none }
  Rect { ..west, width: west.width + east.width }
}

fn joined_down(north: Rect, south: Rect) -> Rect? {
  if north.bottom() != south.y or north.x != south.x or north.width != south.width { return none }
  Rect { ..north, height: north.height + south.height }
}

fn touches_edge(rect: Rect, outer: Rect) -> Bool {
  rect.x == outer.x
    or rect.y == outer.y
    or rect.right() == outer.right()
    or rect.bottom() == outer.bottom()
}

// The way back, from a rectangle to its ranges.
pub fn cells_of(rect: Rect) -> CellRanges {
  var cells = CellRanges()
  cover(curve.whole_grid, rect, edit cells)
  cells
}

fn cover(square: Square, rect: Rect, edit cells: CellRanges) {
  if rect.contains(square.rect()) {
    cells.push(square.start, square.end())
  } else if rect.overlaps(square.rect()) {
    for step in 0..4 { cover(square.quarter(step), rect, edit cells) }
  }
}

test "a rectangle's ranges hold just its cells" (site: Site, spot: SmallRect) {
  rect = spot.at(site)
  expect plain.numbers_in(cells_of(rect)) == plain.numbers_where(rect, (_, _) => true)
}

test "the whole grid is one range" {
  expect cells_of(curve.whole_grid.rect()).ranges == [Range { start: 0, end: cells.curve_length }]
}

test "the rectangles hold each cell once" (site: Site, spot: SmallRect, seed: Int, tenths: u8) {
  var rng = random.new(seed), cells = CellRanges()
  numbers = plain.numbers_where(spot.at(site), (_, _) => rng.below(10) < tenths % 11)
  for number in numbers { cells.push(number, number + 1) }
  expect of(cells).flat_map(rect => plain.numbers_where(rect, (_, _) => true)).sorted() == numbers
}

test "a rectangle comes back as one" (site: Site, spot: SmallRect) {
  expect of(cells_of(spot.at(site))) == [spot.at(site)]
}

test "the whole grid comes back as one rectangle" {
  expect of(cells_of(curve.whole_grid.rect())) == [curve.whole_grid.rect()]
}
