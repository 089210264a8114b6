// Turns ranges along the curve back into rectangles on the ground.
//
// It goes down through the squares until they're wholly in or out. On the way back up, it joins
// rectangles that share a whole side, so cells that form one rectangle always come out as one.
import ./cells { Cells, Range }
import ./curve { Square }
import ./grid { Rect }

// `open` has the rectangles that touch the edge of a finished square, and so may still grow.
type Walk { rest: [Range], open: List<Rect> = [], done: List<Rect> = [] }

// Returns rectangles that hold just these cells and don't overlap, from north to south.
pub fn of(cells: Cells) -> List<Rect> {
  var walk = Walk { rest: cells.ranges }
  walk.visit(curve.whole_grid)

  var rects = take walk.done
  rects.extend(walk.open)
  rects.sort_by_int(by_row)
  rects
}

fn by_row(rect: Rect) -> Int { rect.y * grid.side + rect.x }
fn by_column(rect: Rect) -> Int { rect.x * grid.side + rect.y }

inline fn Walk.visit(edit self, square: Square) {
  range = @rest.first() else return
  if range.start >= square.end() { return }
  if range.start > square.start or range.end < square.end() { return @visit_quarters(square) }

  @open.push(square.rect())
  if range.end == square.end() { @rest = @rest[1..] }
}

fn Walk.visit_quarters(edit self, square: Square) {
  first = @open.size
  for step in 0..4 { @visit(square.quarter(step)) }
  if @open.size - first < 2 { return }

  join_neighbors(edit @open, first, by_row, joined_across)
  join_neighbors(edit @open, first, by_column, joined_down)

  var kept = first
  for i in first..@open.size {
    rect = @open[i]
    if touches_edge(rect, square.rect()) {
      @open[kept] = rect
      kept += 1
    } else {
      @done.push(rect)
    }
  }

  @open.truncate(kept)
}

// Sorts the rectangles from `first` on, and joins each to the one before it if it can.
inline fn join_neighbors(
  edit rects: List<Rect>,
  first: Int,
  key: fn(Rect) -> Int,
  joined: fn(Rect, Rect) -> Rect?,
) {
  rects[first..].sort_by(key)
  var last = first
  for i in first + 1..rects.size {
    if joined(rects[last], rects[i]) is some(both) {
      rects[last] = both
    } else {
      last += 1
      rects[last] = rects[i]
    }
  }

  rects.truncate(last + 1)
}

fn joined_across(west: Rect, east: Rect) -> Rect? {
  if west.right() != east.x or west.y != east.y or west.height != east.height { return none }
  Rect { ..west, width: west.width + east.width }
}

fn joined_down(north: Rect, south: Rect) -> Rect? {
  if north.bottom() != south.y or north.x != south.x or north.width != south.width { return none }
  Rect { ..north, height: north.height + south.height }
}

fn touches_edge(rect: Rect, outer: Rect) -> Bool {
  rect.x == outer.x
    or rect.y == outer.y
    or rect.right() == outer.right()
    or rect.bottom() == outer.bottom()
}
