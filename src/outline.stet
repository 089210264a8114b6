// Holds a polygon's cells as the edges around them. They're only turned into bits a block at a
// time, and only near an edge, so the work grows with the boundary's length and not with its
// rectangle.
import ./blocks { Rows }
import ./curve { Square }
import ./grid { Cell, Rect, Side }
import ./polygon { Edge, Polygon, edges_west }

// The part of a polygon that's in a rectangle. An edge that passes west of all of it is kept only
// as two flips. Those are rows from which, going south, inside and outside change places. Where two
// such edges meet their flips cancel, so few are left.
pub type Outline { pub readonly bounds: Rect, edges: List<Edge>, flips: List<Int> = [] }

spec fn is_flipped(flips: [Int], cell: Cell) -> Bool { flips.count(y => y <= cell.y) % 2 == 1 }
spec fn is_enclosed(edges: [Edge], cell: Cell) -> Bool { edges_west(edges, cell) % 2 == 1 }

pub spec fn Outline.has(self, cell: Cell) -> Bool {
  opaque

  claim if result { @bounds.has(cell) }

  @bounds.has(cell) and is_enclosed(@edges, cell) != is_flipped(@flips, cell)
}

// Adds a flip, or cancels the last if it's the same.
fn add_flip(edit flips: List<Int>, y: Int) {
  claim every cell: Cell {
    is_flipped(flips, cell) == (is_flipped(old flips, cell) != (y <= cell.y))
  }

  if flips.last() == y { flips.pop() } else { flips.push(y) }
}

fn without_pairs(take flips: List<Int>) -> List<Int> {
  claim every cell: Cell { is_flipped(result, cell) == is_flipped(flips, cell) }

  flips.sort()
  var kept = List<Int>()
  for done, y in flips {
    invariant every cell: Cell { is_flipped(kept, cell) == is_flipped(flips[..done], cell) }

    add_flip(edit kept, y)
  }

  kept
}

// How an edge passes a rectangle's centres: west of none, west of all those in some rows, or
// between them.
type Passage = clear | west(top: Int, bottom: Int) | through

fn passage(edge: Edge, ground: Rect) -> Passage {
  claim every cell: Cell {
    if ground.has(cell) and result is not :through {
      edge.is_west_of(cell) == (result is :west(from, to) and from <= cell.y < to)
    }
  }

  claim if result is :west(from, to) { from < to }

  (top, bottom) = (max(edge.top(), ground.y), min(edge.bottom(), ground.bottom()))
  if top >= bottom { return :clear }

  proof {
    polygon.is_straight(edge, Cell { x: ground.x, y: top }, Cell { x: ground.x, y: bottom - 1 })
    polygon.is_straight(
      edge,
      Cell { x: ground.right() - 1, y: top },
      Cell { x: ground.right() - 1, y: bottom - 1 },
    )
  }

  (first, last) = (edge.column_at(top), edge.column_at(bottom - 1))
  if min(first, last) >= ground.right() { return :clear }
  if max(first, last) <= ground.x { :west(top, bottom) } else { :through }
}

// Returns the part that's in a rectangle, or none if that plainly has no cells.
fn Outline.within(self, ground: Rect) -> Outline? {
  claim every cell: Cell {
    (result is some(part) and part.has(cell)) == (@has(cell) and ground.has(cell))
  }

  bounds = try @bounds.shared_with(ground)
  var edges = List<Edge>(), flips = List<Int>()
  for done, y in @flips {
    invariant every cell: Cell {
      if bounds.has(cell) { is_flipped(flips, cell) == is_flipped(@flips[..done], cell) }
    }

    add_flip(edit flips, y.clamp(bounds.y, bounds.bottom()))
  }

  for done, edge in @edges {
    invariant every cell: Cell {
      if bounds.has(cell) {
        (is_enclosed(edges, cell) != is_flipped(flips, cell))
          == (is_enclosed(@edges[..done], cell) != is_flipped(@flips, cell))
      }
    }

    match passage(edge, bounds) {
      :clear => {}
      :west(top, bottom) => {
        add_flip(edit flips, top)
        add_flip(edit flips, bottom)
      }
      :through => edges.push(edge)
    }
  }

  flips = without_pairs(flips)
  if edges.is_empty() and flips.is_empty() { none } else { Outline { bounds, edges, flips } }
}

fn Outline.runs_through(self, ground: Rect) -> Bool {
  @edges.any(edge => passage(edge, ground) is :through)
}

// Whether it may have a cell in a rectangle.
pub fn Outline.reaches(self, ground: Rect) -> Bool {
  claim every cell: Cell {
    if @has(cell) and ground.has(cell) { result }
  }

  shared = @bounds.shared_with(ground) else return false
  @runs_through(shared) or @within(shared) is not none
}

// Whether it plainly has all of a rectangle's cells.
pub fn Outline.covers(self, ground: Rect) -> Bool {
  claim every cell: Cell {
    if result and ground.has(cell) { @has(cell) }
  }

  if not @bounds.contains(ground) or @runs_through(ground) { return false }
  part = @within(ground) else return false
  part.edges.is_empty() and part.flips == [ground.y, ground.bottom()]
}

// Adds its cells that are in a block.
pub fn Outline.add_to(self, edit rows: Rows, block: Square) {
  require block.level == blocks.level
  claim every cell: Cell {
    if blocks.is_in(block.x, block.y, cell) {
      blocks.in_rows(rows, cell) == (blocks.in_rows(old rows, cell) or @has(cell))
    }
  }

  part = @within(block.rect()) else return
  var inside = blocks.empty, bounded = blocks.empty
  for done, y in part.flips {
    invariant every cell: Cell {
      if blocks.is_in(block.x, block.y, cell) {
        blocks.in_rows(inside, cell) == is_flipped(part.flips[..done], cell)
      }
    }

    flip_south(edit inside, block, y)
  }

  for done, edge in part.edges {
    invariant every cell: Cell {
      if blocks.is_in(block.x, block.y, cell) {
        blocks.in_rows(inside, cell)
          == (is_enclosed(part.edges[..done], cell) != is_flipped(part.flips, cell))
      }
    }

    flip_east(edit inside, block, edge)
  }

  blocks.add_rect(edit bounded, block, part.bounds)
  for k in 0..blocks.side { rows[k] |= inside[k] & bounded[k] }
}

fn flip_south(edit rows: Rows, block: Square, y: Int) {
  claim every cell: Cell {
    if blocks.is_in(block.x, block.y, cell) {
      blocks.in_rows(rows, cell) == (blocks.in_rows(old rows, cell) != (y <= cell.y))
    }
  }

  for k in max(y - block.y, 0)..blocks.side { rows[k] = ~rows[k] }
}

fn flip_east(edit rows: Rows, block: Square, edge: Edge) {
  claim every cell: Cell {
    if blocks.is_in(block.x, block.y, cell) {
      blocks.in_rows(rows, cell) == (blocks.in_rows(old rows, cell) != edge.is_west_of(cell))
    }
  }

  for k in max(edge.top() - block.y, 0)..min(edge.bottom() - block.y, blocks.side) {
    rows[k] = flipped_from(rows[k], edge.column_at(block.y + k) - block.x)
  }
}

inline fn flipped_from(row: u64, column: Int) -> u64 {
  claim every k in 0..64 { has_bit(result, k) == (has_bit(row, k) != (column <= k)) }

  if column < blocks.side { row ^ (u64.max_value() <<% max(column, 0)) } else { row }
}

spec fn any_has(parts: [Outline], cell: Cell) -> Bool {
  any part in parts { part.has(cell) }
}

// Each look at an outline goes through all of its edges and flips. So one that has more than this
// many is divided, but only down to squares of this level, since each part keeps its own copies.
const few_edges = 16
const smallest_level = 8

fn Outline.divide(take self, edit parts: List<Outline>) {
  claim every cell: Cell {
    any_has(parts, cell) == (any_has(old parts, cell) or @has(cell))
  }

  if @edges.size + @flips.size <= few_edges { return parts.push(self) }
  (first, second) = @bounds.split(smallest_level) else return parts.push(self)
  if @within(first) is some(part) { part.divide(edit parts) }
  if @within(second) is some(part) { part.divide(edit parts) }
}

// Unlike `reaches`, this is exact.
fn Outline.has_any_in(self, ground: Rect) -> Bool {
  claim every cell: Cell {
    if @has(cell) and ground.has(cell) { result }
  }

  part = @within(ground) else return false
  if part.bounds.split(blocks.level) is some((first, second)) {
    return part.has_any_in(first) or part.has_any_in(second)
  }

  var rows = blocks.empty
  block = curve.square_at(part.bounds.x, part.bounds.y, blocks.level)
  part.add_to(edit rows, block)
  blocks.has_any(rows)
}

fn have_any_in(parts: [Outline], ground: Rect) -> Bool {
  claim every cell: Cell {
    if any_has(parts, cell) and ground.has(cell) { result }
  }

  parts.any(part => part.has_any_in(ground))
}

// Returns the smallest rectangle around the parts' cells, if they have any. A sharp corner can be
// far from the nearest, so it takes ever narrower strips off each side.
fn around_cells(parts: [Outline]) -> Rect? {
  claim every cell: Cell {
    if any_has(parts, cell) { result is some(rect) and rect.has(cell) }
  }

  var around = (try parts.first()).bounds
  for done, part in parts {
    invariant every i in 0..done { around.contains(parts[i].bounds) }

    around = around.spanning(part.bounds)
  }

  if not have_any_in(parts, around) { return none }

  for level in reverse 0..grid.levels {
    for side in Side.all {
      (strip, rest) = around.peel(side, 1 << level) else continue
      if not have_any_in(parts, strip) { around = rest }
    }
  }

  around
}

// Returns outlines that have the cells that are in any of the polygons. Together their bounds are
// those of the smallest mask of these cells, and there are none if there's no cell.
pub fn of_polygons(polygons: [Polygon]) -> List<Outline> {
  claim every cell: Cell {
    (any part in result { part.has(cell) }) == any each in polygons { each.has(cell) }
  }

  var parts = List<Outline>()
  for done, each in polygons {
    invariant every cell: Cell {
      any_has(parts, cell) == any i in 0..done { polygons[i].has(cell) }
    }

    if each.bounds() is some(bounds) { Outline { bounds, edges: each.edges() }.divide(edit parts) }
  }

  around = around_cells(parts) else return []
  parts.filter_map(part => part.within(around))
}
