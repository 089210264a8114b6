// Holds a polygon's cells as the edges around them. They're only turned into bits a block at a
// time, and only near an edge, so the work grows with the boundary's length and not with its
// rectangle.
import ./blocks { Rows }
import ./curve { Square }
import ./grid { Cell, Rect, Side }
import ./polygon { Edge, Polygon }

// The part of a polygon that's in a rectangle. An edge that passes west of all of it is kept only
// as two flips. Those are rows from which, going south, inside and outside change places. Where two
// such edges meet their flips cancel, so few are left.
pub type Outline { pub readonly bounds: Rect, edges: List<Edge>, flips: List<Int> = [] }

spec fn edges_west(edges: [Edge], cell: Cell) -> Int { edges.count(edge => edge.is_west_of(cell)) }
spec fn flips_north(flips: [Int], cell: Cell) -> Int { flips.count(y => y <= cell.y) }

pub spec fn Outline.has(self, cell: Cell) -> Bool {
  opaque

  claim if result { @bounds.has(cell) }

  @bounds.has(cell) and (edges_west(@edges, cell) + flips_north(@flips, cell)) % 2 == 1
}

// Adds a flip, or cancels the last if it's the same.
fn add_flip(edit flips: List<Int>, y: Int) {
  if flips.last() == y { flips.pop() } else { flips.push(y) }
}

fn without_pairs(take flips: List<Int>) -> List<Int> {
  flips.sort()
  var kept = List<Int>()
  for y in flips { add_flip(edit kept, y) }
  kept
}

// How an edge passes a rectangle's centres: west of none, west of all those in some rows, or
// between them.
type Passage = clear | west(top: Int, bottom: Int) | through

fn passage(edge: Edge, ground: Rect) -> Passage {
  (top, bottom) = (max(edge.top(), ground.y), min(edge.bottom(), ground.bottom()))
  if top >= bottom { return :clear }

  (first, last) = (edge.column_at(top), edge.column_at(bottom - 1))
  if min(first, last) >= ground.right() { return :clear }
  if max(first, last) <= ground.x { :west(top, bottom) } else { :through }
}

// Returns the part that's in a rectangle, or none if that plainly has no cells.
fn Outline.within(self, ground: Rect) -> Outline? {
  bounds = try @bounds.shared_with(ground)
  var edges = List<Edge>(), flips = List<Int>()
  for y in @flips { add_flip(edit flips, y.clamp(bounds.y, bounds.bottom())) }
  for edge in @edges {
    match passage(edge, bounds) {
      :clear => {}
      :west(top, bottom) => {
        add_flip(edit flips, top)
        add_flip(edit flips, bottom)
      }
      :through => edges.push(edge)
    }
  }

  flips = without_pairs(flips)
  if edges.is_empty() and flips.is_empty() { none } else { Outline { bounds, edges, flips } }
}

fn Outline.runs_through(self, ground: Rect) -> Bool {
  @edges.any(edge => passage(edge, ground) is :through)
}

// Whether it may have a cell in a rectangle.
pub fn Outline.reaches(self, ground: Rect) -> Bool {
  shared = @bounds.shared_with(ground) else return false
  @runs_through(shared) or @within(shared) is not none
}

// Whether it plainly has all of a rectangle's cells.
pub fn Outline.covers(self, ground: Rect) -> Bool {
  if not @bounds.contains(ground) or @runs_through(ground) { return false }
  part = @within(ground) else return false
  part.edges.is_empty() and part.flips == [ground.y, ground.bottom()]
}

// Adds its cells that are in a block.
pub fn Outline.add_to(self, edit rows: Rows, block: Square) {
  part = @within(block.rect()) else return
  var inside = blocks.empty, bounded = blocks.empty
  for y in part.flips { flip_south(edit inside, block, y) }
  for edge in part.edges { flip_east(edit inside, block, edge) }
  blocks.add_rect(edit bounded, block, part.bounds)
  for k in 0..blocks.side { rows[k] |= inside[k] & bounded[k] }
}

fn flip_south(edit rows: Rows, block: Square, y: Int) {
  for k in max(y - block.y, 0)..blocks.side { rows[k] = ~rows[k] }
}

fn flip_east(edit rows: Rows, block: Square, edge: Edge) {
  for k in max(edge.top() - block.y, 0)..min(edge.bottom() - block.y, blocks.side) {
    rows[k] = flipped_from(rows[k], edge.column_at(block.y + k) - block.x)
  }
}

inline fn flipped_from(row: u64, column: Int) -> u64 {
  if column < blocks.side { row ^ (u64.max_value() <<% max(column, 0)) } else { row }
}

// Each look at an outline goes through all of its edges and flips. So one that has more than this
// many is divided, but only down to squares of this level, since each part keeps its own copies.
const few_edges = 16
const smallest_level = 8

fn Outline.divide(take self, edit parts: List<Outline>) {
  if @edges.size + @flips.size <= few_edges { return parts.push(self) }
  (first, second) = @bounds.split(smallest_level) else return parts.push(self)
  if @within(first) is some(part) { part.divide(edit parts) }
  if @within(second) is some(part) { part.divide(edit parts) }
}

// Unlike `reaches`, this is exact.
fn Outline.has_any_in(self, ground: Rect) -> Bool {
  part = @within(ground) else return false
  if part.bounds.split(blocks.level) is some((first, second)) {
    return part.has_any_in(first) or part.has_any_in(second)
  }

  var rows = blocks.empty
  part.add_to(edit rows, curve.square_at(part.bounds.x, part.bounds.y, blocks.level))
  blocks.has_any(rows)
}

fn have_any_in(parts: [Outline], ground: Rect) -> Bool {
  parts.any(part => part.has_any_in(ground))
}

// Returns the smallest rectangle around the parts' cells, if they have any. A sharp corner can be
// far from the nearest, so it takes ever narrower strips off each side.
fn around_cells(parts: [Outline]) -> Rect? {
  var around = (try parts.first()).bounds
  for part in parts { around = around.spanning(part.bounds) }
  if not have_any_in(parts, around) { return none }

  for level in reverse 0..grid.levels {
    for side in Side.all {
      (strip, rest) = around.peel(side, 1 << level) else continue
      if not have_any_in(parts, strip) { around = rest }
    }
  }

  around
}

// Returns outlines that have the cells that are in any of the polygons. Together their bounds are
// those of the smallest mask of these cells, and there are none if there's no cell.
pub fn of_polygons(polygons: [Polygon]) -> List<Outline> {
  var parts = List<Outline>()
  for each in polygons {
    if each.bounds() is some(bounds) { Outline { bounds, edges: each.edges() }.divide(edit parts) }
  }

  around = around_cells(parts) else return []
  parts.filter_map(part => part.within(around))
}
