// A field's boundary, and where its edges pass the centres of cells.
part proofs/polygon

import ./grid { Cell, Rect }

// Corners are placed to a hundredth of a cell.
pub const cell_size = 100

pub type Hundredths = Int where 0 <= it <= cell_size * grid.side
pub data Corner { x: Hundredths, y: Hundredths }

pub type Ring = List<Corner> where it.size >= 4 and it[0] == it[it.size - 1]

pub data Polygon { rings: List<Ring> } where rings.size > 0

// For a line that runs south from a to b, this is above 0 if a cell's centre is east of it.
spec fn side_of(a: Corner, b: Corner, cell: Cell) -> Int {
  (100 * cell.x + 50 - a.x) * (b.y - a.y) - (100 * cell.y + 50 - a.y) * (b.x - a.x)
}

// Whether a ray that goes west from a cell's centre crosses the edge from a to b. The centre counts
// as a hair further east, and a far smaller one further south, which settles each tie.
pub spec fn is_crossed(a: Corner, b: Corner, cell: Cell) -> Bool {
  opaque

  (y, side) = (100 * cell.y + 50, side_of(a, b, cell))
  (a.y <= y < b.y and side >= 0) or (b.y <= y < a.y and side <= 0)
}

// How many times that ray crosses the path through the first few corners.
pub spec fn crossings(path: [Corner], count: Int, cell: Cell) -> Int {
  decreases count
  claim result >= 0

  if count < 2 or count > path.size { return 0 }
  crossings(path, count - 1, cell) + Int(is_crossed(path[count - 2], path[count - 1], cell))
}

spec fn ring_crossings(rings: [Ring], cell: Cell) -> Int {
  rings.sum(ring => crossings(ring, ring.size, cell))
}

pub spec fn Polygon.has(self, cell: Cell) -> Bool {
  opaque

  ring_crossings(@rings, cell) % 2 == 1
}

// The first column or row whose centres are at or after a place.
fn first_centre(from: Int) -> Int { (from - cell_size / 2).ceil_div(cell_size) }

// Returns the cells whose centres are between its furthest corners, if there are any.
pub fn Polygon.bounds(self) -> Rect? {
  claim every cell: Cell {
    if @has(cell) { result is some(rect) and rect.has(cell) }
  }

  var low = @rings[0][0], high = @rings[0][0]
  for ring in @rings {
    for corner in ring {
      low = Corner { x: min(low.x, corner.x), y: min(low.y, corner.y) }
      high = Corner { x: max(high.x, corner.x), y: max(high.y, corner.y) }
    }
  }

  // A ray from outside leaves each ring as often as it enters.
  prove every cell: Cell {
    if not is_between(cell, low, high) { not @has(cell) }
  } by {
    if not is_between(cell, low, high) { are_crossed_evenly(@rings, low, high, cell) }
  }

  (x, y) = (first_centre(low.x), first_centre(low.y))
  Rect.of(x, y, first_centre(high.x) - x, first_centre(high.y) - y)
}

// It's the same whichever way its ring runs, so neighbors agree on which side a centre is.
pub data Edge { north: Corner, south: Corner } where north.y <= south.y

fn Edge.between(a: Corner, b: Corner) -> Edge {
  claim every cell: Cell { result.is_west_of(cell) == is_crossed(a, b, cell) }

  if a.y <= b.y { Edge { north: a, south: b } } else { Edge { north: b, south: a } }
}

pub spec fn Edge.is_west_of(self, cell: Cell) -> Bool { is_crossed(@north, @south, cell) }

pub spec fn edges_west(edges: [Edge], cell: Cell) -> Int {
  edges.count(edge => edge.is_west_of(cell))
}

pub fn Polygon.edges(self) -> List<Edge> {
  claim every cell: Cell { @has(cell) == (edges_west(result, cell) % 2 == 1) }

  var edges = List<Edge>()
  for done, ring in @rings {
    invariant every cell: Cell {
      edges_west(edges, cell) == ring_crossings(@rings[..done], cell)
    }

    for i in 1..ring.size {
      invariant every cell: Cell {
        edges_west(edges, cell) == ring_crossings(@rings[..done], cell) + crossings(ring, i, cell)
      }

      edges.push(Edge.between(ring[i - 1], ring[i]))
    }
  }

  edges
}

// It passes the centres of the rows from its top up to but not including its bottom.
pub fn Edge.top(self) -> Int { first_centre(@north.y) }
pub fn Edge.bottom(self) -> Int { first_centre(@south.y) }

// The first cell in one of those rows whose centre is on the edge or east of it.
pub fn Edge.column_at(self, y: Int) -> Int {
  require @top() <= y < @bottom()
  claim every cell: Cell {
    if cell.y == y { @is_west_of(cell) == (result <= cell.x) }
  }

  down = cell_size * y + cell_size / 2 - @north.y
  across = (down * (@south.x - @north.x)).ceil_div(@south.y - @north.y)

  // Centres are at whole hundredths, so rounding up to one moves the edge past none of them.
  prove every cell: Cell {
    if cell.y == y {
      @is_west_of(cell) == (@north.x + across <= 100 * cell.x + 50)
    }
  }

  first_centre(@north.x + across)
}

// Neighbors agree about an edge, even if they run opposite ways, or only one has a corner partway
// along it.
pub proof fn neighbors_agree(a: Corner, partway: Corner, b: Corner, cell: Cell) {
  require (partway.x - a.x) * (b.y - a.y) == (partway.y - a.y) * (b.x - a.x)
  require min(a.y, b.y) <= partway.y <= max(a.y, b.y)
  claim Int(is_crossed(a, b, cell))
    == Int(is_crossed(b, partway, cell)) + Int(is_crossed(partway, a, cell))

  spec (whole, first, second) =
    (side_of(a, b, cell), side_of(partway, a, cell), side_of(b, partway, cell))
  prove first * (b.y - a.y) == whole * (a.y - partway.y)
  prove second * (b.y - a.y) == whole * (partway.y - b.y)
}

// If two fields have some land's edges between them, and both have those of a cut, then each of the
// land's cells is in just one of them.
pub proof fn divides(land: Polygon, one: Polygon, other: Polygon, cut: [Edge], cell: Cell) {
  claim if is_permutation(one.edges() + other.edges(), land.edges() + cut + cut)
      and land.has(cell) {
    one.has(cell) != other.has(cell)
  }
}
