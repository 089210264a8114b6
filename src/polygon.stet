// A field's boundary, and where its edges pass the centres of cells.
import ./grid { Cell, Rect }

// Corners are placed to a hundredth of a cell.
pub const cell_size = 100

pub type Hundredths = Int where 0 <= it <= cell_size * grid.side
pub data Corner { x: Hundredths, y: Hundredths }

pub type Ring = List<Corner> where it.size >= 4 and it[0] == it[it.size - 1]

pub data Polygon { rings: List<Ring> } where rings.size > 0

// Whether a ray that goes west from a cell's centre crosses the edge from a to b. The centre counts
// as a hair further east, and a far smaller one further south, which settles each tie.
pub spec fn is_crossed(a: Corner, b: Corner, cell: Cell) -> Bool {
  opaque

  (x, y) = (100 * cell.x + 50, 100 * cell.y + 50)
  side = (x - a.x) * (b.y - a.y) - (y - a.y) * (b.x - a.x)
  (a.y <= y < b.y and side >= 0) or (b.y <= y < a.y and side <= 0)
}

// The first column or row whose centres are at or after a place.
fn first_centre(from: Int) -> Int { (from - cell_size / 2).ceil_div(cell_size) }

// Returns the cells whose centres are between its furthest corners, if there are any.
pub fn Polygon.bounds(self) -> Rect? {
  var low = @rings[0][0], high = @rings[0][0]
  for ring in @rings {
    for corner in ring {
      low = Corner { x: min(low.x, corner.x), y: min(low.y, corner.y) }
      high = Corner { x: max(high.x, corner.x), y: max(high.y, corner.y) }
    }
  }

  (x, y) = (first_centre(low.x), first_centre(low.y))
  Rect.of(x, y, first_centre(high.x) - x, first_centre(high.y) - y)
}

// It's the same whichever way its ring runs, so neighbors agree on which side a centre is.
pub data Edge { north: Corner, south: Corner } where north.y <= south.y

fn Edge.between(a: Corner, b: Corner) -> Edge {
  if a.y <= b.y { Edge { north: a, south: b } } else { Edge { north: b, south: a } }
}

pub spec fn Edge.is_west_of(self, cell: Cell) -> Bool { is_crossed(@north, @south, cell) }

pub fn Polygon.edges(self) -> List<Edge> {
  var edges = List<Edge>()
  for ring in @rings {
    for i in 1..ring.size { edges.push(Edge.between(ring[i - 1], ring[i])) }
  }

  edges
}

// It passes the centres of the rows from its top up to but not including its bottom.
pub fn Edge.top(self) -> Int { first_centre(@north.y) }
pub fn Edge.bottom(self) -> Int { first_centre(@south.y) }

// The first cell in one of those rows whose centre is on the edge or east of it.
pub fn Edge.column_at(self, y: Int) -> Int {
  require @top() <= y < @bottom()

  down = cell_size * y + cell_size / 2 - @north.y
  first_centre(@north.x + (down * (@south.x - @north.x)).ceil_div(@south.y - @north.y))
}
