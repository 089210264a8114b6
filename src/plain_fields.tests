// The rule for which cells a field has, a cell at a time, and boundaries to try it on.
import random
import ./grid { Rect }
import ./pbm { Mask }
import ./polygon { Corner, Polygon, Ring }

// Unlike the program's, this ray goes north. It starts a hair east of the centre, so it meets no
// corner, and is only on an edge if that's level. Then the smaller hair puts it to the south.
fn is_crossed(a: Corner, b: Corner, x: Int, y: Int) -> Bool {
  (west, east) = if a.x < b.x { (a, b) } else { (b, a) }
  if not (west.x <= x < east.x) { return false }
  south_by = i128(y - west.y) * (east.x - west.x) - i128(x - west.x) * (east.y - west.y)
  south_by > 0 or (south_by == 0 and east.y <= west.y)
}

pub fn has(polygons: [Polygon], x: Int, y: Int) -> Bool {
  polygons.any(each => {
    var crossings = 0
    for ring in each.rings {
      for i in 1..ring.size {
        crossings += Int(is_crossed(ring[i - 1], ring[i], 100 * x + 50, 100 * y + 50))
      }
    }

    crossings % 2 == 1
  })
}

// A field's cells in a rectangle, column by column.
pub fn cells_in(polygons: [Polygon], ground: Rect) -> List<(Int, Int)> {
  var cells = List<(Int, Int)>()
  for x in ground.x..ground.right() {
    for y in ground.y..ground.bottom() {
      if has(polygons, x, y) { cells.push((x, y)) }
    }
  }

  cells
}

pub fn bounds_of(cells: [(Int, Int)]) -> Rect? {
  (xs, ys) = (cells.map(cell => cell.0), cells.map(cell => cell.1))
  (x, y) = (try xs.min(), try ys.min())
  Rect { x, y, width: (try xs.max()) - x + 1, height: (try ys.max()) - y + 1 }
}

// The smallest mask of some cells, if there are any.
pub fn mask_of(cells: [(Int, Int)]) -> Mask? {
  bounds = try bounds_of(cells)
  stride = (bounds.width + 7) / 8
  var rows = List.filled(stride * bounds.height, u8(0))
  for (x, y) in cells {
    rows[(y - bounds.y) * stride + (x - bounds.x) / 8] |= u8(0x80) >> ((x - bounds.x) % 8)
  }

  Mask { bounds, date: none, rows }
}

pub fn ring_of(corners: [Corner]) -> Ring { corners + corners[..1] }

// Most are on the centres or the sides of cells, so that edges often pass through centres.
pub fn any_corner(ground: Rect, edit rng: random.Rng) -> Corner {
  step = [50, 50, 100, 1][rng.below(4)]
  x = 100 * ground.x + step * rng.between(0, 100 * ground.width / step)
  Corner { x, y: 100 * ground.y + step * rng.between(0, 100 * ground.height / step) }
}

// It may cross itself, repeat a corner, and have level or upright edges.
fn any_ring(ground: Rect, edit rng: random.Rng) -> Ring {
  var corners: List<Corner> = [any_corner(ground, edit rng)]
  for i in 0..[2, 2, 3, 5, 20][rng.below(5)] {
    (last, next) = (corners[i], any_corner(ground, edit rng))
    corners.push(Corner {
      x: if rng.below(5) == 0 { last.x } else { next.x },
      y: if rng.below(5) == 0 { last.y } else { next.y },
    })
  }

  ring_of(corners)
}

pub fn any_polygons(ground: Rect, edit rng: random.Rng) -> List<Polygon> {
  List.filled_by(rng.between(1, 2), _ => {
    Polygon { rings: List.filled_by(rng.between(1, 2), _ => any_ring(ground, edit rng)) }
  })
}

fn decimal(number: Int) -> Text { "{number / 100}.{(number % 100).zero_pad(2)}" }

fn bracketed(items: [Text], gap: Str) -> Text {
  "{gap}({gap}{items.join("{gap},{gap}")}{gap}){gap}"
}

// What follows POLYGON, with a gap around each bracket and comma.
pub fn polygon_text(each: Polygon, gap: Str) -> Text {
  rings = each.rings.map(ring => ring.map(at => "{decimal(at.x)} {gap}{decimal(at.y)}"))
  bracketed(rings.map(corners => bracketed(corners, gap)), gap)
}

pub fn multipolygon_text(polygons: [Polygon], gap: Str) -> Text {
  bracketed(polygons.map(each => polygon_text(each, gap)), gap)
}
