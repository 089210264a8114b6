import random
import ./plain { Site }
import ./plain_fields { any_corner, any_polygons, ring_of }
import ./polygon { Corner }

// Some outlines' cells in the blocks around a rectangle, column by column.
fn cells_around(outlines: [Outline], ground: Rect) -> List<(Int, Int)> {
  around = ground.aligned(blocks.side)
  var cells = List<(Int, Int)>()
  for x in around.x..around.right() by blocks.side {
    for y in around.y..around.bottom() by blocks.side {
      block = curve.square_at(x, y, blocks.level)
      var rows = blocks.empty
      for each in outlines { each.add_to(edit rows, block) }
      expect rows == blocks.empty or outlines.any(each => each.reaches(block.rect()))
      expect rows == blocks.full or not outlines.any(each => each.covers(block.rect()))
      for k in 0..blocks.cell_count {
        if (rows[k / 64] >> (k % 64)) & 1 == 1 { cells.push((x + k % 64, y + k / 64)) }
      }
    }
  }

  cells.sorted()
}

// The long ones are divided. At the last site, each ends where the grid does.
table Frame | width: Int | height: Int {
  tiny      | 3          | 3
  small     | 20         | 17
  blocks    | 150        | 140
  wide      | 700        | 9
  tall      | 9          | 700
}

fn Frame.at(self, site: Site) -> Rect {
  (x, y) = if site is :last_corner {
    (grid.side - @width, grid.side - @height)
  } else {
    (site.x, site.y)
  }

  Rect { x, y, width: @width, height: @height }
}

fn span_of(outlines: [Outline]) -> Rect? {
  var span = (try outlines.first()).bounds
  for each in outlines { span = span.spanning(each.bounds) }
  span
}

test "outlines have the rule's cells, and the least bounds" (site: Site, frame: Frame, seed: Int) {
  set_time_limit(120s)
  var rng = random.new(seed)
  ground = frame.at(site)
  polygons = any_polygons(ground, edit rng)
  (outlines, cells) = (of_polygons(polygons), plain_fields.cells_in(polygons, ground))
  expect cells_around(outlines, ground) == cells
  expect span_of(outlines) == plain_fields.bounds_of(cells)
}

fn shape_of(corners: [Corner]) -> List<Polygon> { [Polygon { rings: [ring_of(corners)] }] }

test "outlines have just the rule's cells along edges that cross the whole grid" (seed: Int) {
  var rng = random.new(seed)
  far = 100 * grid.side

  // These pass through centres, or miss them by as little as a billionth of a cell.
  (a, b, c, d) = (rng.below(2), rng.below(2), rng.below(2), rng.below(2))
  is_rising = rng.below(2) == 0
  polygons = shape_of([
    Corner { x: a, y: if is_rising { far - b } else { b } },
    Corner { x: far - c, y: if is_rising { d } else { far - d } },
    Corner { x: far, y: if is_rising { far } else { 0 } },
  ])

  for x in [0, grid.side / 2 - 1, grid.side / 2, rng.below(grid.side), grid.side - 1] {
    ground = curve.square_at(x, if is_rising { grid.side - 1 - x } else { x }, blocks.level).rect()
    expect cells_around(of_polygons(polygons), ground) == plain_fields.cells_in(polygons, ground)
  }
}

test "a long spike that has no cell is left out of the bounds" {
  (near, far) = (Corner { x: 800_000, y: 800_000 }, Corner { x: 800_200, y: 800_300 })
  tip = Corner { x: each(0, 800_000, 1_700_001), y: each(7, 800_000, 1_600_000) }
  box = [near, Corner { ..near, x: far.x }, far, Corner { ..near, y: far.y }].list()
  expect span_of(of_polygons(shape_of(box + [near, tip].list()))) == Rect.of(8000, 8000, 2, 3)
  expect of_polygons(shape_of([near, tip, tip])).is_empty()
}

test "ground that no edge passes through is all inside or all outside" {
  corners = [
    Corner { x: 0, y: 0 },
    Corner { x: 900_000, y: 450_000 },
    Corner { x: 500, y: 900_000 },
  ]
  [whole] = of_polygons(shape_of(corners)) else panic("a triangle is one outline")
  expect whole.covers(Rect { x: 10, y: 3000, width: 4000, height: 3000 })
  expect not whole.reaches(Rect { x: 5000, y: 0, width: 4000, height: 2000 })
}

// Twice a triangle's area, with a sign for which way it runs.
fn turning(a: Corner, b: Corner, c: Corner) -> Int {
  (b.x - a.x) * (c.y - a.y) - (b.y - a.y) * (c.x - a.x)
}

// Cuts a triangle at a point inside it, or else from a corner to a point on the opposite edge.
fn cut_up(triangle: [Corner; 3], ground: Rect, edit rng: random.Rng) -> List<[Corner; 3]> {
  [a, b, c] = triangle
  inner = any_corner(ground, edit rng)
  turns = [turning(a, b, inner), turning(b, c, inner), turning(c, a, inner)]
  if turns.all(turn => turn > 0) or turns.all(turn => turn < 0) {
    return [[a, b, inner], [c, b, inner], [inner, c, a]]
  }

  steps = (b.x - a.x).abs().gcd((b.y - a.y).abs())
  if steps == 0 { return [triangle] }
  along = rng.between(0, steps)
  point = Corner { x: a.x + (b.x - a.x) / steps * along, y: a.y + (b.y - a.y) / steps * along }
  [[c, a, point], [c, b, point]]
}

test "fields that divide some land have each of its cells once" (
  site: Site,
  frame: Frame,
  seed: Int,
) {
  set_time_limit(120s)
  var rng = random.new(seed)
  land = frame.at(site)
  (first, last) = (
    Corner { x: 100 * land.x, y: 100 * land.y },
    Corner { x: 100 * land.right(), y: 100 * land.bottom() },
  )
  var triangles: List<[Corner; 3]> = [
    [first, last, Corner { ..first, x: last.x }],
    [first, last, Corner { ..first, y: last.y }],
  ]

  for _ in 0..rng.below(12) {
    whole = triangles.swap_remove(rng.below(triangles.size))
    triangles.append(cut_up(whole, land, edit rng))
  }

  cells = triangles.flat_map(each => cells_around(of_polygons(shape_of(each)), land))
  expect cells.sorted() == List.filled_by(
    land.width * land.height,
    i => (land.x + i / land.height, land.y + i % land.height),
  )
}
