import random
import ./fields
import ./notes { Notes }
import ./plain { Site, SmallRect }
import ./plain_fields
import ./plain_rects
import ./sampled

// The numbers of the cells that an area has a mosaic want, in order.
fn wanted_numbers(area: Area) -> List<Int> {
  (bounds, ground) = (area.bounds(), area.bounds().aligned(blocks.side))
  var tiles = List<Square>(), wanted = Mosaic(), given = Notes {}
  for x in [bounds.x, bounds.right() - 1] {
    for y in [bounds.y, bounds.bottom() - 1] {
      tiles.push_unique(curve.square_at(x, y, patch.tile_level))
    }
  }

  for tile in tiles.sorted_by(tile => tile.start) {
    area.want(tile, edit wanted)
    wanted.finish(0, sampled.every_cell(ground), edit given)
  }

  found = sampled.parts_in(given, ground).flat_map(part => part.1)
  expect given.found.ledger.tallies.sum(tally => tally.count) == found.size
  found
}

test "the blocks have each cell of the rectangles, once" (
  site: Site,
  spots: (SmallRect, SmallRect, SmallRect),
) {
  rects = [spots.0.at(site), spots.1.at(site), spots.2.at(site)]
  parcels = rects.map(rect => Parcel { shape: :rect(rect) })
  area = Area.of(parcels)
  expect wanted_numbers(area) == plain.numbers_where(area.bounds(), (x, y) => {
    rects.any(rect => rect.contains(Rect { x, y, width: 1, height: 1 }))
  })
}

test "the blocks have each cell of some polygons, once" (site: Site, seed: Int) {
  set_time_limit(120s)
  var rng = random.new(seed)
  ground = Rect { x: site.x, y: site.y, width: 216, height: 216 }
  polygons = plain_fields.any_polygons(ground, edit rng)
  parcels = outline.of_polygons(polygons).map(part => Parcel { shape: :outline(part) })
  found = if parcels.is_empty() { List<Int>() } else { wanted_numbers(Area.of(parcels)) }
  expect found == plain.numbers_where(ground, (x, y) => plain_fields.has(polygons, x, y))
}

test "a square's part is a sole rectangle only if one shape has all of it" {
  square = curve.square_at(0, 0, 6)
  large = Rect { x: 10, y: 20, width: 500, height: 30 }
  within = Parcel { shape: :rect(Rect { x: 12, y: 20, width: 900, height: 5 }) }
  beside = Parcel { shape: :rect(Rect { x: 9, y: 20, width: 5, height: 5 }) }
  expect Area.of([Parcel { shape: :rect(large) }, within]).sole_rect(square)
    == Rect { ..large, width: 54 }
  expect Area.of([Parcel { shape: :rect(large) }, beside]).sole_rect(square) is none

  dot = Mask { bounds: Rect { x: 0, y: 0, width: 1, height: 1 }, date: none, rows: [0] }
  expect Area.of([Parcel { shape: :mask(dot) }]).sole_rect(square) is none
}

test "rectangles' scenes are looked for in just the tiles that their bounds reach" (
  first: Rect,
  second: Rect,
) {
  parcels = [Parcel { shape: :rect(first) }, Parcel { shape: :rect(second) }]
  expect Area.of(parcels).tiles() == plain_rects.cells_of(first.spanning(second).aligned(4096))
}

test "a diagonal's scenes are looked for only in the tiles along it" {
  var names = Set<Text>()
  [field] = fields.parse("a: POLYGON ((0 0, 1 0, 40961 40960, 40960 40960, 0 0))", edit names)
    else panic("one field")
  parcels = outline.of_polygons(field.polygons).map(part => Parcel { shape: :outline(part) })
  tiles = Area.of(parcels).tiles()
  for column in 0..12 {
    for row in 0..12 {
      tile = curve.square_at(4096 * column, 4096 * row, patch.tile_level)
      expect tiles.meets(tile.start, tile.end()) == (column == row and row < 10)
    }
  }
}
