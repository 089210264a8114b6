import random
import ./cells { CellRanges }
import ./pbm { Mask }
import ./plain { Part, Site }

// The padding at the end of each row is random too.
fn random_mask(bounds: Rect, seed: Int, density: F64) -> Mask {
  var rng = random.new(seed), rows = List.filled(pbm.row_size(bounds) * bounds.height, u8(0))
  for bit in 0..8 * rows.size {
    if rng.chance(density) { rows[bit / 8] |= u8(1) << (bit % 8) }
  }

  Mask { bounds, date: none, rows }
}

fn cells_in(mask: Mask) -> CellRanges {
  var cells = CellRanges()
  for traced in tiles_of(bands_in(mask.bounds, mask.rows)) {
    (start, edges) = (patch.tile_start(traced.tile), traced.edges())
    for i in 1..edges.size { expect edges[i - 1] < edges[i] }
    for pair in edges.chunks(2) { cells.push(start + pair[0], start + pair[1]) }
  }

  cells
}

fn plain_numbers(mask: Mask) -> List<Int> {
  bounds = mask.bounds
  plain.numbers_where(bounds, (x, y) => {
    (column, row) = (x - bounds.x, y - bounds.y)
    (mask.rows[row * ((bounds.width + 7) / 8) + column / 8] >> (7 - column % 8)) & 1 == 1
  })
}

fn expect_plain_cells(mask: Mask) {
  expect plain.numbers_in(cells_in(mask)) == plain_numbers(mask)
}

test "small masks give the same cells as a plain version" (
  site: Site,
  spot: plain.SmallRect,
  seed: Int,
) {
  expect_plain_cells(random_mask(spot.at(site), seed, 0.5))
}

test "masks of many blocks give the plain version's cells, from all cloud to all clear" {
  site = each(Site.all)
  bounds = Rect { x: site.x, y: site.y, width: each(128, 141), height: 139 }
  expect_plain_cells(random_mask(bounds, 1, each(0.0, 0.5, 0.9998, 1.0)))
}

test "masks of several bands give the plain version's cells, where ranges span squares" {
  bounds = Rect { x: each(4000, 4096), y: 3900, width: 300, height: 270 }
  expect_plain_cells(random_mask(bounds, 3, each(0.9, 1.0)))
}

test "a block in which every other cell is clear has the most edges" {
  bounds = Rect { x: 0, y: 0, width: 128, height: 64 }
  rows = List.filled_by(16 * 64, i => if i / 16 % 2 == 0 { u8(0xaa) } else { 0x55 })
  expect_plain_cells(Mask { bounds, date: none, rows })
}

test "a mask can reach the grid's last cell" {
  bounds = Rect { x: grid.side - 70, y: grid.side - 3, width: 70, height: 3 }
  expect_plain_cells(random_mask(bounds, 2, 0.9))
}

// Random clouds almost never leave a whole chip as cloud or as clear ground, so the masks below are
// painted from ranges, which tracing has to give back.
fn expect_same_ranges(cells: CellRanges, margin: Int) {
  expect cells_in(plain.mask_of(cells, margin)) == cells
}

test "a painted mask has just the cells of its ranges" (site: Site, bits: u16) {
  first = plain.number_of(site.x, site.y)
  numbers =
    List.filled_by(160, i => first + i).filter(at => (bits | 1) >> ((at - first) / 10) & 1 == 1)
  mask = plain.mask_of(plain.cells_between(numbers.flat_map(at => [at, at + 1])), 3)
  expect plain_numbers(mask) == numbers
}

test "ranges may start and end in every way at and beside a seam" {
  set_time_limit(120s)
  seam = (5 << 24) + each(Part.all).cell_count
  offsets = [-65536, -4096, -64, -1, 0, 1, 64, 4096, 65536]
  for choice in 1..1 << offsets.size {
    var edges = List<Int>()
    for i, offset in offsets {
      if (choice >> i) & 1 == 1 { edges.push(seam + offset) }
    }

    if edges.size % 2 == 1 { edges.push(seam + 65536 + 65) }
    expect_same_ranges(plain.cells_between(edges), choice % 3)
  }
}

test "any ranges near any seam come back as they were" (part: Part, seed: Int) {
  set_time_limit(120s)
  var rng = random.new(seed)
  for _ in 0..10 {
    expect_same_ranges(plain.ranges_at_seam(part, edit rng), [0, rng.below(70)][rng.below(2)])
  }
}

test "ranges may fill a tile, skip one, or reach either end of the curve" {
  set_time_limit(120s)
  (tile, square, end) = (Part.tile.cell_count, Part.square.cell_count, cells.curve_length)
  edges = each(
    [tile, 2 * tile].list(),
    [tile - 1, 2 * tile + 1].list(),
    [tile - 1, tile, 2 * tile, 2 * tile + 1].list(),
    [square - 1, square, tile + square, tile + square + 1].list(),
    [0, 1, square - 1, square].list(),
    [end - square, end - square + 1, end - 1, end].list(),
  )

  expect_same_ranges(plain.cells_between(edges), 0)
}

test "a long row of chips may each have a range, wherever in a block it starts" {
  first_chip = each(0..64)
  edges = List.filled_by(2 * 330, i => 64 * (first_chip + i / 2) + 63 + i % 2)
  expect_same_ranges(plain.cells_between(edges), 0)
}
