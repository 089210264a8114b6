import random
import ./cells { Cells }
import ./pbm { Mask }
import ./plain { Site }

// The padding at the end of each row is random too.
fn random_mask(bounds: Rect, seed: Int, density: F64) -> Mask {
  var rng = random.new(seed), rows = List.filled(pbm.row_size(bounds) * bounds.height, u8(0))
  for bit in 0..8 * rows.size {
    if rng.chance(density) { rows[bit / 8] |= u8(1) << (bit % 8) }
  }

  Mask { bounds, date: none, rows }
}

fn cells_in(mask: Mask) -> Cells {
  var cells = Cells()
  for traced in tiles_of(bands_in(mask.bounds, mask.rows)) {
    (start, edges) = (patch.tile_start(traced.tile), traced.edges())
    for i in 1..edges.size { expect edges[i - 1] < edges[i] }
    for pair in edges.chunks(2) { cells.push(start + pair[0], start + pair[1]) }
  }

  cells
}

fn expect_plain_cells(mask: Mask) {
  bounds = mask.bounds
  expected = plain.numbers_where(bounds, (x, y) => {
    (column, row) = (x - bounds.x, y - bounds.y)
    (mask.rows[row * ((bounds.width + 7) / 8) + column / 8] >> (7 - column % 8)) & 1 == 1
  })

  expect plain.numbers_in(cells_in(mask)) == expected
}

test "small masks give the same cells as a plain version" (
  site: Site,
  plot: plain.Plot,
  seed: Int,
) {
  expect_plain_cells(random_mask(plot.at(site), seed, 0.5))
}

test "so do masks of many blocks, from all cloud to all clear" {
  site = each(Site.all)
  bounds = Rect { x: site.x, y: site.y, width: each(128, 141), height: 139 }
  expect_plain_cells(random_mask(bounds, 1, each(0.0, 0.5, 0.9998, 1.0)))
}

test "and masks of several bands, with ranges that go on from square to square" {
  bounds = Rect { x: each(4000, 4096), y: 3900, width: 300, height: 270 }
  expect_plain_cells(random_mask(bounds, 3, each(0.9, 1.0)))
}

test "a block in which every other cell is clear has the most edges" {
  bounds = Rect { x: 0, y: 0, width: 128, height: 64 }
  rows = List.filled_by(16 * 64, i => if i / 16 % 2 == 0 { u8(0xaa) } else { 0x55 })
  expect_plain_cells(Mask { bounds, date: none, rows })
}

test "a mask can reach the grid's last cell" {
  bounds = Rect { x: grid.side - 70, y: grid.side - 3, width: 70, height: 3 }
  expect_plain_cells(random_mask(bounds, 2, 0.9))
}
