import random
import ./plain { Site, SmallRect }

fn each_cell(check: fn(Int, Int)) {
  for y in 0..side {
    for x in 0..side { check(x, y) }
  }
}

test "regrouping keeps every cell, and undoes itself" (rows: Rows) {
  chips = regroup(rows)
  each_cell((x, y) => { expect has(chips, x, y) == ((rows[y] >> x) & 1 == 1) })
  expect regroup(chips) == rows
}

test "a block has the cells whose numbers are in its ranges" {
  turn = each(0..4)
  candidates = List.filled_by(16, i => curve.square_at(i % 4 * side, i / 4 * side, level))
  block = candidates.first_where(square => square.turn == turn) else panic("no such turn")
  starts_inside = each(true, false)
  var rng = random.new(1), edges: List<u32> = [1, 63, 64, 4095, 4096, 5000]
  while edges.size < 60 { edges.push_unique(u32(rng.between(1, cell_count))) }
  if starts_inside { edges.push(0) }
  edges.sort()

  var next: Size = Int(starts_inside)
  chips = of_edges(u8(block.turn), 0, edges, edit next)
  expect next == edges.size - 2
  each_cell((x, y) => {
    number = plain.number_of(block.x + x, block.y + y) - block.start
    expect has(chips, x, y) == (edges.count(edge => edge <= number) % 2 == 1)
  })
}

test "a rectangle or a mask gives a block just its own cells" (
  site: Site,
  spot: SmallRect,
  seed: Int,
) {
  bounds = Rect { ..spot.at(site), width: 1 + 5 * spot.extra_width }
  var rng = random.new(seed)
  stride = pbm.row_size(bounds)
  mask = Mask {
    bounds,
    date: none,
    rows: List.filled_by(stride * bounds.height, _ => u8(rng.below(256))),
  }

  for corner_x in [bounds.x, bounds.right() - 1] {
    block = curve.square_at(corner_x, bounds.y, level)
    var of_rect = empty, of_mask = empty
    add_rect(edit of_rect, block, bounds)
    add_mask(edit of_mask, block, mask)
    each_cell((x, y) => {
      (column, row) = (block.x + x - bounds.x, block.y + y - bounds.y)
      is_inside = 0 <= column < bounds.width and 0 <= row < bounds.height
      expect ((of_rect[y] >> x) & 1 == 1) == is_inside
      expect ((of_mask[y] >> x) & 1 == 1)
        == (is_inside and (mask.rows[row * stride + column / 8] >> (7 - column % 8)) & 1 == 1)
    })
  }
}
