import random
import ./plain
import ./plain_rects

const scene_count = 3

// Paints rectangles and specks over a band of a sheet. A cell's 0 means that it isn't in the area.
fn painted(ground: Rect, seed: Int) -> List<u8> {
  var rng = random.new(seed), labels = List.filled(links.side * links.side, u8(0))
  for _ in 0..rng.below(120) {
    // Sides that line up with each other and with the squares are the ones that get joined.
    grain = 1 << rng.below(5)
    reach = 2 << rng.below(8)
    (x, y) = (ground.x + rng.below(ground.width), ground.y + rng.below(ground.height))
    spot = Rect { x, y, width: 1 + rng.below(reach), height: 1 + rng.below(reach) }.aligned(grain)
    patch = spot.shared_with(ground) else panic("it has a cell of the ground")
    (label, is_speckled) = (u8(rng.below(scene_count + 1)), reach <= 16 and rng.chance(0.5))
    for row in patch.y..patch.bottom() {
      for column in patch.x..patch.right() {
        if not is_speckled or rng.chance(0.6) { labels[row * links.side + column] = label }
      }
    }
  }

  labels
}

fn block_of(labels: [u8], label: u8, left: Int, top: Int) -> Rows {
  var rows = blocks.empty
  for y in 0..64 {
    for x in 0..64 {
      rows[y] |= u64(labels[(top + y) * links.side + left + x] == label) << x
    }
  }

  rows
}

fn expect_plain_cut(labels: [u8], ground: Rect) {
  var sheet = Sheet(), cutter = Cutter(), cuts = Cuts {}, open = List<Open>()
  for rank in 1..=scene_count {
    for place in 0..64 {
      (x, y) = (place % 8 * 64, place / 8 * 64)
      if not ground.overlaps(Rect { x, y, width: 64, height: 64 }) { continue }
      rows = block_of(labels, u8(rank), x, y)
      if rows != blocks.empty { sheet.add(rank, x, y, blocks.regroup(rows)) }
    }
  }

  cutter.cut(edit sheet, curve.square_at(0, 0, links.level), 0, edit cuts, edit open)
  for rank in 1..=scene_count {
    found = cuts.runs.filter(run => run.rank == rank).flat_map(run => run.rects.map(rect => {
      code = size_code_of(rect)
      if slot_of(rect) is some(slot) {
        open.filter(each => each.rank == rank)[slot].rect
      } else {
        Rect { x: x_of(rect), y: y_of(rect), width: code / 128 + 1, height: code % 64 + 1 }
      }
    }))

    expected =
      plain_rects.of(plain.cells_where(ground, (x, y) => labels[y * links.side + x] == rank))
    expect found.sorted_by(rect => rect.y) == expected
  }
}

test "a small part of a sheet is cut just as the plain version cuts it" (x: u8, y: u8, seed: Int) {
  ground = Rect { x, y, width: 70, height: 70 }
  expect_plain_cut(painted(ground, seed), ground)
}

test "a whole sheet is cut just as the plain version cuts it" {
  set_time_limit(120s)
  ground = Rect { x: 0, y: 0, width: links.side, height: links.side }
  expect_plain_cut(painted(ground, each(0..12)), ground)
}

test "a sheet that's solid, striped or checkered is cut just as the plain version cuts it" {
  set_time_limit(120s)
  ground = Rect { x: 0, y: 0, width: links.side, height: links.side }
  (across, down) = each((0, 0), (0, 1), (1, 0), (1, 1))
  labels = List.filled_by(512 * 512, i => u8(1 + (i % 512 * across + i / 512 * down) % 2))
  expect_plain_cut(labels, ground)
}
