import ./sampled

fn june(day: Int) -> Date { Date.of(2026, 6, day) else panic("June has no day {day}") }

fn scenes_on(days: [Int]) -> List<Scene> {
  bounds = Rect { x: 0, y: 0, width: 1, height: 1 }
  days.map(day => Scene { name: "s", date: june(day), bounds, clear_count: 0, patches: [] })
}

test "later dates come first, and then later arrivals" {
  expect newest_first(scenes_on([5, 9, 5, 1, 9]), Period {}) == [4, 1, 2, 0, 3]
  expect newest_first([], Period {}) == []
}

test "a period includes both of its ends" {
  scenes = scenes_on([1, 2, 3, 4, 5])
  expect newest_first(scenes, Period { from: june(2), to: june(4) }) == [3, 2, 1]
  expect newest_first(scenes, Period { from: june(5) }) == [4]
  expect newest_first(scenes, Period { to: june(1) }) == [0]
}

// The curve's first two blocks, which meet at cell 4096.
const ground = Rect { x: 0, y: 0, width: 128, height: 64 }

fn wanting(edges: [u32]) -> Mosaic {
  var mosaic = Mosaic(), next: Size = 0
  for block in [curve.square_at(0, 0, 6), curve.square_at(64, 0, 6)] {
    mosaic.want(block, blocks.of_edges(u8(block.turn), u32(block.start), edges, edit next))
  }

  mosaic
}

// Subtracts scenes from the cells 4090 to 4099, which are in two blocks. Returns what each one
// supplies in each block, and then what's missing.
fn outcome(scenes: [List<u32>]) -> List<(Size, List<Int>)> {
  var mosaic = wanting([4090, 4100]), given = Notes {}
  detail = sampled.every_cell(ground)
  for rank, edges in scenes { mosaic.subtract(edges, rank, detail, edit given) }
  mosaic.finish(scenes.size, detail, edit given)
  expect given.found.ledger.tallies.all(tally => tally.count > 0)
  sampled.parts_in(given, ground)
}

test "a scene supplies only what's still missing, and has no part if that's nothing" {
  expect outcome([[0, 4093], [4091, 4092], [], [4092, 4098]])
    == [(0, [4090, 4091, 4092]), (3, [4093, 4094, 4095]), (3, [4096, 4097]), (4, [4098, 4099])]
}

test "a range may end or start just where a block does" {
  expect outcome([[4095, 4096], [4096, 4097], [0, 1 << 24]])
    == [(0, [4095]), (1, [4096]), (2, [4090, 4091, 4092, 4093, 4094]), (2, [4097, 4098, 4099])]
}

test "only the first mosaic to add a cell to a set has it as new" {
  var set = CellBits()
  cases: List<(List<u32>, List<Int>)> = [
    ([4095, 4097], [4095, 4096]),
    ([4095, 4099], [4097, 4098]),
    ([4093, 4100], [4093, 4094, 4099]),
    ([4094, 4098], []),
  ]

  for (edges, expected) in cases {
    var all = wanting([0, 8192]), given = Notes {}
    all.give_up(set.add_all(wanting(edges)), 0, sampled.every_cell(ground), edit given)
    expect given.found.ledger.tallies.all(tally => tally.count > 0)
    expect sampled.parts_in(given, ground).flat_map(part => part.1) == expected
  }
}

test "a cell that's given up is missing, even if an older scene has it" {
  var mosaic = wanting([4093, 4099]), given = Notes {}, late = CellBits()
  _ = late.add_all(wanting([4094, 4200]))
  detail = sampled.every_cell(ground)
  mosaic.subtract([4095, 4097], 0, detail, edit given)
  mosaic.give_up(late, 2, detail, edit given)
  mosaic.subtract([0, 8192], 1, detail, edit given)
  expect mosaic.is_complete()
  expect sampled.parts_in(given, ground)
    == [(0, [4095]), (0, [4096]), (2, [4094]), (2, [4097, 4098]), (1, [4093])]
}
