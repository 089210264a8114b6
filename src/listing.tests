import ./grid { Rect }

fn lines_of(jobs: [Cuts]) -> Text {
  var listing = Listing(0)
  for level in in_order(jobs).chunks_by(run => (run.rank, run.y)) { listing.add_rects(level) }

  listing.into_bytes().utf8_lossy()
}

fn lone(rect: Rect, rank: Size) -> Cuts {
  var cuts = Cuts {}
  open = cuts.add_lone(rect, rank, 0)
  cuts.close(open)
  cuts
}

test "a rectangle is written as it's shown" (rect: Rect) {
  expect lines_of([lone(rect, 0)]) == "  {rect}\n"
}

test "a number of any length is written as it's shown" {
  number = 10.pow(each(0..8)) - each(0, 1)
  rect = each(
    Rect { x: number, y: 0, width: 1, height: number + 1 },
    Rect { x: 0, y: number, width: number + 1, height: 1 },
  )
  expect lines_of([lone(rect, 0)]) == "  {rect}\n"
}

test "lines go by scene, then by row and then by column, and an empty slot has none" {
  dot = Rect { x: 0, y: 0, width: 1, height: 1 }
  var taken_in = Cuts {}
  _ = taken_in.add_lone(Rect { ..dot, x: 2000 }, 0, 0)
  jobs = [
    lone(dot, 1),
    lone(Rect { ..dot, y: 600 }, 0),
    lone(Rect { ..dot, x: 1100, y: 7 }, 0),
    taken_in,
    lone(Rect { ..dot, x: 600, y: 7 }, 0),
    lone(Rect { ..dot, x: 5, y: 9 }, 0),
  ]
  expect lines_of(jobs) == "  600,7,1x1\n  1100,7,1x1\n  5,9,1x1\n  0,600,1x1\n  0,0,1x1\n"
}
