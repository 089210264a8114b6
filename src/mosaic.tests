import ./grid { Rect }

fn june(day: Int) -> Date { Date.of(2026, 6, day) else panic("June has no day {day}") }

fn scenes_on(days: [Int]) -> List<Scene> {
  bounds = Rect { x: 0, y: 0, width: 1, height: 1 }
  days.map(day => Scene { name: "s", date: june(day), bounds, clear_count: 0, patches: [] })
}

fn stretch(start: Int, end: Int) -> Cells {
  var cells = Cells()
  cells.push(start, end)
  cells
}

test "later dates come first, and then later arrivals" {
  expect newest_first(scenes_on([5, 9, 5, 1, 9]), Period {}) == [4, 1, 2, 0, 3]
  expect newest_first([], Period {}) == []
}

test "a period includes both of its ends" {
  scenes = scenes_on([1, 2, 3, 4, 5])
  expect newest_first(scenes, Period { from: june(2), to: june(4) }) == [3, 2, 1]
  expect newest_first(scenes, Period { from: june(5) }) == [4]
  expect newest_first(scenes, Period { to: june(1) }) == [0]
}

test "a scene supplies only what's still missing, and has no part if that's nothing" {
  var mosaic = Mosaic(stretch(10, 20))
  for rank, clear in [stretch(0, 13), stretch(11, 12), Cells(), stretch(12, 18)] {
    mosaic.subtract(rank, clear)
  }

  expect mosaic.parts
    == [Part { rank: 0, cells: stretch(10, 13) }, Part { rank: 3, cells: stretch(13, 18) }]
  expect mosaic.missing == stretch(18, 20)
}
