// Returns the rectangles that stay open in a square of 8 by 8, and those that are closed.
fn joined(rects: [(Size, Str)]) -> (List<Text>, List<Text>) {
  var open = rects.map(((rank, text)) => {
    Open {
      rect: Rect.read(text) else panic("no rectangle in {text}"),
      rank,
      job: 0,
      run: 0,
      slot: 0,
    }
  })

  var closed = List<Text>()
  join(edit open, 0, Rect { x: 0, y: 0, width: 8, height: 8 }, each => closed.push("{each.rect}"))
  (open.map(each => "{each.rect}").sorted(), closed.sorted())
}

test "four quarters become one" {
  expect joined([(0, "4,4,4x4"), (0, "0,0,4x4"), (0, "0,4,4x4"), (0, "4,0,4x4")])
    == (["0,0,8x8"], [])
}

test "joining across comes before joining down" {
  expect joined([(0, "2,2,2x2"), (0, "2,4,2x2"), (0, "4,2,2x2")]) == ([], ["2,2,4x2", "2,4,2x2"])
}

test "rectangles stay apart unless they're one scene's, and share a whole side" {
  expect joined([(0, "2,0,2x2"), (1, "4,0,2x2"), (0, "2,5,2x2"), (0, "4,5,2x1")])
    == (["2,0,2x2", "4,0,2x2"], ["2,5,2x2", "4,5,2x1"])
}
