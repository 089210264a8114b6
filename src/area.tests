import ./plain { Plot, Site }

test "the blocks have each cell of the rectangles, once" (site: Site, plots: (Plot, Plot, Plot)) {
  rects = [plots.0.at(site), plots.1.at(site), plots.2.at(site)]
  shapes = rects.map(rect => Shape.rect(rect))
  area = Area.of(shapes)
  var found = List<Int>()
  area.each_block(curve.whole_grid, (block, chips) => {
    found.extend(
      plain.numbers_where(block.rect(), (x, y) => blocks.has(chips, x - block.x, y - block.y))
    )
  })

  expect found == plain.numbers_where(area.bounds(), (x, y) => {
    rects.any(rect => rect.contains(Rect { x, y, width: 1, height: 1 }))
  })
}

test "a square's part is a sole rectangle only if one shape has all of it" {
  square = curve.square_at(0, 0, 6)
  large = Rect { x: 10, y: 20, width: 500, height: 30 }
  within = Shape.rect(Rect { x: 12, y: 20, width: 900, height: 5 })
  beside = Shape.rect(Rect { x: 9, y: 20, width: 5, height: 5 })
  expect Area.of([:rect(large), within]).sole_rect(square) == Rect { ..large, width: 54 }
  expect Area.of([:rect(large), beside]).sole_rect(square) is none

  dot = Mask { bounds: Rect { x: 0, y: 0, width: 1, height: 1 }, date: none, rows: [0] }
  expect Area.of([:mask(dot)]).sole_rect(square) is none
}
