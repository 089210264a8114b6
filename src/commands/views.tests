// The parts and totals that `find` prints for rectangles and masks.
import random
import time { Date }
import server/scenarios { write_file }
import ../cells { CellRanges }
import ../grid { Rect }
import ../pbm { Mask }
import ../plain { Site, SmallRect }
import ../plain_rects
import ../plain_view
import ./archives { cloudy, marsh, with_index }
import ./machine { printed, scene_file, with_tool }
import ./model { Day, Ground, Shot, Shots, expect_map, expected_source, printed_sources, shot_name }

test "each scene's share of an area, within the dates" with scenarios {
  with_tool(() => {
    _ = printed("add ix june.pbm july.pbm may.pbm")
    expect printed("find ix 0,0,6x4 --show totals")
      == "2026-06-01 june: 6 cells\n2026-05-01 may: 9 cells\nmissing: 9 cells\n"
    expect printed("find ix 0,0,6x4 --to 2026-05-31 --show totals")
      == "2026-05-01 may: 13 cells\nmissing: 11 cells\n"
    expect printed("find ix 0,0,6x4 --from 2026-06-02 --show totals") == "missing: 24 cells\n"
    expect printed("find ix 2,0,1x1 --show totals") == "2026-06-01 june: 1 cell\nmissing: 0 cells\n"
    expect printed("find ix 0,0,16777216x16777216 --show totals")
      .ends_with("missing: {(1 << 48) - 15} cells\n")
  })
}

test "each part of an area, with the scene that supplies it" with scenarios {
  with_tool(() => {
    _ = printed("add ix june.pbm july.pbm may.pbm")
    expect printed("find ix 0,0,6x4") == """
      2026-06-01 june: 6 cells
        2,0,4x1
        2,1,2x1
      2026-05-01 may: 9 cells
        0,0,2x4
        2,2,1x1
      missing: 9 cells
        4,1,2x3
        3,2,1x2
        2,3,1x1

      """
  })
}

test "an area can be a mask, alone or with rectangles" with scenarios {
  with_tool(() => {
    _ = printed("add ix june.pbm may.pbm")
    write_file("field.pbm", "P1 # origin: 3,1\n2 2 11 01")
    expect printed("find ix --mask field.pbm")
      == "2026-06-01 june: 1 cell\n  3,1,1x1\nmissing: 2 cells\n  4,1,1x2\n"
    expect printed("find ix 3,0,1x2 --mask field.pbm --show totals")
      == "2026-06-01 june: 2 cells\nmissing: 2 cells\n"
    expect printed("find ix --mask july.pbm") == "missing: 0 cells\n"
  })
}

test "of two scenes with one date, the one that was added later wins" with scenarios {
  with_index(marsh, () => {
    write_file("m.pbm", "P1\n# origin: 3,0\n2 2\n10\n11\n")
    expect printed("find ix 0,0,3x1 2,0,2x1 --mask m.pbm") == """
      2026-06-03 marsh3a: 2 cells
        1,0,2x1
      2026-06-03 marsh3z: 1 cell
        0,0,1x1
      2026-06-01 marsh1: 1 cell
        3,0,1x1
      missing: 2 cells
        3,1,2x1

      """
  })
}

// Writes a scene with random clouds, and returns its clear cells.
fn write_shot(name: Str, shot: Shot, site: Site, edit rng: random.Rng) -> Ground {
  rect = shot.spot.at(site)
  var clear = Ground(), rows = List<Text>()
  for y in rect.y..rect.y + rect.height {
    var row = ""
    for x in rect.x..rect.x + rect.width {
      if rng.below(4) < shot.clear_quarters { clear.add((x, y)) }
      row.add(if clear.has((x, y)) { "1" } else { "0" })
    }

    rows.push(row)
  }

  file = scene_file("2026-06-0{shot.day}", "{rect.x},{rect.y}", rows.map(row => row[..]))
  write_file("{name}.pbm", file)
  clear
}

fn expect_model_view(site: Site, shots: [Shot], areas: [Rect], from: Day, to: Day, seed: Int) {
  var rng = random.new(seed), clear = List<Ground>()
  for i, shot in shots { clear.push(write_shot(shot_name(i), shot, site, edit rng)) }
  _ = printed("add ix {List.filled_by(shots.size, i => "{shot_name(i)}.pbm").join(" ")}")

  var expected = Map<(Int, Int), Text>()
  var command = "find ix --from 2026-06-0{from} --to 2026-06-0{to}"
  for area in areas {
    command.add(" {area}")
    for y in area.y..area.y + area.height {
      for x in area.x..area.x + area.width {
        expected[(x, y)] = expected_source((x, y), shots, clear, from, to)
      }
    }
  }

  parts = printed(command)
  expect printed_sources(parts) == expected
  headings = parts.lines().filter(line => not line.starts_with(" "))
  expect printed("{command} --show totals").lines() == headings
  expect_map(printed("{command} --show map"), headings, areas, expected)
}

test "the whole output matches a cell-by-cell model" (
  site: Site,
  shots: Shots,
  spots: (SmallRect, SmallRect),
  days: (Day, Day),
  seed: Int,
) with scenarios {
  areas = [spots.0.at(site), spots.1.at(site)]
  (from, to) = (min(days.0, days.1), max(days.0, days.1))
  with_tool(() => expect_model_view(site, shots, areas, from, to, seed))
}

test "the output matches the model where so many scenes crowd a tile that they're shelved"
    with scenarios {
  site = each(Site.all)
  var rng = random.new(1)
  shots = List.filled_by(200, _ => Shot {
    spot: SmallRect {
      x: rng.below(24),
      y: rng.below(24),
      extra_width: rng.below(6),
      extra_height: rng.below(6),
    },
    day: rng.between(1, 4),
    clear_quarters: rng.between(0, 4),
  })

  area = Rect { x: site.x + 1, y: site.y, width: 30, height: 27 }
  with_tool(() => expect_model_view(site, shots, [area], 1, 4, 1))
}

fn cells_of(mask: Mask) -> CellRanges {
  bounds = mask.bounds
  plain.cells_where(bounds, (x, y) => {
    (column, row) = (x - bounds.x, y - bounds.y)
    (mask.rows[row * pbm.row_size(bounds) + column / 8] >> (7 - column % 8)) & 1 == 1
  })
}

// Adds these scenes, oldest first, and compares all that's printed for some rectangles and a mask.
fn expect_plain_view(masks: [Mask], rects: [Rect], field: Mask) {
  var scenes = List<(Text, CellRanges)>(), files = ""
  for i, mask in masks {
    write_file("s{i}.pbm", pbm.encode(Mask { ..mask, date: Date.of(2026, 6, 1) }))
    files.add(" s{i}.pbm")
    scenes.insert(0, ("2026-06-01 s{i}", cells_of(mask)))
  }

  _ = printed("add ix{files}")
  write_file("field.pbm", pbm.encode(field))
  area = plain_view.union(rects.map(plain_rects.cells_of) + [cells_of(field)].list())
  expected = plain_view.parts(area, scenes)
  command = "find ix {rects.map(rect => "{rect}").join(" ")} --mask field.pbm"
  expect printed(command) == expected
  expect printed("{command} --show totals").lines()
    == expected.lines().filter(line => not line.starts_with(" "))
}

// A scene that's clear but for a few specks, so that its rectangles cross many seams.
fn specked(bounds: Rect, edit rng: random.Rng) -> Mask {
  var rows = List.filled(pbm.row_size(bounds) * bounds.height, u8(0xff))
  for _ in 0..rng.below(6) { rows[rng.below(rows.size)] = u8(rng.below(256)) }
  Mask { bounds, date: none, rows }
}

test "the output is the plain version's to the byte, where sheets and jobs meet" (seed: Int)
    with scenarios {
  set_time_limit(120s)
  var rng = random.new(seed)
  middle = 8192 + 512 * rng.below(9)
  near = Rect { x: middle - 40, y: middle - 40, width: 80, height: 80 }
  masks = [
    cloudy(near, 90, edit rng),
    specked(Rect { x: middle - 1100, y: middle - rng.below(9), width: 1700, height: 9 }, edit rng),
    specked(Rect { x: middle - rng.below(9), y: middle - 600, width: 9, height: 1700 }, edit rng),
    cloudy(near, 60, edit rng),
  ]

  // The larger areas are divided into jobs, and reach tiles that have no scene.
  rects = List.filled_by(rng.between(1, 2), _ => {
    reach = 40 << rng.below(8)
    (west, north) = (rng.below(reach), rng.below(reach))
    Rect {
      x: middle - west,
      y: middle - north,
      width: west + 1 + rng.below(reach),
      height: north + 1 + rng.below(reach),
    }
  })

  field = cloudy(near, 70, edit rng)
  with_tool(() => expect_plain_view(masks, rects, field))
}

test "the output is the plain version's to the byte, when it's so long that it's made in batches"
    with scenarios {
  set_time_limit(120s)
  var rng = random.new(1)
  ground = Rect { x: 3900, y: 380, width: 320, height: 260 }
  masks = List.filled_by(2, _ => {
    Mask { bounds: ground, date: none, rows: List.filled_by(40 * 260, _ => u8(rng.below(256))) }
  })

  with_tool(() => expect_plain_view(masks, [ground], masks[0]))
}
