// These tests run the real main on a simulated machine.
import random
import sim
import server/scenarios { run_command, write_file }
import ./catalog
import ./finding { Show }
import ./grid { Rect }
import ./pbm
import ./plain { Site }
import ./plain_fields
import ./polygon { Polygon }
import ./commands/archives { add_cloudy_scenes, with_farmland, with_three_scenes }
import ./commands/machine { expect_failure, printed, scene_file, stored, with_tool }
import ./commands/model { Day, Ground, cells_text, printed_sources, totals_of }

test "a wrong command line exits with 2" with scenarios {
  with_tool(() => {
    for command in [
      "",
      "add ix",
      "list",
      "remove ix",
      "generate in 0,0,1x1 --from 2026-06-01 --size 0",
      "generate in 0,0,1x1 --from 9999-12-31 --count 2",
      "find ix",
      "find ix 0,0,0x1",
      "find ix --fields",
      "find ix --fields one.txt 0,0,4x4",
      "find ix --fields one.txt --mask may.pbm",
      "find ix 0,0,1x1 --to june",
      "find ix 0,0,1x1 --from 2026-06-02 --to 2026-06-01",
    ] {
      expect run_command(command).exit_code == 2
    }
  })
}

test "generated scenes are a day apart, partly cloudy, and the same each time" with scenarios {
  with_tool(() => {
    for folder in ["a", "b"] {
      expect printed("generate {folder} 0,0,1x1 --from 2026-06-30 --count 2 --size 70")
        == "generated 2 scenes\n"
    }

    expect printed("add ix a/sat1-001.pbm a/sat1-002.pbm b/sat1-001.pbm b/sat1-002.pbm")
      == "added 2 scenes, and already had 2\n"
    scenes = catalog.decode(stored("ix/scenes.catalog"))?.scenes else panic("no catalog")
    expect scenes.map(scene => "{scene.date} {scene.bounds}")
      == ["2026-06-30 0,0,70x70", "2026-07-01 0,0,70x70"]
    expect scenes.all(scene => 0 < scene.clear_count < 70 * 70)
  })
}

test "fields can have holes, have several polygons and overlap" with scenarios {
  file = "Pond field: POLYGON ((0 0, 3 0, 3 3, 0 3, 0 0), (1 1, 2 1, 2 2, 1 2, 1 1))\r\n\r\n"
    + " Lot 7: east :multipolygon(((2 0,5 0,5 1,2 1,2 0)),((4 0,7 0,7 1,4 1,4 0)))"
  with_farmland(() => {
    write_file("farm.txt", file)
    expect printed("find ix --fields farm.txt") == """
      field Pond field: 8 cells
      2026-06-02 b: 1 cell
        2,0,1x1
      2026-06-01 a: 7 cells
        0,0,2x1
        0,1,1x2
        2,1,1x2
        1,2,1x1
      missing: 0 cells

      field Lot 7: east: 5 cells
      2026-06-02 b: 4 cells
        2,0,4x1
      missing: 1 cell
        6,0,1x1

      all fields: 12 cells
      2026-06-02 b: 4 cells
      2026-06-01 a: 7 cells
      missing: 1 cell

      """
  })
}

test "a field's cells at ties, after rounding and where it crosses itself" with scenarios {
  file = """
    ties: POLYGON ((0.5 0.5, 2.5 0.5, 2.5 3.5, 0.5 3.5, 0.5 0.5))
    down: POLYGON ((0.5049 3, 2 3, 2 4, 0.5049 4, 0.5049 3))
    up: POLYGON ((0.505 3, 2 3, 2 4, 0.505 4, 0.505 3))
    shed: POLYGON ((1 1, 1.4 1, 1.4 1.4, 1 1))
    bow: POLYGON ((2 0, 6 4, 6 0, 2 4, 2 0))
    """
  with_farmland(() => {
    write_file("edges.txt", file)
    expect printed("find ix --fields edges.txt --to 2026-06-01 --show totals") == """
      field ties: 6 cells
      2026-06-01 a: 6 cells
      missing: 0 cells

      field down: 2 cells
      2026-06-01 a: 1 cell
      missing: 1 cell

      field up: 1 cell
      2026-06-01 a: 1 cell
      missing: 0 cells

      field shed: 0 cells

      field bow: 8 cells
      2026-06-01 a: 8 cells
      missing: 0 cells

      all fields: 16 cells
      2026-06-01 a: 15 cells
      missing: 1 cell

      """
  })
}

test "a field can be a long diagonal, or in the grid's last corner" with scenarios {
  file = """
    pipeline: POLYGON ((0 0, 2 0, 300002 300000, 300000 300000, 0 0))
    corner: POLYGON ((16777214 16777216, 16777216 16777214, 16777216 16777216, 16777214 16777216))
    """
  with_farmland(() => {
    write_file("long.txt", file)
    expect printed("find ix --fields long.txt --show totals") == """
      field pipeline: 600000 cells
      2026-06-01 a: 8 cells
      missing: 599992 cells

      field corner: 3 cells
      missing: 3 cells

      all fields: 600003 cells
      2026-06-01 a: 8 cells
      missing: 599995 cells

      """
  })
}

test "the totals are printed even if no field has a cell" with scenarios {
  with_farmland(() => {
    write_file("none.txt", "line: POLYGON ((0 0, 4 4, 2 2, 0 0))")
    expect printed("find ix --fields none.txt --show {each(Show.all).name}")
      == "field line: 0 cells\n\nall fields: 0 cells\nmissing: 0 cells\n"
    expect_failure("find gone --fields none.txt", "that folder has no index; `add` creates one")
  })
}

test "a bad file of fields is named, with its first bad line" with scenarios {
  good = "good: POLYGON ((0 0, 4 0, 4 4, 0 0))\n"
  with_farmland(() => {
    write_file("open.txt", "{good}\nopen: POLYGON ((0 0, 4 0, 4 4, 0 4))\n")
    write_file("twice.txt", "{good}good : POLYGON ((0 0, 0 4, 4 4, 0 0))\n")
    write_file("blank.txt", "\n")
    expect_failure(
      "find ix --fields open.txt",
      "open.txt: line 3: a ring has at least four corners, and its last equals its first",
    )
    expect_failure(
      "find ix --fields twice.txt",
      "twice.txt: line 2: an earlier field has that name",
    )
    expect_failure("find ix --fields blank.txt", "blank.txt: it has no fields")
    expect_failure("find ix --fields gone.txt", "gone.txt: no such file or folder")
  })
}

test "a second boundary on a line is an error, and hides no field" with scenarios {
  (west, east) = ("POLYGON ((0 0, 2 0, 2 1, 0 1, 0 0))", "POLYGON ((2 0, 4 0, 4 1, 2 1, 2 0))")
  line = each(
    "West: {west}East: {east}",
    "West: multipolygon ( ((0 0, 2 0, 2 1, 0 1, 0 0))) FROM 2026-06-02 # was: {east}",
    "West: {west} FROM 2026-06-01T10:00",
  )
  with_farmland(() => {
    write_file("joined.txt", "Good: {west}\n{line}\n")
    expect_failure(
      "find ix --fields joined.txt",
      "joined.txt: line 2: there's more after its boundary",
    )
  })
}

test "files of fields add up, and each is read by itself" with scenarios {
  west = "Polygon (2): POLYGON ((0 0, 2 0, 2 1, 0 1, 0 0))"
  east = "POLYGON ((2 0, 4 0, 4 1, 2 1, 2 0))"
  lot = "Lot 7: east: POLYGON ((1 0, 5 0, 5 1, 1 1, 1 0))"
  with_three_scenes(() => {
    write_file("west.txt", west)
    write_file("east.txt", "\u{feff}# 12: {east} FROM 2026-06-02\n{lot}\n")
    expect printed("find ix --fields west.txt --fields east.txt --show totals") == """
      field Polygon (2): 2 cells
      2026-06-03 b: 1 cell
      2026-06-01 a: 1 cell
      missing: 0 cells

      field # 12: 2 cells
      2026-06-03 b: 1 cell
      2026-06-02 n\\x0al: 1 cell
      missing: 0 cells

      field Lot 7: east: 4 cells
      2026-06-03 b: 2 cells
      2026-06-02 n\\x0al: 1 cell
      2026-06-01 a: 1 cell
      missing: 0 cells

      all fields: 5 cells
      2026-06-03 b: 2 cells
      2026-06-02 n\\x0al: 1 cell
      2026-06-01 a: 2 cells
      missing: 0 cells

      """

    write_file("again.txt", "East: {east}\n\nPolygon (2): {east}\n")
    expect_failure(
      "find ix --fields west.txt --fields again.txt",
      "again.txt: line 3: an earlier field has that name",
    )
    expect_failure(
      "find ix --fields gone.txt --fields east.txt",
      "gone.txt: no such file or folder",
    )
  })
}

// What's in a file of fields, besides its own.
table Flaw | message: Str? {
  sound    | none
  marked   | none
  gone     | "no such file or folder"
  blank    | "it has no fields"
  junk     | "line 2: it needs a name, a colon and a boundary"
  repeated | "line 2: an earlier field has that name"
}

type Flaws = List<Flaw> where 1 <= it.size <= 4

test "files of fields give the report of one with them all, or the first one's error" (
  flaws: Flaws,
  show: Show,
  seed: Int,
) with scenarios {
  set_time_limit(120s)
  ground = Rect { x: 0, y: 0, width: 10, height: 4 }
  with_three_scenes(() => {
    var rng = random.new(seed), command = "find ix --show {show.name}", lines = List<Text>()
    for i, flaw in flaws {
      own = List.filled_by(rng.between(1, 4), k => {
        boundary = plain_fields.multipolygon_text(plain_fields.any_polygons(ground, edit rng), "")
        "f{i}-{k}: MULTIPOLYGON{boundary} FROM 2026-06-0{rng.between(1, 4)}"
      })

      match flaw {
        :sound => write_file("{i}.txt", own.join("\n"))
        :marked => write_file("{i}.txt", "\u{feff}{own.join("\n")}\n")
        :gone => {}
        :blank => write_file("{i}.txt", "\n")
        :junk => write_file("{i}.txt", "{own[0]}\njunk")
        :repeated => write_file("{i}.txt", "{own[0]}\n{lines.get(rng.below(8)) else own[0]}")
      }

      lines.extend(own)
      command.add(" --fields {i}.txt")
    }

    for i, flaw in flaws {
      if flaw.message is some(message) { return expect_failure(command, "{i}.txt: {message}") }
    }

    write_file("all.txt", lines.join("\n"))
    expect printed(command) == printed("find ix --show {show.name} --fields all.txt")
  })
}

const west_field = "West: POLYGON ((0 0, 3 0, 3 2, 0 2, 0 0))"
const middle_field = "Middle: POLYGON ((3 0, 6 0, 6 2, 3 2, 3 0))"
const east_field = "East: MULTIPOLYGON (((6 0, 9 0, 9 2, 6 2, 6 0)))"

// The index has three scenes over those fields, and the file is farm.txt.
fn with_sown_farm(file: Str, scene: fn()) {
  with_tool(() => {
    write_file("a.pbm", scene_file("2026-06-01", "0,0", ["111111111", "111111110"]))
    write_file("b.pbm", scene_file("2026-06-03", "0,0", ["110110111", "110110000"]))
    write_file("c.pbm", scene_file("2026-06-05", "0,0", ["100100000", "100000110"]))
    expect printed("add ix a.pbm b.pbm c.pbm") == "added 3 scenes\n"
    write_file("farm.txt", file)
    scene()
  })
}

test "a field uses scenes from its first day on" with scenarios {
  file = "{west_field} FROM 2026-06-03\n{middle_field}\n"
  with_sown_farm(file, () => {
    expect printed("find ix --fields farm.txt --show totals") == """
      field West: 6 cells
      2026-06-05 c: 2 cells
      2026-06-03 b: 2 cells
      missing: 2 cells

      field Middle: 6 cells
      2026-06-05 c: 1 cell
      2026-06-03 b: 3 cells
      2026-06-01 a: 2 cells
      missing: 0 cells

      all fields: 12 cells
      2026-06-05 c: 3 cells
      2026-06-03 b: 5 cells
      2026-06-01 a: 2 cells
      missing: 2 cells

      """
  })
}

test "a scene that's too old for every field isn't in the totals" with scenarios {
  file = "{west_field} FROM 2026-06-04\n{east_field}from  2026-06-02 \r\n"
  with_sown_farm(file, () => {
    expect printed("find ix --fields farm.txt --show map") == """
      field West: 6 cells
      A..
      A..

      A 2026-06-05 c: 2 cells
      . missing: 4 cells

      field East: 6 cells
      BBB
      AA.

      A 2026-06-05 c: 2 cells
      B 2026-06-03 b: 3 cells
      . missing: 1 cell

      all fields: 12 cells
      2026-06-05 c: 4 cells
      2026-06-03 b: 3 cells
      missing: 5 cells

      """
  })
}

test "the later of --from and a field's first day applies" with scenarios {
  file = "{west_field} From 2026-05-01\n{middle_field} FROM 2026-06-05\n{east_field}\n"
  with_sown_farm(file, () => {
    expect printed("find ix --fields farm.txt --from 2026-06-02 --show totals") == """
      field West: 6 cells
      2026-06-05 c: 2 cells
      2026-06-03 b: 2 cells
      missing: 2 cells

      field Middle: 6 cells
      2026-06-05 c: 1 cell
      missing: 5 cells

      field East: 6 cells
      2026-06-05 c: 2 cells
      2026-06-03 b: 3 cells
      missing: 1 cell

      all fields: 18 cells
      2026-06-05 c: 5 cells
      2026-06-03 b: 5 cells
      missing: 8 cells

      """
  })
}

test "a field whose first day is after --to is all missing" with scenarios {
  file = "{west_field} FROM 2026-06-05\n{middle_field} FROM 2026-06-02\n"
  with_sown_farm(file, () => {
    expect printed("find ix --fields farm.txt --to 2026-06-04") == """
      field West: 6 cells
      missing: 6 cells
        0,0,3x2

      field Middle: 6 cells
      2026-06-03 b: 4 cells
        3,0,2x2
      missing: 2 cells
        5,0,1x2

      all fields: 12 cells
      2026-06-03 b: 4 cells
      missing: 8 cells

      """
  })
}

test "a date in a name isn't a first day, and a field with no cell may have one" with scenarios {
  file = """
    Let FROM 2026-06-05: POLYGON ((0 0, 3 0, 3 2, 0 2, 0 0))
    Speck: POLYGON ((4 0, 4.2 0, 4.2 0.2, 4 0)) FROM 2026-06-05
    """
  with_sown_farm(file, () => {
    expect printed("find ix --fields farm.txt --show totals") == """
      field Let FROM 2026-06-05: 6 cells
      2026-06-05 c: 2 cells
      2026-06-03 b: 2 cells
      2026-06-01 a: 2 cells
      missing: 0 cells

      field Speck: 0 cells

      all fields: 6 cells
      2026-06-05 c: 2 cells
      2026-06-03 b: 2 cells
      2026-06-01 a: 2 cells
      missing: 0 cells

      """
  })
}

test "a shared cell is missing from the totals only if it's missing in all of its fields"
    with scenarios {
  (early, late) =
    ("{west_field} FROM 2026-06-03", "Strip: POLYGON ((0 0, 6 0, 6 1, 0 1, 0 0)) FROM 2026-06-04")
  with_sown_farm(each("{early}\n{late}", "{late}\n{early}"), () => {
    expect printed("find ix --fields farm.txt --show totals").split_text("\n\n").list().sorted()
      == [
        "all fields: 9 cells\n2026-06-05 c: 3 cells\n2026-06-03 b: 2 cells\nmissing: 4 cells\n",
        "field Strip: 6 cells\n2026-06-05 c: 2 cells\nmissing: 4 cells",
        "field West: 6 cells\n2026-06-05 c: 2 cells\n2026-06-03 b: 2 cells\nmissing: 2 cells",
      ]
  })
}

test "a first day has to be a real date, and end its line" with scenarios {
  (file, line) = each(
    ("{west_field} FROM 2024-02-29\n\n{middle_field} FROM 2026-02-29\n", 3),
    ("{west_field} FROM 2026-06-01\n{middle_field} FROM 2026-06-01 TO 2026-06-04\n", 2),
  )
  reason = "FROM is followed by a space and a real date such as 2026-06-03, and no more"
  with_sown_farm(file, () => {
    expect_failure("find ix --fields farm.txt", "farm.txt: line {line}: {reason}")
  })
}

// What comes after a field's name, going by `find --mask`.
fn view_by_mask(cells: [(Int, Int)], options: Str) -> Text {
  count = "{cells_text(cells.size)}\n"
  write_file("field.pbm", pbm.encode(plain_fields.mask_of(cells) else return count))
  count + printed("find ix --mask field.pbm {options}")
}

fn expect_views_of_masks(boundaries: [List<Polygon>], ground: Rect, dates: Str, show: Show) {
  var file = "", expected = "", all = Ground()
  for i, polygons in boundaries {
    cells = plain_fields.cells_in(polygons, ground)
    file.add("f{i}: MULTIPOLYGON{plain_fields.multipolygon_text(polygons, "")}\n")
    expected.add("field f{i}: {view_by_mask(cells, "{dates} --show {show.name}")}\n")
    all.extend(cells)
  }

  expected.add("all fields: {view_by_mask(all.keys(), "{dates} --show totals")}")
  if all.is_empty() { expected.add("missing: 0 cells\n") }
  write_file("fields.txt", file)
  expect printed("find ix --fields fields.txt {dates} --show {show.name}") == expected
}

// Many fields are shared among the cores, and a large one's map is sampled.
table Farm | field_count: Int | side: Int {
  sheds    | 3                | 2
  plots    | 9                | 20
  ranch    | 2                | 140
}

test "each field's view is that of the smallest mask of its cells" (
  site: Site,
  farm: Farm,
  show: Show,
  days: (Day, Day),
  seed: Int,
) with scenarios {
  set_time_limit(120s)
  var rng = random.new(seed)
  ground = Rect { x: site.x, y: site.y, width: farm.side, height: farm.side }
  boundaries = List.filled_by(farm.field_count, _ => plain_fields.any_polygons(ground, edit rng))
  dates = "--from 2026-06-0{min(days.0, days.1)} --to 2026-06-0{max(days.0, days.1)}"
  with_tool(() => {
    add_cloudy_scenes(ground, edit rng)
    expect_views_of_masks(boundaries, ground, dates, show)
  })
}

data Sowing { polygons: List<Polygon>, day: Day? }

fn expect_views_from_days(sowings: [Sowing], ground: Rect, from: Day, to: Day, show: Show) {
  var file = "", expected = "", sources = Map<(Int, Int), Text>()
  for i, sowing in sowings {
    ending = if sowing.day is some(day) { " FROM 2026-06-0{day}" } else { "" }
    file.add("f{i}: MULTIPOLYGON{plain_fields.multipolygon_text(sowing.polygons, "")}{ending}\n")

    // --from can't be after --to, but no scene is from July.
    first = max(from, sowing.day else from)
    dates = if first > to {
      "--from 2026-07-01"
    } else {
      "--from 2026-06-0{first} --to 2026-06-0{to}"
    }

    cells = plain_fields.cells_in(sowing.polygons, ground)
    expected.add("field f{i}: {view_by_mask(cells, "{dates} --show {show.name}")}\n")
    if cells.is_empty() { continue }
    for cell, title in printed_sources(printed("find ix --mask field.pbm {dates}")) {
      if title != "missing" or not sources.has(cell) { sources[cell] = title }
    }
  }

  write_file("fields.txt", file)
  options = "--from 2026-06-0{from} --to 2026-06-0{to} --show {show.name}"
  expect printed("find ix --fields fields.txt {options}")
    == "{expected}all fields: {totals_of(sources)}"
}

test "a field's view is what --from gives it, and the totals follow those views" (
  site: Site,
  farm: Farm,
  show: Show,
  seed: Int,
) with scenarios {
  set_time_limit(120s)
  var rng = random.new(seed)
  ground = Rect { x: site.x, y: site.y, width: farm.side, height: farm.side }
  sowings = List.filled_by(farm.field_count, _ => {
    Sowing { polygons: plain_fields.any_polygons(ground, edit rng), day: Day.of(rng.below(5)) }
  })

  (from, to) = (rng.between(1, 2), rng.between(3, 4))
  with_tool(() => {
    add_cloudy_scenes(ground, edit rng)
    expect_views_from_days(sowings, ground, from, to, show)
  })
}

// Ground that keeps a search going after the rest of a field is complete.
type Stubborn = never_clear | scattered | clear_long_ago

fn Stubborn.hides(self, x: Int, day: Int) -> Bool {
  match self {
    :never_clear => x >= 10
    :scattered => x % 3 == 0
    :clear_long_ago => x % 3 == 0 and day > 0
  }
}

test "a scene that no field lists is read just once, however many fields and days there are" (
  ground: Stubborn,
  has_first_days: Bool,
  show: Show,
  seed: Int,
) with scenarios {
  set_time_limit(120s)
  (scene_count, field_count) = (60, 12)
  with_tool(() => {
    var rng = random.new(seed), files = "", file = ""
    for day in 0..scene_count {
      row = List.filled_by(40, x => u8('0') + u8(not ground.hides(x, day) and rng.below(4) > 0))
      write_file("s{day}.pbm", scene_file("{1900 + day}-06-01", "0,0", [row.utf8_lossy()[..]]))
      files.add(" s{day}.pbm")
    }

    for i in 0..field_count {
      (left, right) = (3 * i, 3 * i + rng.between(3, 6))
      file.add("f{i}: POLYGON (({left} 0, {right} 0, {right} 1, {left} 1, {left} 0))")
      file.add(if has_first_days { " FROM {1900 + rng.below(20)}-01-01\n" } else { "\n" })
    }

    _ = printed("add ix{files}")
    write_file("farm.txt", file)
    command = "find ix --fields farm.txt --show {show.name}"
    listed = printed(command).cut_text("all fields").1?.count("-06-01") else panic("no totals")

    // The rest are for opening the files and reading the shelf.
    operations = scene_count + field_count * listed + 30
    expect sim.pause_at_file_operation(operations, 1m, () => printed(command), _ => {}).1 is none
  })
}
