// The view of each field, and the totals for them all.
import random
import sim
import server/scenarios { write_file }
import ../finding { Show }
import ../grid { Rect }
import ../pbm
import ../plain { Site }
import ../plain_fields
import ../polygon { Polygon }
import ./archives { add_cloudy_scenes, meadow, with_index }
import ./machine { expect_failure, printed, scene_file, with_tool }
import ./model { Day, Ground, cells_text, printed_sources, totals_of }

test "fields can have holes, have several polygons and overlap" with scenarios {
  file = "Pond field: POLYGON ((0 0, 3 0, 3 3, 0 3, 0 0), (1 1, 2 1, 2 2, 1 2, 1 1))\r\n\r\n"
    + " Lot 7: east :multipolygon(((2 0,5 0,5 1,2 1,2 0)),((4 0,7 0,7 1,4 1,4 0)))"
  with_index(meadow, () => {
    write_file("farm.txt", file)
    expect printed("find ix --fields farm.txt") == """
      field Pond field: 8 cells
      2026-06-02 meadow2: 1 cell
        2,0,1x1
      2026-06-01 meadow1: 7 cells
        0,0,2x1
        0,1,1x2
        2,1,1x2
        1,2,1x1
      missing: 0 cells

      field Lot 7: east: 5 cells
      2026-06-02 meadow2: 4 cells
        2,0,4x1
      missing: 1 cell
        6,0,1x1

      all fields: 12 cells
      2026-06-02 meadow2: 4 cells
      2026-06-01 meadow1: 7 cells
      missing: 1 cell

      """
  })
}

test "a field's cells at ties, after rounding and where it crosses itself" with scenarios {
  file = """
    ties: POLYGON ((0.5 0.5, 2.5 0.5, 2.5 3.5, 0.5 3.5, 0.5 0.5))
    down: POLYGON ((0.5049 3, 2 3, 2 4, 0.5049 4, 0.5049 3))
    up: POLYGON ((0.505 3, 2 3, 2 4, 0.505 4, 0.505 3))
    shed: POLYGON ((1 1, 1.4 1, 1.4 1.4, 1 1))
    bow: POLYGON ((2 0, 6 4, 6 0, 2 4, 2 0))
    """
  with_index(meadow, () => {
    write_file("edges.txt", file)
    expect printed("find ix --fields edges.txt --to 2026-06-01 --show totals") == """
      field ties: 6 cells
      2026-06-01 meadow1: 6 cells
      missing: 0 cells

      field down: 2 cells
      2026-06-01 meadow1: 1 cell
      missing: 1 cell

      field up: 1 cell
      2026-06-01 meadow1: 1 cell
      missing: 0 cells

      field shed: 0 cells

      field bow: 8 cells
      2026-06-01 meadow1: 8 cells
      missing: 0 cells

      all fields: 16 cells
      2026-06-01 meadow1: 15 cells
      missing: 1 cell

      """
  })
}

test "a field can be a long diagonal, or in the grid's last corner" with scenarios {
  file = """
    pipeline: POLYGON ((0 0, 2 0, 300002 300000, 300000 300000, 0 0))
    corner: POLYGON ((16777214 16777216, 16777216 16777214, 16777216 16777216, 16777214 16777216))
    """
  with_index(meadow, () => {
    write_file("long.txt", file)
    expect printed("find ix --fields long.txt --show totals") == """
      field pipeline: 600000 cells
      2026-06-01 meadow1: 8 cells
      missing: 599992 cells

      field corner: 3 cells
      missing: 3 cells

      all fields: 600003 cells
      2026-06-01 meadow1: 8 cells
      missing: 599995 cells

      """
  })
}

test "the totals are printed even if no field has a cell" with scenarios {
  ring = each("0 0, 4 4, 2 2, 0 0", "1 1, 1.4 1, 1.4 1.4, 1 1")
  with_index(meadow, () => {
    write_file("none.txt", "sliver: POLYGON (({ring}))")
    expect printed("find ix --fields none.txt --show {each(Show.all).name}")
      == "field sliver: 0 cells\n\nall fields: 0 cells\nmissing: 0 cells\n"
    expect_failure("find gone --fields none.txt", "that folder has no index; `add` creates one")
  })
}

// What `find --mask` prints for the smallest mask of some cells, or none if there are no cells.
fn find_by_mask(cells: [(Int, Int)], options: Str) -> Text? {
  write_file("field.pbm", pbm.encode(try plain_fields.mask_of(cells)))
  printed("find ix --mask field.pbm {options}")
}

// --from can't be after --to, so a range with no days is put as July, which has no scenes.
fn date_options(from: Day, to: Day) -> Text {
  if from > to { "--from 2026-07-01" } else { "--from 2026-06-0{from} --to 2026-06-0{to}" }
}

data Sowing { polygons: List<Polygon>, day: Day? = none }

// Compares the whole report on some fields with one that's put together from their masks' views.
fn expect_views_of_masks(sowings: [Sowing], ground: Rect, from: Day, to: Day, show: Show) {
  var file = "", views = "", all = Ground(), sources = Map<(Int, Int), Text>()
  for i, sowing in sowings {
    ending = if sowing.day is some(day) { " FROM 2026-06-0{day}" } else { "" }
    file.add("f{i}: MULTIPOLYGON{plain_fields.multipolygon_text(sowing.polygons, "")}{ending}\n")

    cells = plain_fields.cells_in(sowing.polygons, ground)
    dates = date_options(max(from, sowing.day else from), to)
    view = find_by_mask(cells, "{dates} --show {show.name}") else ""
    views.add("field f{i}: {cells_text(cells.size)}\n{view}\n")
    all.extend(cells)

    parts = find_by_mask(cells, dates) else continue
    for cell, title in printed_sources(parts) {
      if title != "missing" or not sources.has(cell) { sources[cell] = title }
    }
  }

  write_file("fields.txt", file)
  expect printed("find ix --fields fields.txt {date_options(from, to)} --show {show.name}")
    == "{views}all fields: {totals_of(sources)}"

  // With no first days, the totals are also those of one mask that has all of the ground.
  if sowings.all(sowing => sowing.day is none) {
    as_one = find_by_mask(all.keys(), "{date_options(from, to)} --show totals")
    expect totals_of(sources) == "{cells_text(all.size)}\n{as_one else "missing: 0 cells\n"}"
  }
}

// Many fields are shared among the cores, and a large one's map is sampled.
table Estate | field_count: Int | side: Int {
  sheds      | 3                | 2
  plots      | 9                | 20
  ranch      | 2                | 140
}

test "each field's view is that of the smallest mask of its cells" (
  site: Site,
  estate: Estate,
  show: Show,
  days: (Day, Day),
  seed: Int,
) with scenarios {
  set_time_limit(120s)
  var rng = random.new(seed)
  ground = Rect { x: site.x, y: site.y, width: estate.side, height: estate.side }
  sowings = List.filled_by(estate.field_count, _ => {
    Sowing { polygons: plain_fields.any_polygons(ground, edit rng) }
  })

  (from, to) = (min(days.0, days.1), max(days.0, days.1))
  with_tool(() => {
    add_cloudy_scenes(ground, edit rng)
    expect_views_of_masks(sowings, ground, from, to, show)
  })
}

test "a field's view is what --from gives it, and the totals follow those views" (
  site: Site,
  estate: Estate,
  show: Show,
  seed: Int,
) with scenarios {
  set_time_limit(120s)
  var rng = random.new(seed)
  ground = Rect { x: site.x, y: site.y, width: estate.side, height: estate.side }
  sowings = List.filled_by(estate.field_count, _ => {
    Sowing { polygons: plain_fields.any_polygons(ground, edit rng), day: Day.of(rng.below(5)) }
  })

  (from, to) = (rng.between(1, 2), rng.between(3, 4))
  with_tool(() => {
    add_cloudy_scenes(ground, edit rng)
    expect_views_of_masks(sowings, ground, from, to, show)
  })
}

// Ground that keeps a search going after the rest of a field is complete.
type Stubborn = never_clear | scattered | clear_long_ago

fn Stubborn.hides(self, x: Int, day: Int) -> Bool {
  match self {
    :never_clear => x >= 10
    :scattered => x % 3 == 0
    :clear_long_ago => x % 3 == 0 and day > 0
  }
}

test "a scene that no field lists is read just once, however many fields and days there are" (
  ground: Stubborn,
  has_first_days: Bool,
  show: Show,
  seed: Int,
) with scenarios {
  set_time_limit(120s)
  (scene_count, field_count) = (60, 12)
  with_tool(() => {
    var rng = random.new(seed), files = "", file = ""
    for day in 0..scene_count {
      row = List.filled_by(40, x => u8('0') + u8(not ground.hides(x, day) and rng.below(4) > 0))
      write_file("s{day}.pbm", scene_file("{1900 + day}-06-01", "0,0", [row.utf8_lossy()[..]]))
      files.add(" s{day}.pbm")
    }

    for i in 0..field_count {
      (left, right) = (3 * i, 3 * i + rng.between(3, 6))
      file.add("f{i}: POLYGON (({left} 0, {right} 0, {right} 1, {left} 1, {left} 0))")
      file.add(if has_first_days { " FROM {1900 + rng.below(20)}-01-01\n" } else { "\n" })
    }

    _ = printed("add ix{files}")
    write_file("farm.txt", file)
    command = "find ix --fields farm.txt --show {show.name}"
    listed = printed(command).cut_text("all fields").1?.count("-06-01") else panic("no totals")

    // The rest are for opening the files and reading the shelf.
    operations = scene_count + field_count * listed + 30
    expect sim.pause_at_file_operation(operations, 1m, () => printed(command), _ => {}).1 is none
  })
}
