// How `--fields` reads its files, and what it says of a bad one.
import random
import server/scenarios { write_file }
import ../finding { Show }
import ../grid { Rect }
import ../plain_fields
import ./archives { marsh, meadow, valley, with_index }
import ./machine { expect_failure, printed }

test "a bad file of fields is named, with its first bad line" with scenarios {
  good = "good: POLYGON ((0 0, 4 0, 4 4, 0 0))\n"
  with_index(meadow, () => {
    write_file("open.txt", "{good}\nopen: POLYGON ((0 0, 4 0, 4 4, 0 4))\n")
    write_file("twice.txt", "{good}good : POLYGON ((0 0, 0 4, 4 4, 0 0))\n")
    write_file("blank.txt", "\n")
    expect_failure(
      "find ix --fields open.txt",
      "open.txt: line 3: a ring has at least four corners, and its last equals its first",
    )
    expect_failure(
      "find ix --fields twice.txt",
      "twice.txt: line 2: an earlier field has that name",
    )
    expect_failure("find ix --fields blank.txt", "blank.txt: it has no fields")
    expect_failure("find ix --fields gone.txt", "gone.txt: no such file or folder")
  })
}

test "a second boundary on a line is an error, and hides no field" with scenarios {
  (west, east) = ("POLYGON ((0 0, 2 0, 2 1, 0 1, 0 0))", "POLYGON ((2 0, 4 0, 4 1, 2 1, 2 0))")
  line = each(
    "West: {west}East: {east}",
    "West: multipolygon ( ((0 0, 2 0, 2 1, 0 1, 0 0))) FROM 2026-06-02 # was: {east}",
    "West: {west} FROM 2026-06-01T10:00",
  )
  with_index(meadow, () => {
    write_file("joined.txt", "Good: {west}\n{line}\n")
    expect_failure(
      "find ix --fields joined.txt",
      "joined.txt: line 2: there's more after its boundary",
    )
  })
}

test "a boundary of a form that isn't read is taken for part of a name" with scenarios {
  name = "West: POLYGON Z ((0 0 0, 2 0 0, 2 1 0, 0 0 0))East"
  totals = "2 cells\n2026-06-03 marsh3a: 1 cell\n2026-06-01 marsh1: 1 cell\nmissing: 0 cells\n"
  with_index(marsh, () => {
    write_file("long.txt", "{name}: POLYGON ((2 0, 4 0, 4 1, 2 1, 2 0))\n")
    expect printed("find ix --fields long.txt --show totals")
      == "field {name}: {totals}\nall fields: {totals}"
  })
}

test "files of fields add up, and each is read by itself" with scenarios {
  west = "Polygon (2): POLYGON ((0 0, 2 0, 2 1, 0 1, 0 0))"
  east = "POLYGON ((2 0, 4 0, 4 1, 2 1, 2 0))"
  lot = "Lot 7: east: POLYGON ((1 0, 5 0, 5 1, 1 1, 1 0))"
  with_index(valley, () => {
    write_file("west.txt", west)
    write_file("east.txt", "\u{feff}# 12: {east} FROM 2026-06-02\n{lot}\n")
    expect printed("find ix --fields west.txt --fields east.txt --show totals") == """
      field Polygon (2): 2 cells
      2026-06-03 valley3: 1 cell
      2026-06-01 valley1: 1 cell
      missing: 0 cells

      field # 12: 2 cells
      2026-06-03 valley3: 1 cell
      2026-06-02 n\\x0al: 1 cell
      missing: 0 cells

      field Lot 7: east: 4 cells
      2026-06-03 valley3: 2 cells
      2026-06-02 n\\x0al: 1 cell
      2026-06-01 valley1: 1 cell
      missing: 0 cells

      all fields: 5 cells
      2026-06-03 valley3: 2 cells
      2026-06-02 n\\x0al: 1 cell
      2026-06-01 valley1: 2 cells
      missing: 0 cells

      """

    write_file("again.txt", "East: {east}\n\nPolygon (2): {east}\n")
    expect_failure(
      "find ix --fields west.txt --fields again.txt",
      "again.txt: line 3: an earlier field has that name",
    )
    expect_failure(
      "find ix --fields gone.txt --fields east.txt",
      "gone.txt: no such file or folder",
    )
  })
}

// What's in a file of fields, besides its own.
table Flaw | message: Str? {
  sound    | none
  marked   | none
  gone     | "no such file or folder"
  blank    | "it has no fields"
  junk     | "line 2: it needs a name, a colon and a boundary"
  repeated | "line 2: an earlier field has that name"
}

type Flaws = List<Flaw> where 1 <= it.size <= 4

test "files of fields give the report of one with them all, or the first one's error" (
  flaws: Flaws,
  show: Show,
  seed: Int,
) with scenarios {
  set_time_limit(120s)
  ground = Rect { x: 0, y: 0, width: 10, height: 4 }
  with_index(valley, () => {
    var rng = random.new(seed), command = "find ix --show {show.name}", lines = List<Text>()
    for i, flaw in flaws {
      own = List.filled_by(rng.between(1, 4), k => {
        boundary = plain_fields.multipolygon_text(plain_fields.any_polygons(ground, edit rng), "")
        "f{i}-{k}: MULTIPOLYGON{boundary} FROM 2026-06-0{rng.between(1, 4)}"
      })

      match flaw {
        :sound => write_file("{i}.txt", own.join("\n"))
        :marked => write_file("{i}.txt", "\u{feff}{own.join("\n")}\n")
        :gone => {}
        :blank => write_file("{i}.txt", "\n")
        :junk => write_file("{i}.txt", "{own[0]}\njunk")
        :repeated => write_file("{i}.txt", "{own[0]}\n{lines.get(rng.below(8)) else own[0]}")
      }

      lines.extend(own)
      command.add(" --fields {i}.txt")
    }

    for i, flaw in flaws {
      if flaw.message is some(message) { return expect_failure(command, "{i}.txt: {message}") }
    }

    write_file("all.txt", lines.join("\n"))
    expect printed(command) == printed("find ix --show {show.name} --fields all.txt")
  })
}
