// What `--show map` draws, for an area and for fields.
import random
import server/scenarios { write_file }
import ../grid { Rect }
import ../pbm
import ../plain_fields
import ./archives { add_cloudy_scenes, meadow, valley, with_index }
import ./machine { printed, scene_file, with_tool }
import ./model { expect_map, printed_sources }

test "a map leaves ground outside the area blank" with scenarios {
  with_tool(() => {
    _ = printed("add ix june.pbm july.pbm may.pbm")
    expect printed("find ix 0,0,6x2 1,2,4x2 --show map") == """
      BBAAAA
      BBAA..
       BB..
       B...

      A 2026-06-01 june: 6 cells
      B 2026-05-01 may: 7 cells
      . missing: 7 cells

      """
    expect printed("find ix 0,0,73x4 --show map").lines()[..3]
      == ["B{".".repeat(36)}", "", "Each mark shows one of 2x4 cells."]
  })
}

test "a map has more scenes than marks" with scenarios {
  with_tool(() => {
    var files = ""
    for x in 0..64 {
      write_file("s{x}.pbm", scene_file("2026-06-01", "{63 - x},0", ["1"]))
      files.add(" s{x}.pbm")
    }

    _ = printed("add ix{files}")
    expect printed("find ix 0,0,65x1 --show map").lines()[0].ends_with("xyz0123456789++.")
  })
}

test "a map of a large area shows the source of the middle cell under each mark" with scenarios {
  with_tool(() => {
    // The marks stand for 200 by 400 cells. Two of these are middles, and the third is just off
    // one.
    for i, origin in ["100,200", "8300,4200", "8501,4200"] {
      write_file("s{i}.pbm", scene_file("2026-06-01", origin, ["1"]))
    }

    _ = printed("add ix s0.pbm s1.pbm s2.pbm")
    map = printed("find ix 0,0,14400x4400 --show map")
    expect map.lines()[..11].join("") == "C{".".repeat(10 * 72 + 40)}B{".".repeat(30)}"
  })
}

test "a mark shows its middle cell, or else the area's first from the north and then the west"
    with scenarios {
  with_index(valley, () => {
    expect printed("find ix 1,0,1x1 0,1,1x1 2,0,2x1 4,0,2x3 78,2,1x1 --show map") == """
      AAA                                    .

      Each mark shows one of 2x4 cells.
      A 2026-06-03 valley3: 3 cells
      B 2026-06-02 n\\x0al: 1 cell
      C 2026-06-01 valley1: 6 cells
      . missing: 1 cell

      """
  })
}

test "each field has a map of just its own cells" with scenarios {
  file = """
    North: POLYGON ((0 0, 4 0, 4 4, 0 0))
    South: POLYGON ((0 0, 0 4, 4 4, 0 0))
    """
  with_index(meadow, () => {
    write_file("halves.txt", file)
    expect printed("find ix --fields halves.txt --show map") == """
      field North: 10 cells
      BBAA
       BBA
        BB
         B

      A 2026-06-02 meadow2: 3 cells
      B 2026-06-01 meadow1: 7 cells
      . missing: 0 cells

      field South: 6 cells
      A
      AA
      .AA

      A 2026-06-01 meadow1: 5 cells
      . missing: 1 cell

      all fields: 16 cells
      2026-06-02 meadow2: 3 cells
      2026-06-01 meadow1: 12 cells
      missing: 1 cell

      """
  })
}

test "a thin field's map has a mark wherever it has a cell" with scenarios {
  var marks = "AA\n"
  for row in 1..20 { marks.add("{"  ".repeat(row)}..\n") }
  with_index(valley, () => {
    write_file("road.txt", "Road: POLYGON ((0 0, 1 0, 81 80, 80 80, 0 0))\n")
    expect printed("find ix --fields road.txt --show map") == """
      field Road: 80 cells
      {marks}
      Each mark shows one of 2x4 cells.
      A 2026-06-01 valley1: 3 cells
      . missing: 77 cells

      all fields: 80 cells
      2026-06-01 valley1: 3 cells
      missing: 77 cells

      """
  })
}

test "a map of any size has a mark just where the area has a cell, and shows the right one" (
  seed: Int,
) with scenarios {
  set_time_limit(120s)
  var rng = random.new(seed)

  // The strips lie across a corner where tiles meet, and the last sets the size of the marks.
  near = Rect { x: 8192 - 50, y: 8192 - 50, width: 100, height: 100 }
  rects = List.filled_by(4, i => {
    reach = if i < 3 { 100 } else { 100 << rng.below([3, 18][rng.below(2)]) }
    (long, short) = (rng.between(1, 90), rng.between(1, 8))
    (width, height) = if rng.below(2) == 0 { (long, short) } else { (short, long) }
    Rect { x: near.x + rng.below(reach), y: near.y + rng.below(reach), width, height }
  })

  dots = List.filled_by(60, _ => (near.x + rng.below(100), near.y + rng.below(100)))
  mask = plain_fields.mask_of(dots) else panic("no dots")
  command = "find ix {rects.map(rect => "{rect}").join(" ")} --mask dots.pbm"
  with_tool(() => {
    add_cloudy_scenes(near, edit rng)
    write_file("dots.pbm", pbm.encode(mask))
    parts = printed(command)
    headings = parts.lines().filter(line => not line.starts_with(" "))
    areas = rects + [mask.bounds].list()
    expect_map(printed("{command} --show map"), headings, areas, printed_sources(parts))
  })
}
