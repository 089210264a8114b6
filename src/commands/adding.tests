// What `add` stores and refuses, and what `list` then shows.
import codec
import random
import time { Date }
import server/scenarios { CommandResult, check_all_or_nothing, run_command, write_file }
import ../catalog
import ../pbm { Mask }
import ../plain
import ./archives { marsh, write_dots, write_scenes, write_strip }
import ./machine { answers_of, expect_failure, printed, scene_file, stored, with_tool }
import ./model { cells_text }

test "scenes are listed in the order that they were added" with scenarios {
  with_tool(() => {
    expect printed("add ix june.pbm") == "added 1 scene\n"
    expect printed("add ix ./may.pbm july.pbm") == "added 2 scenes\n"
    expect printed("list ix") == """
      2026-06-01 june: 2,0,4x3, 6 clear, 16 bytes
      2026-05-01 may: 0,0,4x4, 13 clear, 16 bytes
      2026-07-01 july: 0,0,2x2, 0 clear, 0 bytes

      """
  })
}

test "the same scene can be added again, but not another of its name" with scenarios {
  with_tool(() => {
    expect printed("add ix june.pbm june.pbm") == "added 1 scene, and already had 1\n"
    listed = printed("list ix")
    for other in [
      scene_file("2026-06-02", "2,0", ["1111", "1100", "0000"]),
      scene_file("2026-06-01", "2,0", ["1111", "1100"]),
      scene_file("2026-06-01", "2,0", ["1111", "1010", "0000"]),
      scene_file("2026-06-01", "2,0", ["0000", "0000", "0000"]),
    ] {
      write_file("june.pbm", other)
      expect_failure("add ix may.pbm june.pbm", "the index has a different scene named june")
      expect printed("list ix") == listed
    }
  })
}

test "a name that's taken stops the whole add, even from another folder" with scenarios {
  with_tool(() => {
    write_scenes(marsh)
    expect printed("add ix marsh1.pbm marsh3z.pbm marsh3a.pbm marsh3z.pbm")
      == "added 3 scenes, and already had 1\n"
    earlier = answers_of("ix")

    write_file("new.pbm", scene_file("2026-06-09", "0,0", ["1111", "1111"]))
    write_file("other/marsh3z.pbm", scene_file("2026-06-03", "0,0", ["1100", "0100"]))
    expect_failure(
      "add ix new.pbm other/marsh3z.pbm",
      "the index has a different scene named marsh3z",
    )
    expect answers_of("ix") == earlier
  })
}

test "one bad file stops the whole add" with scenarios {
  with_tool(() => {
    write_file("undated.pbm", "P1 #origin: 0,0\n1 1 1")
    write_file("notes", "hello")
    write_file(".pbm", stored("may.pbm"))
    expect_failure("add ix may.pbm notes", "notes: it isn't a PBM picture (P1 or P4)")
    expect_failure("add ix may.pbm gone.pbm", "gone.pbm: no such file or folder")
    expect_failure("add ix .pbm", ".pbm: its name is blank or can't be printed")
    expect_failure(
      "add ix undated.pbm",
      "undated.pbm: its header needs one line such as '# date: 2026-06-01'",
    )
    expect_failure("list ix", "that folder has no index; `add` creates one")
  })
}

test "of several bad files among many, the first is reported" with scenarios {
  with_tool(() => {
    write_file("notes", "hello")
    files = "{write_dots(0, 9)} notes gone.pbm{write_dots(9, 20)}"
    expect_failure("add ix{files}", "notes: it isn't a PBM picture (P1 or P4)")
    expect_failure("list ix", "that folder has no index; `add` creates one")
  })
}

test "a scene is added under just its file's name, or not at all" with scenarios {
  (middle, is_printable) = each(
    ("\n", false),
    ("\t", false),
    ("\r", false),
    ("\u{1b}", false),
    ("\u{7f}", false),
    ("\u{85}", false),
    ("\u{200e}", false),
    ("\u{2028}", false),
    ("\u{202e}", false),
    (`\x0a`, true),
    (`\\`, true),
    (" \"é畑\" ", true),
    ("\u{fffd}", true),
    (".pbm", true),
  )
  folder = each("", "in\nbox/")
  with_tool(() => {
    write_file("{folder}n{middle}l.pbm", stored("june.pbm"))
    _ = printed("add ix july.pbm")
    earlier = printed("list ix")
    outcome = run_command("add ix may.pbm '{folder}n{middle}l.pbm'")
    if is_printable {
      expect outcome == CommandResult { stdout: "added 2 scenes\n" }
      expect printed("list ix").ends_with("\n2026-06-01 n{middle}l: 2,0,4x3, 6 clear, 16 bytes\n")
    } else {
      expect outcome.exit_code == 1 and outcome.stdout == ""
      expect outcome.stderr.ends_with("l.pbm: its name is blank or can't be printed\n")
      expect printed("list ix") == earlier
    }
  })
}

test "a file that's read in bands gives the same scene as one that's read whole" with scenarios {
  var rows = List.filled(2000 * 270, u8(0))
  for at in 0..rows.size by 997 { rows[at] = u8.wrap(at) }
  header = "# origin: 4001,250\n# date: 2026-06-01\n15997 270\n"
  with_tool(() => {
    write_file("wide.pbm", concat(["P4\n", header, rows]))
    expect printed("add ix wide.pbm") == "added 1 scene\n"
    write_file("wide.pbm", concat(["P4\n#", "-".repeat(5000), "\n", header, rows]))
    expect printed("add ix wide.pbm") == "added 0 scenes, and already had 1\n"
    write_file("wide.pbm", concat(["P4\n", header, rows[each(1, 2000)..]]))
    expect_failure("add ix wide.pbm", "wide.pbm: its cells don't match its width and height")
  })
}

test "cloud isn't stored as clear where a range ends with its square" with scenarios {
  with_tool(() => {
    write_file("e.pbm", scene_file("2026-06-01", "255,0", ["10000000011"]))
    expect printed("add ix e.pbm") == "added 1 scene\n"
    expect printed("find ix 255,0,11x1") == """
      2026-06-01 e: 3 cells
        255,0,1x1
        264,0,2x1
      missing: 8 cells
        256,0,8x1

      """
  })
}

test "the index gives back just a mask's cells, wherever its ranges meet seams" (
  part: plain.Part,
  seed: Int,
) with scenarios {
  set_time_limit(120s)
  var rng = random.new(seed)
  clear = plain.ranges_at_seam(part, edit rng)
  count = clear.ranges.sum(range => range.end - range.start)

  // With the wide margin, the file is read in bands.
  mask = plain.mask_of(clear, [0, 0, 5, 1030][rng.below(4)])
  with_tool(() => {
    write_file("s.pbm", pbm.encode(Mask { ..mask, date: Date.of(2026, 6, 1) }))
    _ = printed("add ix s.pbm")
    expect printed("list ix").contains(", {count} clear, ")

    // It has all of the mask's cells, and no more than that many.
    heading = "2026-06-01 s: {cells_text(count)}\n"
    expect printed("find ix --mask s.pbm --show totals") == "{heading}missing: 0 cells\n"
    expect printed("find ix 0,0,16777216x16777216 --show totals").starts_with(heading)
  })
}

fn shelf_sizes() -> List<Size> {
  contents = catalog.decode(stored("ix/scenes.catalog")) else panic("no catalog")
  contents.shelves.map(shelf => shelf.scene_count)
}

test "scenes on shelves are listed, found and known by name" with scenarios {
  with_tool(() => {
    var count = 0
    for (end, sizes) in [
      (150, [150].list()),
      (215, [150, 65].list()),
      (280, [280].list()),
      (283, [280].list()),
    ] {
      _ = printed("add ix{write_dots(count, end)}")
      count = end
      expect shelf_sizes() == sizes
      expect printed("list ix").lines()
        == List
          .filled_by(count, x => "2026-06-01 d{x}: {x * 100},0,1x1, 1 clear, 14 bytes")
          .map(line => line[..])
      expect printed("find ix 0,0,30000x1 --show totals").lines()[..count]
        == List.filled_by(count, i => "2026-06-01 d{count - 1 - i}: 1 cell").map(line => line[..])
      expect printed("find ix 4100,0,1x1")
        == "2026-06-01 d41: 1 cell\n  4100,0,1x1\nmissing: 0 cells\n"
      expect printed("add ix d0.pbm d{count - 1}.pbm") == "added 0 scenes, and already had 2\n"
    }

    write_file("d7.pbm", stored("may.pbm"))
    expect_failure("add ix d7.pbm", "the index has a different scene named d7")
  })
}

test "an index from before there were shelves still opens" with scenarios {
  with_tool(() => {
    _ = printed("add ix july.pbm")
    write_file(
      "ix/scenes.catalog",
      codec.from_hex(
        "d5d8c187823975e788a1052b08df305e971798a4a8195e50436d617947302c302c3478340da10202c7b9f30084f30de88d87abfcfa00011b8c6ae53c1010"
      ) else panic("not hex"),
    )
    write_file(
      "ix/scenes.ranges",
      codec.from_hex("0000000004000000fad80a2600090304") else panic("not hex"),
    )
    expect printed("add ix may.pbm{write_dots(1, 70)}") == "added 69 scenes, and already had 1\n"
    expect printed("find ix 0,0,6x4 --show totals")
      == "2026-05-01 may: 13 cells\nmissing: 11 cells\n"
  })
}

test "whatever fails, an add keeps all of its scenes or none" with scenarios {
  is_first_add = each(true, false)
  with_tool(() => {
    if not is_first_add { _ = printed("add ix july.pbm") }
    check_all_or_nothing("add ix may.pbm june.pbm", reads: ["list ix", "find ix 0,0,6x4"])
  })
}

test "whatever fails, an add that merges shelves keeps all of its scenes or none" with scenarios {
  with_tool(() => {
    write_strip("first", 0)
    write_strip("second", 1)
    _ = printed("add ix first.pbm")
    check_all_or_nothing("add ix may.pbm second.pbm", reads: ["list ix", "find ix 0,0,6x4"])
  })
}

test "a first add that fails after writing ranges leaves no index, and no damage" with scenarios {
  with_tool(() => {
    // Meeting a scene again makes it write what it has.
    expect_failure("add ix may.pbm may.pbm gone.pbm", "gone.pbm: no such file or folder")
    expect stored("ix/scenes.ranges").is_empty()

    // If it had been killed, it would have left some.
    write_file("ix/scenes.ranges", "part of a patch")
    expect_failure("find ix 0,0,6x4", "that folder has no index; `add` creates one")
    expect printed("add ix june.pbm") == "added 1 scene\n"
    expect printed("list ix") == "2026-06-01 june: 2,0,4x3, 6 clear, 16 bytes\n"
  })
}
