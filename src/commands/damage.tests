// A damaged index gives an error, and never a wrong answer.
import server/scenarios { read_file_bytes, remove_file, run_command, write_file }
import ../finding { Show }
import ./archives { write_dot_fields, write_dots }
import ./machine { damaged, expect_failure, printed, scene_file, stored, with_tool }

test "nothing is added to an index with a file that's cut short" with scenarios {
  file = each("ix/scenes.catalog", "ix/scenes.ranges")
  with_tool(() => {
    _ = printed("add ix may.pbm")
    write_file(file, stored(file)[..10])
    expect_failure("add ix june.pbm", damaged)
  })
}

test "an index that has lost a file is called damaged, and its other file is left alone"
    with scenarios {
  (lost, kept) =
    each(("ix/scenes.catalog", "ix/scenes.ranges"), ("ix/scenes.ranges", "ix/scenes.catalog"))
  count = each(1, 130)
  with_tool(() => {
    _ = printed("add ix{write_dots(0, count)}")
    (listed, lost_bytes, kept_bytes) = (printed("list ix"), stored(lost), stored(kept))
    remove_file(lost)
    for command in ["add ix gone.pbm", "add ix may.pbm", "list ix", "find ix 0,0,6x4"] {
      expect_failure(command, damaged)
      expect read_file_bytes(lost) is none and stored(kept) == kept_bytes
    }

    write_file(lost, lost_bytes)
    expect printed("list ix") == listed
  })
}

test "every command calls an index damaged if a file is lost or cut short, wherever the cut is"
    with scenarios {
  file = each("ix/scenes.catalog", "ix/scenes.ranges")
  count = each(1, 3, 30)  // The last makes a shelf.
  command = each("add ix may.pbm", "add ix d0.pbm", "list ix", "find ix 0,0,1x1", "find ix 0,9,1x1")
  with_tool(() => {
    _ = printed("add ix{write_dots(0, count)}")
    _ = printed("add ix june.pbm")
    whole = stored(file)
    for size in [whole.size - 1, whole.size / 2, 1, 0] {
      write_file(file, whole[..size])
      expect_failure(command, damaged)
      expect stored(file) == whole[..size]
    }

    remove_file(file)
    expect_failure(command, damaged)
  })
}

test "a lost catalog is noticed even if no scene had a clear cell" with scenarios {
  with_tool(() => {
    _ = printed("add ix july.pbm")
    remove_file("ix/scenes.catalog")
    for command in ["add ix may.pbm", "list ix"] { expect_failure(command, damaged) }
  })
}

test "ranges with no catalog are damage, even if they were never an index's" with scenarios {
  with_tool(() => {
    write_file("ix/scenes.ranges", "ranges with no catalog\n")
    expect_failure("add ix may.pbm", damaged)
    expect stored("ix/scenes.ranges") == "ranges with no catalog\n".bytes
    expect read_file_bytes("ix/scenes.catalog") is none
  })
}

test "a damaged shelf gives an error or the right answer" with scenarios {
  with_tool(() => {
    _ = printed("add ix{write_dots(0, 65)}")
    commands = ["list ix", "find ix 0,0,6500x1 --show totals"]
    whole = stored("ix/scenes.ranges")
    answers = commands.map(command => printed(command))
    for at in 0..whole.size by 211 {
      var flipped = copy whole
      flipped[at] ^= 1
      write_file("ix/scenes.ranges", flipped)

      // Each byte is used by just one of the two.
      unharmed = if run_command(commands[0]).exit_code == 0 { 0 } else { 1 }
      expect printed(commands[unharmed]) == answers[unharmed]
      expect_failure(commands[1 - unharmed], damaged)
    }
  })
}

test "a damaged index gives an error, and no part of a view" with scenarios {
  file = each("ix/scenes.catalog", "ix/scenes.ranges")
  with_tool(() => {
    _ = printed("add ix may.pbm june.pbm")
    whole = stored(file)
    for at in 0..whole.size {
      var flipped = copy whole
      flipped[at] ^= 1
      for contents in [flipped, copy whole[..at]] {
        write_file(file, contents)
        expect_failure("find ix 0,0,6x4", damaged)
      }
    }
  })
}

test "nothing is printed if only the last field meets damage" with scenarios {
  (count, show) = (each(2, 9), each(Show.all))
  with_tool(() => {
    _ = printed("add ix{write_dots(0, count)}")
    var ranges = stored("ix/scenes.ranges")
    ranges[ranges.size - 1] ^= 1
    write_file("ix/scenes.ranges", ranges)

    write_dot_fields(count - 1)
    _ = printed("find ix --fields dots.txt --show {show.name}")
    write_dot_fields(count)
    expect_failure("find ix --fields dots.txt --show {show.name}", damaged)
  })
}

test "a field meets no damage in a scene that's too old for it, or that it has no need of"
    with scenarios {
  with_tool(() => {
    write_file("old.pbm", scene_file("2026-06-01", "0,0", ["1100"]))
    write_file("new.pbm", scene_file("2026-06-03", "0,0", ["1011"]))
    _ = printed("add ix old.pbm new.pbm")
    write_file(
      "farm.txt",
      "Sown: POLYGON ((0 0, 2 0, 2 1, 0 1, 0 0)) FROM 2026-06-02\n"
        + "Grass: POLYGON ((2 0, 4 0, 4 1, 2 1, 2 0))",
    )

    sound = printed("find ix --fields farm.txt")
    var ranges = stored("ix/scenes.ranges")
    ranges[0] ^= 1
    write_file("ix/scenes.ranges", ranges)
    expect printed("find ix --fields farm.txt") == sound
    expect_failure("find ix 0,0,4x1", damaged)
  })
}
