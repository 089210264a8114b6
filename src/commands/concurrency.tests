// Commands that run at the same time, or while their index is moved.
import sim
import server/scenarios { check_concurrent, main_host, write_file }
import ./archives { write_dot_fields, write_dots, write_strip }
import ./machine { answers_of, printed, scene_file, with_tool }

test "two commands at once act as if one ran after the other" with scenarios {
  first = each("add ix may.pbm", "list ix", "find ix 0,0,6x4")
  second = each("add ix june.pbm", "add ix may.pbm", "list ix", "find ix 0,0,6x4")
  with_tool(() => check_concurrent(first, second, reads: ["list ix", "find ix 0,0,6x4"]))
}

test "a report on fields is all from before an add, or all from after it" with scenarios {
  set_time_limit(120s)
  (find, add) = ("find ix --fields dots.txt", "add ix wide.pbm")
  (count, (first, second)) = (each(2, 9), each((find, add), (add, find)))
  with_tool(() => {
    _ = printed("add ix{write_dots(0, count)}")
    write_dot_fields(count)
    write_file("wide.pbm", scene_file("2026-07-01", "0,0", ["1".repeat(900)[..]]))
    check_concurrent(first, second, reads: ["list ix"])
  })
}

fn move(from: Path, to: Path) {
  expect main_host().edit_disk(disk => {
    with Fs = edit disk { Fs.rename(:path(from), :path(to)) }
  }) is :done
}

test "a command keeps to one index, whenever another is moved into its place" with scenarios {
  set_time_limit(120s)
  (verb, operands) = each(("add", "june.pbm"), ("list", ""), ("find", "0,0,6x4"))
  operation = each(1..=40)
  with_tool(() => {
    // One index has a shelf. Each has a twin, which shows what the command does if it's left alone.
    write_strip("strip", 0)
    for folder in ["ix", "ix-twin"] { _ = printed("add {folder} may.pbm strip.pbm") }
    for folder in ["next", "next-twin"] { _ = printed("add {folder} july.pbm") }
    (first, second) = (answers_of("ix"), answers_of("next"))
    on_first = (printed("{verb} ix-twin {operands}"), answers_of("ix-twin"), second)
    on_second = (printed("{verb} next-twin {operands}"), first, answers_of("next-twin"))

    (output, moved) = sim.pause_at_file_operation(
      operation,
      1m,
      () => printed("{verb} ix {operands}"),
      _ => {
        move("ix", "retired")
        move("next", "ix")
      },
    )

    if operation == 40 { expect moved is none }  // So no operation was left out.
    if moved is none { return }
    outcome = (output, answers_of("retired"), answers_of("ix"))
    expect outcome == on_first or outcome == on_second
  })
}
