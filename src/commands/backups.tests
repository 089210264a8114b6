// Folders that share a file of ranges, and catalogs that are put back.
import file_details
import io
import sim
import server/scenarios {
  check_all_or_nothing, check_concurrent, main_host, run_command, write_file,
}
import ./archives { lane, write_dots, write_scenes }
import ./machine { answers_of, expect_failure, printed, scene_file, stored, with_tool }

// Does what `cp -al` does.
fn link_copy(from: Path, to: Path) {
  main_host().run_function(() => {
    io.make_folders(to)
    for name in io.list_names(from) { file_details.make_hard_link("{from}/{name}", "{to}/{name}") }
  })
}

// The lane's scenes and a bad file are there to be added.
fn with_lane(steps: fn()) {
  with_tool(() => {
    write_scenes(lane)
    write_file("bad.pbm", "junk\n")
    steps()
  })
}

const lanes_1_and_2 =
  "2026-06-02 lane2: 2 cells\n  0,0,2x1\n2026-06-01 lane1: 2 cells\n  2,0,2x1\nmissing: 0 cells\n"

const lanes_1_and_3 =
  "2026-06-03 lane3: 1 cell\n  3,0,1x1\n2026-06-01 lane1: 3 cells\n  0,0,3x1\nmissing: 0 cells\n"

test "adding to a hard-linked copy doesn't harm the original" with scenarios {
  with_lane(() => {
    _ = printed("add live lane1.pbm")
    link_copy("live", "snap")
    _ = printed("add live lane2.pbm")
    expect_failure("add snap bad.pbm", "bad.pbm: it isn't a PBM picture (P1 or P4)")
    expect printed("find live 0,0,4x1") == lanes_1_and_2
    _ = printed("add snap lane3.pbm")
    expect printed("find live 0,0,4x1") == lanes_1_and_2
    expect printed("find snap 0,0,4x1") == lanes_1_and_3
  })
}

test "a newer catalog can be put back after an add with an older one" with scenarios {
  with_lane(() => {
    _ = printed("add ix lane1.pbm")
    older = stored("ix/scenes.catalog")
    _ = printed("add ix lane2.pbm")
    newer = stored("ix/scenes.catalog")

    write_file("ix/scenes.catalog", older)
    expect printed("list ix") == "2026-06-01 lane1: 0,0,4x1, 4 clear, 16 bytes\n"
    _ = printed("add ix lane3.pbm")
    expect printed("find ix 0,0,4x1") == lanes_1_and_3
    write_file("ix/scenes.catalog", newer)
    expect printed("find ix 0,0,4x1") == lanes_1_and_2
  })
}

test "bytes that no catalog names are kept, and change no output" with scenarios {
  unnamed = "bytes that this catalog doesn't name\n"
  with_lane(() => {
    write_file("cloud.pbm", scene_file("2026-06-09", "0,0", ["0000"]))
    _ = printed("add ix cloud.pbm")
    write_file("ix/scenes.ranges", unnamed)
    expect_failure(
      "add ix lane1.pbm lane1.pbm bad.pbm",
      "bad.pbm: it isn't a PBM picture (P1 or P4)",
    )
    expect stored("ix/scenes.ranges") == unnamed.bytes
    expect printed("add ix lane1.pbm lane2.pbm") == "added 2 scenes\n"
    expect stored("ix/scenes.ranges").starts_with(unnamed)
    expect printed("list ix") == """
      2026-06-09 cloud: 0,0,4x1, 0 clear, 0 bytes
      2026-06-01 lane1: 0,0,4x1, 4 clear, 16 bytes
      2026-06-02 lane2: 0,0,4x1, 2 clear, 14 bytes

      """
    expect printed("find ix 0,0,5x1") == """
      2026-06-02 lane2: 2 cells
        0,0,2x1
      2026-06-01 lane1: 2 cells
        2,0,2x1
      missing: 1 cell
        4,0,1x1

      """
  })
}

// Leaves live with lane1 and lane2, and snap with just lane1.
fn with_backup(steps: fn()) {
  with_lane(() => {
    _ = printed("add live lane1.pbm")
    link_copy("live", "snap")
    _ = printed("add live lane2.pbm")
    steps()
  })
}

const both_folders: List<Text> = [
  "list live", "find live 0,0,6x4", "list snap", "find snap 0,0,6x4",
]

test "adds at once to folders that share their ranges act as if one ran after the other"
    with scenarios {
  set_time_limit(120s)
  (one, other) = each(("live", "snap"), ("snap", "live"))
  first = each("add {one} lane3.pbm", "add {one} lane3.pbm lane1.pbm bad.pbm")
  second =
    each("add {other} june.pbm", "add {other} june.pbm lane1.pbm bad.pbm", "find {other} 0,0,6x4")
  with_backup(() => check_concurrent(first, second, reads: both_folders))
}

test "whatever fails, an add to a backup keeps all of its scenes or none" with scenarios {
  with_backup(() => {
    live = answers_of("live")
    check_all_or_nothing("add snap lane3.pbm june.pbm", reads: both_folders)
    expect answers_of("live") == live
  })
}

// Three folders that share one file of ranges. With many scenes, an add reads them on several cores
// and makes a shelf.
type Folder = Int where 0 <= it < 3

table Delivery | count: Int {
  one          | 1
  few          | 3
  many         | 26
}

type Refusal = bad_file | missing_file | name_taken

type Event =
  | add(Folder, Delivery)
  | refuse(Folder, Delivery, Refusal)
  | kill_add(Folder, Delivery, operation: u8)
  | copy_catalog(from: Folder, to: Folder)

type History = List<Event> where it.size <= 8

// What `list` and `find` have to say of an index that has just these dots.
fn answers_for(dots: [Int]) -> Text {
  var answers = ""
  for x in dots {
    answers.add("2026-06-01 d{x}: {x * 100},0,1x1, 1 clear, 14 bytes\n")
  }

  for x in reverse dots { answers.add("2026-06-01 d{x}: 1 cell\n") }
  answers + "missing: {30000 - dots.size} cells\n"
}

fn dot_answers(folder: Folder) -> Text {
  printed("list ix{folder}") + printed("find ix{folder} 0,0,30000x1 --show totals")
}

// `stored` only finds a file by one of its names.
fn shared_ranges() -> List<u8> { main_host().run_function(() => io.read("ix0/scenes.ranges")) }

fn expect_separate_indexes(history: [Event]) {
  _ = printed("add ix0{write_dots(0, 1)}")
  link_copy("ix0", "ix1")
  link_copy("ix0", "ix2")
  write_file("bad.pbm", "junk\n")
  write_file("other/d0.pbm", stored("may.pbm"))

  var dots = List.filled(3, [0].list())
  for i, event in history {
    earlier = shared_ranges()
    first = 1 + 30 * i
    match event {
      :add(folder, delivery) => {
        _ = printed("add ix{folder}{write_dots(first, first + delivery.count)}")
        dots[folder].extend(List.filled_by(delivery.count, k => first + k))
      }
      :refuse(folder, delivery, refusal) => {
        last = match refusal {
          :bad_file => "bad.pbm"
          :missing_file => "gone.pbm"
          :name_taken => "other/d0.pbm"
        }

        // Meeting d0 again makes it write what it has.
        files = "{write_dots(first, first + delivery.count)} d0.pbm {last}"
        expect run_command("add ix{folder}{files}").exit_code == 1
        expect shared_ranges() == earlier
      }
      :kill_add(folder, delivery, operation) => {
        command = "add ix{folder}{write_dots(first, first + delivery.count)} d0.pbm"
        _ = sim.pause_at_file_operation(
          1 + Int(operation) % (30 + 6 * delivery.count),
          1m,
          () => run_command(command),
          _ => scenarios.kill(),
        )

        if dot_answers(folder) != answers_for(dots[folder]) {
          dots[folder].extend(List.filled_by(delivery.count, k => first + k))
        }
      }
      :copy_catalog(from, to) => {
        main_host().run_function(() => {
          io.save("ix{to}/scenes.catalog", io.read("ix{from}/scenes.catalog"))
        })

        dots[to] = dots[from]
      }
    }

    expect shared_ranges().starts_with(earlier)
    for folder in 0..3 { expect dot_answers(folder) == answers_for(dots[folder]) }
  }
}

test "each catalog keeps just its own scenes, whatever is done through the others" (
  history: History,
) with scenarios {
  set_time_limit(120s)
  with_tool(() => expect_separate_indexes(history))
}

test "catalogs keep just their own scenes when they merge shelves that they share" with scenarios {
  set_time_limit(120s)
  with_tool(() => expect_separate_indexes([
    :add(0, :many),
    :copy_catalog(0, 1),
    :add(0, :many),
    :refuse(1, :many, each(Refusal.all)),
    :add(2, :many),
    :add(1, :many),
    :add(0, :one),
  ]))
}

test "an add to either of two folders that share their ranges can be killed at any point"
    with scenarios {
  set_time_limit(120s)
  (folder, operation) = (each(0, 1), each(0..48))
  with_tool(() => expect_separate_indexes([
    :add(0, :one),
    :kill_add(folder, :few, u8(operation)),
    :add(1, :one),
    :add(0, :one),
  ]))
}
