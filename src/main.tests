// The command line, and `generate`. The other subjects each have a file in commands/.
import server/scenarios { run_command }
import ./catalog
import ./commands/archives { marsh, with_index }
import ./commands/machine { printed, stored, with_tool }

test "a wrong command line exits with 2" with scenarios {
  with_tool(() => {
    for command in [
      "",
      "add ix",
      "list",
      "remove ix",
      "generate in 0,0,1x1 --from 2026-06-01 --size 0",
      "generate in 0,0,1x1 --from 9999-12-31 --count 2",
      "find ix",
      "find ix 0,0,0x1",
      "find ix --fields",
      "find ix --fields one.txt 0,0,4x4",
      "find ix --fields one.txt --mask may.pbm",
      "find ix 0,0,1x1 --to june",
      "find ix 0,0,1x1 --from 2026-06-02 --to 2026-06-01",
    ] {
      expect run_command(command).exit_code == 2
    }
  })
}

test "dates that are the wrong way round are explained" with scenarios {
  with_index(marsh, () => {
    outcome = run_command("find ix 0,0,4x2 --from 2026-06-03 --to 2026-06-02")
    expect outcome.exit_code == 2 and outcome.stdout == ""
    expect outcome.stderr.contains("--from is after --to")
  })
}

test "if a date or --show is given twice, the last counts" with scenarios {
  with_index(marsh, () => {
    expect printed("find ix 0,0,4x2 --to 2026-06-03 --to 2026-06-02 --show map --show totals")
      == "2026-06-01 marsh1: 7 cells\nmissing: 1 cell\n"
  })
}

test "generated scenes are a day apart, partly cloudy, and the same each time" with scenarios {
  with_tool(() => {
    for folder in ["a", "b"] {
      expect printed("generate {folder} 0,0,1x1 --from 2026-06-30 --count 2 --size 70")
        == "generated 2 scenes\n"
    }

    expect printed("add ix a/sat1-001.pbm a/sat1-002.pbm b/sat1-001.pbm b/sat1-002.pbm")
      == "added 2 scenes, and already had 2\n"
    scenes = catalog.decode(stored("ix/scenes.catalog"))?.scenes else panic("no catalog")
    expect scenes.map(scene => "{scene.date} {scene.bounds}")
      == ["2026-06-30 0,0,70x70", "2026-07-01 0,0,70x70"]
    expect scenes.all(scene => 0 < scene.clear_count < 70 * 70)
  })
}
