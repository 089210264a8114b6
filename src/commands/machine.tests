// Runs commands on the simulated machine, and writes and reads its files.
import server/scenarios { CommandResult, read_file_bytes, run_command, write_file }
import ../main

pub fn scene_file(date: Str, origin: Str, rows: [Str]) -> Text {
  "P1\n# date: {date}\n# origin: {origin}\n{rows[0].size} {rows.size}\n{rows.join("\n")}\n"
}

// Starts a machine that has the real main, and three small scenes that aren't in any index yet.
pub fn with_tool(steps: fn()) {
  scenarios.run(main.main, autostart: false, () => {
    write_file("may.pbm", scene_file("2026-05-01", "0,0", ["1111", "1111", "1110", "1100"]))
    write_file("june.pbm", scene_file("2026-06-01", "2,0", ["1111", "1100", "0000"]))
    write_file("july.pbm", scene_file("2026-07-01", "0,0", ["00", "00"]))
    steps()
  })
}

pub fn printed(command: Str) -> Text {
  outcome = run_command(command)
  expect outcome.exit_code == 0 and outcome.stderr == ""
  outcome.stdout
}

pub fn expect_failure(command: Str, message: Str) {
  expect run_command(command) == CommandResult { exit_code: 1, stderr: "clearview: {message}\n" }
}

pub const damaged = "the index is damaged; add its scenes to a new one"

pub fn stored(file: Str) -> List<u8> { read_file_bytes(file) else panic("no {file}") }

// All that an index has to say about its scenes.
pub fn answers_of(folder: Str) -> Text {
  printed("list {folder}") + printed("find {folder} 0,0,6x4")
}
