// The scenes and fields that the tests of several subjects share.
import random
import time { Date }
import server/scenarios { write_file }
import ../grid { Length, Rect }
import ../pbm { Mask }
import ../weather
import ./machine { printed, scene_file, with_tool }
import ./model { shot_name }

// A scene that's drawn by hand. No two have the same name, so a test's output says which it means.
pub data Sketch { name: Text, date: Text, origin: Text = "0,0", rows: List<Text> }

// One row of four cells, for tests that add a scene at a time.
pub const lane: List<Sketch> = [
  Sketch { name: "lane1", date: "2026-06-01", rows: ["1111"] },
  Sketch { name: "lane2", date: "2026-06-02", rows: ["1100"] },
  Sketch { name: "lane3", date: "2026-06-03", rows: ["0001"] },
]

// Its southwest cell is never clear.
pub const meadow: List<Sketch> = [
  Sketch { name: "meadow1", date: "2026-06-01", rows: ["111111", "111111", "111111", "011111"] },
  Sketch { name: "meadow2", date: "2026-06-02", rows: ["001111", "000111", "000000", "000000"] },
]

// The last scene isn't the newest, and its name only looks as if it were escaped.
pub const valley: List<Sketch> = [
  Sketch { name: "valley1", date: "2026-06-01", rows: ["111111111", "111111111", "111111111"] },
  Sketch { name: "valley3", date: "2026-06-03", rows: ["011000000", "000001000", "000000000"] },
  Sketch { name: `n\x0al`, date: "2026-06-02", origin: "3,0", rows: ["1"] },
]

// Its scenes are two days apart, so a field's first day can fall on one or between two.
pub const farm: List<Sketch> = [
  Sketch { name: "farm1", date: "2026-06-01", rows: ["111111111", "111111110"] },
  Sketch { name: "farm3", date: "2026-06-03", rows: ["110110111", "110110000"] },
  Sketch { name: "farm5", date: "2026-06-05", rows: ["100100000", "100000110"] },
]

// Two scenes share a date, and the one that's added later has the earlier name.
pub const marsh: List<Sketch> = [
  Sketch { name: "marsh1", date: "2026-06-01", rows: ["1111", "1110"] },
  Sketch { name: "marsh3z", date: "2026-06-03", rows: ["1100", "1000"] },
  Sketch { name: "marsh3a", date: "2026-06-03", rows: ["0110", "0000"] },
]

pub fn write_scenes(archive: [Sketch]) {
  for sketch in archive {
    rows = sketch.rows.map(row => row[..])
    write_file("{sketch.name}.pbm", scene_file(sketch.date, sketch.origin, rows))
  }
}

// Starts a machine on which the index ix has just these scenes.
pub fn with_index(archive: [Sketch], steps: fn()) {
  with_tool(() => {
    write_scenes(archive)
    files = archive.map(sketch => "'{sketch.name}.pbm'").join(" ")
    expect printed("add ix {files}") == "added {archive.size} scenes\n"
    steps()
  })
}

// Writes scenes of one cell each, in a row, and returns their files' names.
pub fn write_dots(first: Int, end: Int) -> Text {
  var files = ""
  for x in first..end {
    write_file("d{x}.pbm", scene_file("2026-06-01", "{x * 100},0", ["1"]))
    files.add(" d{x}.pbm")
  }

  files
}

// Writes a field around each of the first few dots.
pub fn write_dot_fields(count: Int) {
  lines = List.filled_by(count, i => "f{i}: POLYGON (({i}00 0, {i}03 0, {i}00 3, {i}00 0))")
  write_file("dots.txt", lines.join("\n"))
}

// A scene with a clear cell in so many tiles that it's shelved at once.
pub fn write_strip(name: Str, y: Int) {
  tile = concat([[u8(0x80)], List.filled(511, u8(0))])
  header = "P4 # origin: 0,{y}\n# date: 2026-08-01\n{128 * 4096} 1\n"
  write_file("{name}.pbm", concat([header, tile.repeat(128)]))
}

pub fn cloudy(around: Rect, side: Length, edit rng: random.Rng) -> Mask {
  weather.scene(around, side, Date.of(2026, 6, 1) else panic("no such day"), edit rng)
}

pub fn add_cloudy_scenes(ground: Rect, edit rng: random.Rng) {
  // With the larger number, the scenes are shelved.
  var files = ""
  for i in 0..[4, 30][rng.below(2)] {
    scene = cloudy(ground, 70, edit rng)
    date = Date.of(2026, 6, rng.between(1, 4))
    write_file("{shot_name(i)}.pbm", pbm.encode(Mask { ..scene, date }))
    files.add(" {shot_name(i)}.pbm")
  }

  _ = printed("add ix{files}")
}
