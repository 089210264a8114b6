// The scenes and fields that the tests of several subjects share.
import random
import time { Date }
import server/scenarios { write_file }
import ../grid { Length, Rect }
import ../pbm { Mask }
import ../weather
import ./machine { printed, scene_file, with_tool }
import ./model { shot_name }

pub fn write_abc() {
  write_file("a.pbm", scene_file("2026-06-01", "0,0", ["1111"]))
  write_file("b.pbm", scene_file("2026-06-02", "0,0", ["1100"]))
  write_file("c.pbm", scene_file("2026-06-03", "0,0", ["0001"]))
  write_file("bad.pbm", "junk\n")
}

pub fn with_farmland(scene: fn()) {
  with_tool(() => {
    write_file("a.pbm", scene_file("2026-06-01", "0,0", ["111111", "111111", "111111", "011111"]))
    write_file("b.pbm", scene_file("2026-06-02", "0,0", ["001111", "000111", "000000", "000000"]))
    _ = printed("add ix a.pbm b.pbm")
    scene()
  })
}

pub fn with_three_scenes(scene: fn()) {
  with_tool(() => {
    write_file("a.pbm", scene_file("2026-06-01", "0,0", ["111111111", "111111111", "111111111"]))
    write_file("b.pbm", scene_file("2026-06-03", "0,0", ["011000000", "000001000", "000000000"]))
    write_file(`n\x0al.pbm`, scene_file("2026-06-02", "3,0", ["1"]))
    expect printed(`add ix a.pbm b.pbm 'n\x0al.pbm'`) == "added 3 scenes\n"
    scene()
  })
}

// Writes scenes of one cell each, in a row, and returns their files' names.
pub fn write_dots(first: Int, end: Int) -> Text {
  var files = ""
  for x in first..end {
    write_file("d{x}.pbm", scene_file("2026-06-01", "{x * 100},0", ["1"]))
    files.add(" d{x}.pbm")
  }

  files
}

// Writes a field around each of the first few dots.
pub fn write_dot_fields(count: Int) {
  lines = List.filled_by(count, i => "f{i}: POLYGON (({i}00 0, {i}03 0, {i}00 3, {i}00 0))")
  write_file("dots.txt", lines.join("\n"))
}

// A scene with a clear cell in so many tiles that it's shelved at once.
pub fn write_strip(name: Str, y: Int) {
  tile = concat([[u8(0x80)], List.filled(511, u8(0))])
  header = "P4 # origin: 0,{y}\n# date: 2026-08-01\n{128 * 4096} 1\n"
  write_file("{name}.pbm", concat([header, tile.repeat(128)]))
}

pub fn cloudy(around: Rect, side: Length, edit rng: random.Rng) -> Mask {
  weather.scene(around, side, Date.of(2026, 6, 1) else panic("no such day"), edit rng)
}

pub fn add_cloudy_scenes(ground: Rect, edit rng: random.Rng) {
  // With the larger number, the scenes are shelved.
  var files = ""
  for i in 0..[4, 30][rng.below(2)] {
    scene = cloudy(ground, 70, edit rng)
    date = Date.of(2026, 6, rng.between(1, 4))
    write_file("{shot_name(i)}.pbm", pbm.encode(Mask { ..scene, date }))
    files.add(" {shot_name(i)}.pbm")
  }

  _ = printed("add ix{files}")
}
