import ./plain_fields { multipolygon_text, polygon_text }

const triangle = "POLYGON ((0 0, 4 0, 4 4, 0 0))"

fn fields_in(file: [u8]) -> List<Field> {
  var names = Set<Text>()
  parse(file, edit names)
}

fn hundredths(number: Str) -> Int {
  fields_in("a: POLYGON ((0 0, {number} 0, 4 4, 0 0))")[0].polygons[0].rings[0][1].x
}

test hundredths {
  "7"                                => 700
  "7."                               => 700
  "8.5"                              => 850
  "0.5049"                           => 50
  "0.505"                            => 51
  "0.50499999999999999999999999999"  => 50
  "9.995"                            => 1000
  "00000000000000000000000000012.25" => 1225
  "16777215.995"                     => 1_677_721_600
  "16777216.004999"                  => 1_677_721_600
}

test "a name is all before the last colon, trimmed of spaces" {
  file = "\u{feff} Lot 7: east :{triangle}\r\n\r\n \t\nPré  vert:{triangle}\npré  vert:{triangle}"
  expect fields_in(file).map(field => "{field.name}") == ["Lot 7: east", "Pré  vert", "pré  vert"]
}

test "a ring only has to close after rounding" {
  expect fields_in("a: POLYGON ((0.004 0, 4 0, 4 4, 0 0.0049))") == fields_in("a: {triangle}")
}

fn first_day(ending: Str) -> Date? { fields_in("a: {triangle}{ending}")[0].first_day }

test first_day {
  ""                          => none
  "  \r\n"                    => none
  " FROM 2026-06-03"          => Date.of(2026, 6, 3)
  "from 2024-02-29"           => Date.of(2024, 2, 29)
  "  fRoM   0000-01-01  \r\n" => Date.of(0, 1, 1)
  " From 9999-12-31\n"        => Date.of(9999, 12, 31)
}

data Drawn { corners: (Corner, Corner, Corner), more: List<Corner> }
type Rings = List<Drawn> where 1 <= it.size <= 3
type Drawing = List<Rings> where 1 <= it.size <= 3

fn Drawn.ring(self) -> Ring {
  (first, second, third) = @corners
  [first, second, third].list() + @more + [first].list()
}

test "a boundary reads back, however it's spaced" (drawing: Drawing, is_spaced: Bool) {
  gap = if is_spaced { "  " } else { "" }
  polygons = drawing.map(rings => Polygon { rings: rings.map(drawn => drawn.ring()) })
  expect fields_in("a:{gap}MultiPolygon{multipolygon_text(polygons, gap)}")[0].polygons == polygons
  expect fields_in("a:{gap}polygon{polygon_text(polygons[0], gap)}")[0].polygons == polygons[..1]
}

table Ending | text: Str      | is_line_end: Bool {
  newline    | "\n"           | true
  windows    | "\r\n\r\n"     | true
  nothing    | ""             | false
  spaces     | "  "           | false
  carriage   | "\r"           | false
  semicolon  | "; "           | false
  note       | " # was: "     | false
  label      | " (old) note:" | false
}

table Label | text: Str {
  plain     | "West"
  copied    | "Polygon (2)"
  lot       | "Lot 7: east"
  hash      | "# 12"
  brackets  | "((a)) polygon (b (c)) poly gon (("
}

data Entry {
  label: Label,
  drawing: Drawing,
  is_spaced: Bool,
  is_lower_case: Bool,
  first_day: Date?,
  ending: Ending,
}

type Entries = List<Entry> where 1 <= it.size <= 4

test "every field that's written is read as it was written, or the file is refused" (
  entries: Entries,
) {
  var file = "", written = List<Field>()
  for i, entry in entries {
    (name, gap) = ("{entry.label.text} {i}", if entry.is_spaced { "  " } else { "" })
    polygons = entry.drawing.map(rings => Polygon { rings: rings.map(drawn => drawn.ring()) })
    boundary = if polygons is [only] {
      "POLYGON{polygon_text(only, gap)}"
    } else {
      "MULTIPOLYGON{multipolygon_text(polygons, gap)}"
    }

    file.add("{name}:{if entry.is_lower_case { boundary.lower_ascii() } else { boundary }}")
    if entry.first_day is some(day) { file.add(" FROM {day}") }
    if i < entries.size - 1 { file.add(entry.ending.text) }
    written.push(Field { name, polygons, first_day: entry.first_day })
  }

  if entries[..entries.size - 1].all(entry => entry.ending.is_line_end) {
    expect fields_in(file) == written
  } else {
    expect fields_in(file) fails :bad_line(_, :extra_text)
  }
}

test "the first bad line is reported, counting blank ones" {
  cases: List<(Text, Mistake)> = [
    (triangle, :no_colon),
    (" : {triangle}", :bad_name),
    ("a\u{1b}b: {triangle}", :bad_name),
    ("\ta: {triangle}", :bad_name),
    (" good : {triangle}", :repeated_name),
    ("a:", :bad_keyword),
    ("a: POLYGON EMPTY", :bad_keyword),
    ("a: POLYGON Z ((0 0 0, 4 0 0, 4 4 0, 0 0 0))", :bad_keyword),
    ("a: LINESTRING (0 0, 4 0)", :bad_keyword),
    ("a: POLYGON", :bad_punctuation),
    ("a: POLYGON ()", :bad_punctuation),
    ("a: POLYGON (0 0, 4 0, 4 4, 0 0)", :bad_punctuation),
    ("a: POLYGON ((0 0, 4 0, 4 4, 0 0)", :bad_punctuation),
    ("a: POLYGON ((0 0, 4 0, 4 4, 0 0),)", :bad_punctuation),
    ("a: POLYGON ((0 0, 4 0, 4 4, 0 0) (0 0, 4 0, 4 4, 0 0))", :bad_punctuation),
    ("a: POLYGON ((0 0, 4 0 1, 4 4, 0 0))", :bad_punctuation),
    ("a: MULTI{triangle}", :bad_punctuation),
    ("a: POLYGON (((0 0, 4 0, 4 4, 0 0)))", :bad_corner),
    ("a: POLYGON ((0 0, 4 0, 4 4, 0 0,))", :bad_corner),
    ("a: POLYGON ((0 0, 4, 4 4, 0 0))", :bad_corner),
    ("a: POLYGON ((0 0, 4\t0, 4 4, 0 0))", :bad_corner),
    ("a: POLYGON ((0 0, -0 0, 4 4, 0 0))", :bad_corner),
    ("a: POLYGON ((0 0, +4 0, 4 4, 0 0))", :bad_corner),
    ("a: POLYGON ((0 0, .5 0, 4 4, 0 0))", :bad_corner),
    ("a: POLYGON ((0 0, 1e2 0, 4 4, 0 0))", :bad_corner),
    ("a: POLYGON ((0 0, 1.2.3, 4 4, 0 0))", :bad_corner),
    ("a: POLYGON ((0 0, 4 16777216.005, 4 4, 0 0))", :off_grid),
    ("a: POLYGON ((0 0, 16777217 0, 4 4, 0 0))", :off_grid),
    ("a: POLYGON ((0 0, 99999999999999999999999 0, 4 4, 0 0))", :off_grid),
    ("a: POLYGON ((0 0, 4 0, 0 0))", :bad_ring),
    ("a: POLYGON ((0 0, 4 0, 4 4, 0 0.005))", :bad_ring),
    ("a: {triangle})", :extra_text),
    ("a: {triangle} {triangle}", :extra_text),
    ("a: {triangle} 2026-06-03", :extra_text),
    ("a: {triangle} TO 2026-06-03", :extra_text),
    ("a: {triangle} FROM2026-06-03", :extra_text),
    ("a: {triangle}\tFROM 2026-06-03", :extra_text),
    ("a: {triangle} FROM\t2026-06-03", :extra_text),
    ("a: {triangle} FROM", :bad_date),
    ("a: {triangle} FROM  ", :bad_date),
    ("a: {triangle} FROM 2026-02-29", :bad_date),
    ("a: {triangle} FROM 2026-6-3", :bad_date),
    ("a: {triangle} FROM 2026-06-031", :bad_date),
    ("a: {triangle} FROM 2026-06-03\t", :bad_date),
    ("a: {triangle} FROM 2026-06-03 FROM 2026-06-03", :bad_date),
    ("a: {triangle} FROM 2026-06-01 TO 2026-06-04", :bad_date),
    ("a: {triangle} FROM 2026-06-03 10:30", :extra_text),
    ("Polygon( (: {triangle}", :extra_text),
    ("Polygon (2): {triangle}b: {triangle}", :extra_text),
    ("a: FROM 2026-06-03 {triangle}", :bad_keyword),
  ]

  for (line, mistake) in cases {
    expect problem_with("good: {triangle}\r\n\n{line}\nalso bad\n") == :bad_line(3, mistake)
  }

  expect problem_with(concat(["\nPr", [0xe9], ": {triangle}"])) == :bad_line(2, :not_utf8)
}

fn problem_with(file: [u8]) -> Problem {
  _ = fields_in(file) catch problem { return problem }
  panic("the file was accepted")
}

test "a file has to have a field" { expect fields_in(each("", "\n", " \r\n\n")) fails :no_fields }
