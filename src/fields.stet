// Reads a file of fields. Each line has a name, a colon, a boundary and perhaps a first day:
//
//   Pond field: POLYGON ((0 0, 9 0, 9 8.5, 0 0), (6 1, 8 1, 8 3, 6 1))
//   Strips: MULTIPOLYGON (((0 10, 4 10, 4 12, 0 10)), ((6 10, 9 10, 9 12, 6 10))) FROM 2026-06-03
import time { Date }
import ./catalog { Name }
import ./grid { Cell }
import ./polygon { Corner, Hundredths, Polygon, Ring }

pub data Field { name: Name, polygons: List<Polygon>, first_day: Date? }

pub spec fn Field.has(self, cell: Cell) -> Bool {
  any each in @polygons { each.has(cell) }
}

pub table Mistake | message: Str {
  not_utf8        | "it isn't UTF-8 text"
  no_colon        | "it needs a name, a colon and a boundary"
  bad_name        | "its name is blank or can't be printed"
  repeated_name   | "an earlier field has that name"
  bad_keyword     | "a boundary starts with POLYGON or MULTIPOLYGON"
  bad_punctuation | "its brackets and commas aren't like those in POLYGON ((0 0, 4 0, 4 4, 0 0))"
  bad_corner      | "a corner is two numbers, such as 12 3.5"
  off_grid        | "a corner's X and Y are each from 0 to 16777216"
  bad_ring        | "a ring has at least four corners, and its last equals its first"
  extra_text      | "there's more after its boundary"
  bad_date        | "FROM is followed by a space and a real date such as 2026-06-03, and no more"
}

pub type Problem = bad_line(number: Size, Mistake) | no_fields

pub fn Problem.message(self) -> Text {
  match self {
    :bad_line(number, mistake) => "line {number}: {mistake.message}"
    :no_fields => "it has no fields"
  }
}

const digits = ascii_set("0123456789")

// The part of a boundary that hasn't been read.
type Parser { rest: Str }

fn Parser.read_while(edit self, wanted: AsciiSet) -> Str {
  found = @rest[..@rest.skip(0, wanted)]
  @rest = @rest[found.size..]
  found
}

// Reads this mark if it's next, and returns whether it was.
fn Parser.eat(edit self, mark: Str) -> Bool {
  @rest = @rest.strip_prefix(mark) else return false
  true
}

fn Parser.skip_spaces(edit self) { _ = @read_while(" ") }

// Reads one or more items in brackets, with commas between them.
fn Parser.read_list<T: Owned>(edit self, read_item: fn(edit Parser) -> T fails Mistake) -> List<T> {
  @skip_spaces()
  if not @eat("(") { fail Mistake.bad_punctuation }

  var items = List<T>()
  loop {
    items.push(read_item(edit self))
    @skip_spaces()
    if @eat(")") { return items }
    if not @eat(",") { fail Mistake.bad_punctuation }
  }
}

fn Parser.read_number(edit self) -> Hundredths {
  @skip_spaces()
  whole = @read_while(digits)
  if whole.is_empty() { fail Mistake.bad_corner }
  fraction = if @eat(".") { @read_while(digits) } else { "" }

  // Halves go up, so no digit after the third can change how it's rounded.
  var thousandths = whole.parse_digits_max(10, grid.side) else fail Mistake.off_grid
  for place in 0..3 {
    thousandths = 10 * thousandths + ((fraction.get(place) else '0') - '0')
  }

  Hundredths.of((thousandths + 5) / 10) else fail Mistake.off_grid
}

fn read_corner(edit parser: Parser) -> Corner {
  x = parser.read_number()
  Corner { x, y: parser.read_number() }
}

fn read_ring(edit parser: Parser) -> Ring {
  Ring.of(parser.read_list(read_corner)) else fail Mistake.bad_ring
}

fn read_polygon(edit parser: Parser) -> Polygon { Polygon { rings: parser.read_list(read_ring) } }

// Also returns what follows the boundary's last bracket.
fn parse_boundary(text: Str) -> (List<Polygon>, Str) {
  start = text.find_or_end('(')
  keyword = text[..start].trim_chars(" ")
  var parser = Parser { rest: text[start..] }
  polygons: List<Polygon> = match keyword.upper_ascii() {
    "POLYGON" => [read_polygon(edit parser)]
    "MULTIPOLYGON" => parser.read_list(read_polygon)
    else => fail Mistake.bad_keyword
  }

  (polygons, parser.rest)
}

fn parse_first_day(text: Str) -> Date? {
  (keyword, rest) = text.trim_chars(" ").cut(' ')
  if keyword.is_empty() { return none }
  if not keyword.equals_no_case_ascii("FROM") { fail Mistake.extra_text }

  date = rest else fail Mistake.bad_date
  some(Date.parse(date.trim_chars(" ")) else fail Mistake.bad_date)
}

// Whether a boundary starts anywhere in some text.
fn has_boundary(text: Str) -> Bool {
  capitals = text.upper_ascii()
  capitals.split_text("POLYGON")[1..].any(rest => rest.replace(" ", "").starts_with("(("))
}

// Returns none if the line is blank. `names` are those of the fields so far.
fn parse_line(line: [u8], edit names: Set<Text>) -> Field? {
  text = (line.utf8() else fail Mistake.not_utf8).trim_suffix("\r")
  if text.is_blank() { return none }

  (before, some(boundary)) = text.cut_last(':') else fail Mistake.no_colon
  if has_boundary(before) { fail Mistake.extra_text }
  name = Name.of(before.trim_chars(" ")) else fail Mistake.bad_name
  if not names.add(name) { fail Mistake.repeated_name }
  (polygons, rest) = parse_boundary(boundary)
  Field { name, polygons, first_day: parse_first_day(rest) }
}

const byte_order_mark = "\u{feff}"

// `names` are those of the fields in earlier files, and gains this one's.
pub fn parse(file: [u8], edit names: Set<Text>) -> List<Field> {
  var found = List<Field>(), number: Size = 0
  for line in (file.strip_prefix(byte_order_mark) else file).split('\n') {
    number += 1
    parsed = parse_line(line, edit names) catch mistake { fail Problem.bad_line(number, mistake) }
    if parsed is some(field) { found.push(field) }
  }

  if found.is_empty() { fail Problem.no_fields }
  found
}
