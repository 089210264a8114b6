// Reads and writes masks as PBM pictures, either plain (P1) or binary (P4).
//
// A 1, which viewers draw black, is a cell that's in the mask. Comments in the header place the
// picture on the grid and date it:
//
//   P1
//   # origin: 100,200
//   # date: 2026-06-01
//   3 2
//   110
//   011
import time { Date }
import ./grid { Cell, Rect }

// `rows` is laid out as in a binary PBM: highest bit first, with each row padded to whole bytes.
pub data Mask { bounds: Rect, date: Date?, rows: List<u8> }
  where rows.size == row_size(bounds) * bounds.height

pub fn row_size(bounds: Rect) -> Int { (bounds.width + 7) / 8 }

pub spec fn Mask.has(self, cell: Cell) -> Bool {
  opaque

  (column, row) = (cell.x - @bounds.x, cell.y - @bounds.y)
  @bounds.has(cell) and is_set(@rows, row * ((@bounds.width + 7) / 8), column)
}

// Whether a bit is set, counting from the highest of the byte at `first`.
pub spec fn is_set(bytes: [u8], first: Int, bit: Int) -> Bool {
  has_bit(bytes.get(first + bit / 8) else 0, 7 - bit % 8)
}

pub table Problem | message: Str {
  not_pbm         | "it isn't a PBM picture (P1 or P4)"
  bad_size        | "its header has no valid width and height"
  bad_origin      | "its header needs one line such as '# origin: 100,200'"
  bad_date        | "its header needs one line such as '# date: 2026-06-01'"
  off_grid        | "it has to have at least one cell, and lie on the grid of 16777216x16777216"
  bad_cells       | "its cells don't match its width and height"
}

const blanks = ascii_set(" \t\r\n\u{b}\u{c}")
const digits = ascii_set("0123456789")
const line_ends = ascii_set("\r\n")

// The part of a file that hasn't been read, and what the header's comments have said so far.
type HeaderReader { rest: [u8], origin: (Int, Int)? = none, date: Date? = none }

// Reads the comment that's next, up to the end of its line.
fn HeaderReader.read_comment(edit self) {
  size = @rest.find_in_or_end(line_ends)
  comment = @rest[1..size].trim()
  if comment.strip_prefix("origin:") is some(value) {
    if @origin is not none { fail Problem.bad_origin }
    @origin = some(grid.parse_pair(value.trim(), ',') else fail Problem.bad_origin)
  } else if comment.strip_prefix("date:") is some(value) {
    if @date is not none { fail Problem.bad_date }
    @date = some(Date.parse(value.trim()) else fail Problem.bad_date)
  }

  @rest = @rest[size..]
}

fn HeaderReader.read_number(edit self) -> Int {
  loop {
    @rest = @rest[@rest.skip(0, blanks)..]
    if not @rest.starts_with("#") { break }
    @read_comment()
  }

  size = @rest.skip(0, digits)
  number = @rest[..size].parse_digits(10) else fail Problem.bad_size
  @rest = @rest[size..]
  number
}

// What a picture's header says, and how many bytes it takes.
pub data Header { bounds: Rect, date: Date?, is_plain: Bool, size: Size }

// Whether a file of this size has just the rows of a mask after its header.
pub fn Header.is_binary_of_size(self, file_size: Size) -> Bool {
  not @is_plain and file_size - @size == row_size(@bounds) * @bounds.height
}

// This needs only the start of the file, and fails if that ends before the header does.
pub fn decode_header(file: [u8]) -> Header {
  is_plain = file.starts_with("P1")
  if not is_plain and not file.starts_with("P4") { fail Problem.not_pbm }

  var reader = HeaderReader { rest: file[2..] }
  width = reader.read_number()
  height = reader.read_number()
  if reader.rest.starts_with("#") { reader.read_comment() }

  // Just one blank ends the header, since a binary picture's first byte may look like another.
  blank = reader.rest.first() else fail Problem.bad_cells
  if not blanks.has(blank) { fail Problem.bad_size }

  (x, y) = reader.origin else fail Problem.bad_origin
  bounds = Rect.of(x, y, width, height) else fail Problem.off_grid
  Header { bounds, date: reader.date, is_plain, size: file.size - reader.rest.size + 1 }
}

pub fn decode(file: [u8]) -> Mask {
  Header { bounds, date, is_plain, size } = decode_header(file)
  body = file[size..]
  rows = if is_plain { pack_digits(body, bounds) } else { copy body }
  if rows.size != row_size(bounds) * bounds.height { fail Problem.bad_cells }
  Mask { bounds, date, rows }
}

fn pack_digits(body: [u8], bounds: Rect) -> List<u8> {
  // This comes first so that a false header can't ask for more memory than the file takes.
  if body.size < bounds.width * bounds.height { fail Problem.bad_cells }

  var rows = List.filled(row_size(bounds) * bounds.height, u8(0)), x = 0, y = 0
  for byte in body {
    if blanks.has(byte) { continue }
    if y == bounds.height or byte is not '0' | '1' { fail Problem.bad_cells }
    rows[y * row_size(bounds) + x / 8] |= (byte - '0') << (7 - x % 8)
    x += 1
    if x == bounds.width { (x, y) = (0, y + 1) }
  }

  if y < bounds.height { fail Problem.bad_cells }
  rows
}

pub fn encode(mask: Mask) -> List<u8> {
  var header = "P4\n# origin: {mask.bounds.x},{mask.bounds.y}\n"
  if mask.date is some(date) { header.add("# date: {date}\n") }
  header.add("{mask.bounds.width} {mask.bounds.height}\n")
  concat([header, mask.rows])
}
