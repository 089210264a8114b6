// Stores the clear cells that one scene has in one tile, as gap-coded ranges with skip points.
//
// A tile is a square of 4096 by 4096 cells, and so is one stretch of the curve. A patch's ranges
// are written in segments of 128, after a table that has a skip point for each segment:
//
//   skip point  three little-endian u32s: the segment's first cell, counted from the tile's first;
//               where the segment's bytes end, counted from the table's end; and their CRC-32C
//   segment     two LEB128 numbers for each range: the gap since the end of the range before it, or
//               since the skip point's cell, and its length
//
// A request reads the table, and then decodes only the segments that it still wants cells from.
part patch_format, proofs/patch, proofs/patch_writing

import bytes { Bytes }
import crc
import io
import ./cells { CellRanges, Position }
import ./curve
import ./grid { Cell }

pub const tile_level = 12
const tile_cells = 1 << (2 * tile_level)
const segment_ranges = 128
const segment_edges = 2 * segment_ranges
const skip_point_size = 12

// Tiles are numbered along the curve too.
pub type Tile = Int where 0 <= it < cells.curve_length / tile_cells

pub fn tile_at(cell: Position) -> Tile { cell / tile_cells }
pub fn tile_start(tile: Tile) -> Position { tile * tile_cells }
pub fn tile_end(tile: Tile) -> Position { (tile + 1) * tile_cells }
pub fn offset_in_tile(cell: Position) -> u32 { u32(cell % tile_cells) }

pub spec fn tile_of(cell: Cell) -> Int { curve.number(cell) / tile_cells }
pub spec fn offset_of(cell: Cell) -> Int { curve.number(cell) % tile_cells }

// Whether a set has cells in any tile from `first` up to but not including `end`.
pub fn has_tile_in(set: CellRanges, first: Int, end: Int) -> Bool {
  claim every cell: Cell {
    if set.holds(curve.number(cell)) and 0 <= first <= tile_of(cell) < end { result }
  }

  tile = Tile.of(first) else return false
  set.meets(tile_start(tile), min(end * tile_cells, cells.curve_length))
}

// What's needed to read a patch's bytes. The checksum is the table's, which has those of the
// segments.
pub data Patch { tile: Tile, segment_count: u32, size: u32, checksum: u32 }

// Catalogs store the count under the name that it first had.
pub Patch is Bytes { segment_count as "block_count" }

pub data Damaged {}

// A list of edges has the offset in a tile of each range's start, and then of its end.
pub spec fn are_in_order(edges: [u32]) -> Bool {
  every j in 0..edges.size {
    every i in 0..j { edges[i] <= edges[j] }
  }
}

pub spec fn are_ranges(edges: [u32]) -> Bool { edges.size % 2 == 0 and are_in_order(edges) }

spec fn are_within(edges: [u32], start: Int, end: Int) -> Bool {
  every edge in edges { start <= edge <= end }
}

// How many edges come before the first one that's past an offset.
pub spec fn passed(edges: [u32], offset: Int) -> Int {
  opaque

  claim 0 <= result <= edges.size
  claim every i in 0..result { edges[i] <= offset }
  claim result == edges.size or edges[result] > offset

  edges.find_where(edge => edge > offset) else edges.size
}

pub spec fn in_ranges(edges: [u32], offset: Int) -> Bool { passed(edges, offset) % 2 == 1 }

// Encodes a tile's ranges, given as the offset in the tile of each one's start and then its end.
pub simd fn encode(edges: [u32], tile: Tile) -> (Patch, List<u8>) {
  // The patch has just the cells of the ranges, whatever comes after it in its file.
  claim every stored: List<u8> {
    if are_ranges(edges) and are_within(edges, 0, tile_cells) and result.1.is_prefix_of(stored) {
      every offset in 0..tile_cells { result.0.has(stored, offset) == in_ranges(edges, offset) }
    }
  }

  claim result.0.tile == tile and result.0.size == result.1.size

  segment_count = edges.size.ceil_div(segment_edges)
  table_size = segment_count * skip_point_size
  var bytes = List<u8>()
  bytes.reserve_exact(table_size + edges.size + edges.size / 4)
  bytes.grow_to(table_size, 0)

  var codes = [u32(0); 256], coded = [u8(0); 1024]
  for i in 0..segment_count {
    // Each segment so far can be found by its skip point, and decodes to its own edges.
    invariant if are_ranges(edges) and are_within(edges, 0, tile_cells) {
      has_segments(bytes, table_size, edges, i)
    }

    spec earlier = bytes
    segment = edges[i * segment_edges..min((i + 1) * segment_edges, edges.size)]
    size = encode_segment(segment, edit codes, edit coded)
    bytes.extend(coded[..size])
    put_skip_point(
      edit bytes,
      i,
      segment[0],
      u32(bytes.size - table_size),
      crc.crc32c(0, coded[..size]),
    )
    proof if are_ranges(edges) and are_within(edges, 0, tile_cells) {
      adds_segment(bytes, earlier, coded[..size], table_size, edges, i)
    }
  }

  checksum = crc.crc32c(0, bytes[..table_size])
  patch = Patch { tile, segment_count: u32(segment_count), size: u32(bytes.size), checksum }
  proof if are_ranges(edges) and are_within(edges, 0, tile_cells) {
    reads_back(patch, bytes, edges)
  }

  (patch, bytes)
}

inline fn put_skip_point(edit bytes: [u8], i: Size, start: u32, end: u32, checksum: u32) {
  spec at = i * skip_point_size
  claim number_at(bytes, at) == start and number_at(bytes, at + 4) == end
  claim every k in 0..bytes.size {
    if k < at or k >= at + skip_point_size { bytes[k] == (old bytes)[k] }
  }

  bytes.store_le32(i * skip_point_size, start)
  bytes.store_le32(i * skip_point_size + 4, end)
  bytes.store_le32(i * skip_point_size + 8, checksum)
}

// Returns how many bytes it wrote to `coded`. `codes` is only room.
inline fn encode_segment(segment: [u32], edit codes: [u32; 256], edit coded: [u8; 1024]) -> Size {
  require 1 <= segment.size <= segment_edges
  claim result <= coded.size
  claim if are_in_order(segment) and are_within(segment, 0, tile_cells) {
    edges_of(segment[0], coded[..result]) == segment
  }

  for i in 1..segment.size { codes[i] = segment[i] - segment[i - 1] }

  codes[0] = 0
  spec gaps = codes
  var sizes = [u8(0); 256]
  for i in 0..segment_edges {
    invariant every j in 0..segment_edges {
      if j < i { is_leb128(codes[j], sizes[j], gaps[j]) } else { codes[j] == gaps[j] }
    }

    (codes[i], sizes[i]) = leb128_word(codes[i])
  }

  var size = 0
  for i in 0..segment.size {
    // The bytes so far decode to the edges so far.
    invariant if are_in_order(segment) and are_within(segment, 0, tile_cells) {
      has_coded(coded[..size], segment, i)
    }

    spec earlier = coded[..size]
    coded.store_le32(size, codes[i])
    size += sizes[i]
    proof if are_in_order(segment) and are_within(segment, 0, tile_cells) {
      adds_number(coded[..size], earlier, segment, i, codes[i], sizes[i], gaps[i])
    }
  }

  size
}

// Returns the LEB128 bytes of a number below 2^28, lowest first, and how many there are.
inline fn leb128_word(number: u32) -> (u32, u8) {
  claim is_leb128(result.0, result.1, number)

  (second, third, fourth) = (u32(number >= 1 << 7), u32(number >= 1 << 14), u32(number >= 1 << 21))
  digits = (number & 0x7f)
    | ((number & 0x3f80) << 1)
    | ((number & 0x1f_c000) << 2)
    | ((number & 0xfe0_0000) << 3)
  (digits | (second << 7) | (third << 15) | (fourth << 23), u8(1 + second + third + fourth))
}

// A segment of ranges that's wanted: the stretch of its tile that it speaks for, and where its
// bytes are in the patch.
data Segment { start: u32, end: u32, from: Int, to: Int, checksum: u32 }

// Room for reading patches, which is kept from one to the next. The lists only grow.
pub type Reader {
  bytes: List<u8> = [],
  segments: List<Segment> = [],
  padded: List<u8> = [],
  edges: List<u32> = [],
  edge_count: Size = 0,
}
  claim @edge_count <= @edges.size
  claim every i in 0..min(@padded.size, group_size) { @padded[i] == 0 }

pub fn Reader.new() -> Reader { Reader {} }

// The edges of the ranges that were last read.
pub fn Reader.found(self) -> [u32] { @edges[..@edge_count] }

// Copying this much costs about as much as a second read.
const small_patch_size = 12 * 1024

pub spec fn is_wanted(wanted: [u32], width: Int, offset: Int) -> Bool {
  opaque

  any first in wanted { first <= offset < first + width }
}

// Whether some ranges have only a patch's cells, and have all of those that are wanted.
pub spec fn are_read_from(
  edges: [u32],
  patch: Patch,
  bytes: [u8],
  wanted: [u32],
  width: Int,
) -> Bool {
  every offset in 0..tile_cells {
    if in_ranges(edges, offset) or is_wanted(wanted, width, offset) {
      in_ranges(edges, offset) == patch.has(bytes, offset)
    }
  }
}

// Reads some of the ranges of the patch that's at `at` in a file, including all that have wanted
// cells. Those are the `width` cells from each offset in `wanted`.
pub fn Reader.read(edit self, file: io.File, at: Size, patch: Patch, wanted: [u32], width: Size) {
  proved require are_in_order(wanted)
  claim never uses files except [files.read]
  claim if succeeds { are_ranges(@found()) }
  claim every contents: List<u8> {
    if succeeds and io.holds(file.name, contents) {
      are_read_from(@found(), patch, bytes_between(contents, at, contents.size), wanted, width)
    }
  }

  table_size = Int(patch.segment_count) * skip_point_size
  if table_size > patch.size { fail Damaged {} }
  var size = if patch.size <= small_patch_size { Int(patch.size) } else { table_size }, skipped = 0
  fetch(file, at, size, edit @bytes)
  spec table = @bytes[..table_size]
  choose_segments(patch, @bytes[..table_size], wanted, width, edit @segments)

  // One read that takes in unwanted segments is cheaper than a read for each wanted one.
  if size < patch.size and not @segments.is_empty() {
    skipped = @segments[0].from
    size = @segments[@segments.size - 1].to - skipped
    fetch(file, at + skipped, size, edit @bytes)
  }

  @edge_count = decode_segments(@segments, @bytes[..size], skipped, edit @padded, edit @edges)
  prove every contents: List<u8> {
    if io.holds(file.name, contents) {
      are_read_from(
        @edges[..@edge_count],
        patch,
        bytes_between(contents, at, contents.size),
        wanted,
        width,
      )
    }
  } by {
    if io.holds(file.name, contents) {
      skips_nothing(
        @edges[..@edge_count],
        patch,
        bytes_between(contents, at, contents.size),
        wanted,
        width,
        @segments,
        table,
        @bytes[..size],
        skipped,
      )
    }
  }
}

// Fills the start of a buffer.
fn fetch(file: io.File, at: Int, size: Int, edit buffer: List<u8>) {
  claim if succeeds { 0 <= size <= buffer.size }
  claim every contents: List<u8> {
    if succeeds and io.holds(file.name, contents) {
      size == 0 or (0 <= at <= contents.size - size and buffer[..size] == contents[at..at + size])
    }
  }

  buffer.grow_to(size, 0)
  if file.read_at(at, edit buffer[..size]) < size { fail Damaged {} }
}

fn choose_segments(
  patch: Patch,
  table: [u8],
  wanted: [u32],
  width: Size,
  edit segments: List<Segment>,
) fails Damaged {
  proved require are_in_order(wanted) and table.size % skip_point_size == 0
  claim if succeeds {
    are_apart(segments) and are_chosen(segments, table, wanted, width, tile_cells)
  }

  claim if succeeds {
    every offset: Int {
      if start_of(table, 0) > offset { segment_at(table, offset) == 0 }
    }
  }

  if crc.crc32c(0, table) != patch.checksum { fail Damaged {} }

  segments.clear()
  var from = table.size, next = 0
  for i in 0..table.size / skip_point_size {
    invariant from == bytes_end(table, i - 1) and 0 <= next <= wanted.size
    invariant every j in 0..i {
      start_of(table, j) < start_of(table, j + 1) and start_of(table, j) < start_of(table, i)
    }

    invariant every j in 0..next { wanted[j] + width <= start_of(table, i) }
    invariant are_apart(segments)
      and every segment in segments { segment.end <= start_of(table, i) }
    invariant are_chosen(segments, table, wanted, width, start_of(table, i))

    at = i * skip_point_size
    start = table.load_le32(at)
    end = table.le32(at + skip_point_size) else tile_cells
    to = table.size + table.load_le32(at + 4)
    prove start == start_of(table, i)
      and end == start_of(table, i + 1)
      and to == bytes_end(table, i)
    if not (start < end <= tile_cells and from < to <= patch.size) { fail Damaged {} }

    while next < wanted.size and Int(wanted[next]) + width <= start { next += 1 }
    prove every offset: Int {
      if start <= offset and is_wanted(wanted, width, offset) {
        next < wanted.size and wanted[next] <= offset
      }
    }

    if next == wanted.size { return }
    if wanted[next] < end {
      segments.push(Segment { start, end, from, to, checksum: table.load_le32(at + 8) })
    }

    from = to
  }
}

// Returns how many edges it wrote. `bytes` are the patch's from `skipped` on.
fn decode_segments(
  segments: [Segment],
  bytes: [u8],
  skipped: Int,
  edit padded: List<u8>,
  edit edges: List<u32>,
) -> Size {
  proved require are_apart(segments)
    and every i in 0..min(padded.size, group_size) { padded[i] == 0 }
  claim every i in 0..min(padded.size, group_size) { padded[i] == 0 }
  claim edges.size >= old edges.size
  claim if succeeds {
    result <= edges.size
      and are_ranges(edges[..result])
      and are_decoded(edges[..result], segments, bytes, skipped)
  }

  var count: Size = 0
  for done, segment in segments {
    invariant every i in 0..min(padded.size, group_size) { padded[i] == 0 }
    invariant are_within(edges[..count], 0, if done == 0 { 0 } else { segments[done - 1].end })

    // The edges so far are just the ranges of the segments so far.
    invariant are_decoded(edges[..count], segments[..done], bytes, skipped)

    spec earlier = edges[..count]
    coded = bytes[segment.from - skipped..segment.to - skipped]
    if crc.crc32c(0, coded) != segment.checksum { fail Damaged {} }
    room = coded.size + 2 * group_size
    padded.grow_to(room, 0)
    padded[group_size..group_size + coded.size].copy_from(coded)
    edges.grow_to(count + room, 0)
    count += decode_segment(segment, padded[..room], edit edges[count..count + room])
    proof ranges_join(earlier, edges_of(segment.start, coded), segment.start, segment.end)
  }

  count
}

// A segment's bytes are decoded this many at a time.
const group_size = 64

// Returns how many edges it wrote. `coded` is the segment's bytes, after a group of zeros and
// before a group of any others. It works out what each byte adds to the position, and writes every
// sum, but only moves on after a number's last byte, so that it needn't branch on their lengths.
simd fn decode_segment(segment: Segment, coded: [u8], edit edges: [u32]) -> Size fails Damaged {
  require edges.size == coded.size, coded.size >= 2 * group_size
  proved require every i in 0..group_size { coded[i] == 0 }
  spec body = coded[group_size..coded.size - group_size]
  spec all = edges_of(segment.start, body)
  claim if succeeds {
    result <= edges.size
      and edges[..result] == all
      and are_ranges(all)
      and are_within(all, segment.start, segment.end)
  }

  size = coded.size - 2 * group_size
  var count: Size = 0, position = Int(segment.start), too_long = [u8(0); 64]
  for group in 0..(size + group_size - 1) / group_size {
    invariant position == segment.start + distance(body, min(group * group_size, size))
    invariant edges[..count] == first_edges(segment.start, body, min(group * group_size, size))

    first = group * group_size
    window = coded[first + group_size - 4..first + 2 * group_size]

    (steps, ends) = read_group(window, u8(min(size - first, group_size)), edit too_long)
    prove every k in 0..group_size {
      steps[k] == (if first + k < size { worth(body, first + k) } else { 0 })
        and ends[k] == Int(first + k < size and not goes_on(body, first + k))
    } by {
      if first + k < size { worth_is_local(window, k + 4, body, first + k) }
    }

    spec earlier = edges[..count]
    edit sums = edges[count..count + 2 * group_size]
    var written = u8(0)
    for k in 0..group_size {
      invariant written <= min(k, size - first)
      invariant position == segment.start + distance(body, min(first + k, size))
      invariant earlier + sums[..written] == first_edges(segment.start, body, min(first + k, size))

      position += steps[k]
      sums[written] = u32.wrap(position)
      written += ends[k]
    }

    count += written
  }

  var empty_ranges = 0
  for i in 0..count / 2 { empty_ranges |= Int(edges[2 * i] == edges[2 * i + 1]) }

  // Positions only grow, so if the last is in the segment, none of them lost any bits.
  is_whole =
    too_long.all(flag => flag == 0) and coded[group_size + size - 1] < 0x80 and count % 2 == 0
  if not is_whole or position > segment.end or empty_ranges != 0 { fail Damaged {} }
  proof edges_grow(segment.start, body, size)
  count
}

// Returns what each byte of a group adds, and which ones end a number. The window starts four bytes
// before the group, of which only the first `left` count.
inline fn read_group(window: [u8], left: u8, edit too_long: [u8; 64]) -> ([u32; 64], [u8; 64]) {
  require window.size == group_size + 4
  claim every k in 0..group_size {
    result.0[k] == (if k < left { worth(window, k + 4) } else { 0 })
      and result.1[k] == Int(k < left and not goes_on(window, k + 4))
  }

  var shifts = [u8(0); 64], ends = [u8(0); 64], steps = [u32(0); 64]
  for k in 0..group_size {
    invariant every j in 0..k {
      shifts[j] == shift_of(window, j + 4)
        and ends[j] == Int(j < left and not goes_on(window, j + 4))
    }

    // Whether this byte's number began at least one, two or three bytes before it.
    one = window[k + 3] >> 7
    two = one & (window[k + 2] >> 7)
    three = two & (window[k + 1] >> 7)
    too_long[k] |= three & (window[k + 4] >> 7) & u8(k < left)
    shifts[k] = 7 * (one + two + three)
    ends[k] = (1 - (window[k + 4] >> 7)) & u8(k < left)
  }

  for k in 0..group_size {
    invariant every j in 0..k {
      steps[j] == if j < left { worth(window, j + 4) } else { 0 }
    }

    steps[k] = u32(if k < left { window[k + 4] & 0x7f } else { 0 }) << shifts[k]
  }

  (steps, ends)
}
