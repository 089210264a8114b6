import leb128
import random
import system { FakeDisk }

with Fs, Disk, FileInfo, FileControl = FakeDisk.new()

fn stretch(start: Position, end: Position) -> CellRanges {
  var cells = CellRanges()
  cells.push(start, end)
  cells
}

// Ranges whose gaps and lengths take from one to three bytes.
fn scattered(tile: Tile, count: Int, seed: Int) -> CellRanges {
  var rng = random.new(seed), cells = CellRanges(), at = tile_start(tile)
  for _ in 0..count {
    start = at + 1 + rng.below(1 << rng.below(16))
    at = start + 1 + rng.below(1 << rng.below(16))
    cells.push(start, at)
  }

  cells
}

fn encode_cells(clear: CellRanges, tile: Tile) -> (Patch, List<u8>) {
  cells = clear.ranges.flat_map(range => [range.start, range.end].list())
  encode(cells.map(cell => u32(cell - tile_start(tile))), tile)
}

// The format, a number at a time.
fn plain_bytes(clear: CellRanges, tile: Tile) -> List<u8> {
  var table = List<u8>(), segments = List<u8>()
  for ranges in clear.ranges.chunks(128) {
    var segment = List<u8>(), previous_end = ranges[0].start
    for range in ranges {
      leb128.put(edit segment, u64(range.start - previous_end))
      leb128.put(edit segment, u64(range.end - range.start))
      previous_end = range.end
    }

    segments.extend(segment)
    table.put_le32(u32(ranges[0].start - tile_start(tile)))
    table.put_le32(u32(segments.size))
    table.put_le32(crc.crc32c(0, segment))
  }

  table + segments
}

// Reads the ranges for some single cells, or with none, for the whole tile.
fn read_from(patch: Patch, bytes: [u8], wanted: [Int] = []) -> CellRanges {
  var reader = Reader(), cells = CellRanges()
  (offsets, width) = if wanted.is_empty() {
    ([u32(0)].list(), tile_cells)
  } else {
    (wanted.map(cell => offset_in_tile(cell)), 1)
  }

  Fs.files["ranges"] = concat(["before", bytes])
  reader.read(io.open("ranges"), 6, patch, offsets, width)
  for pair in reader.found().chunks(2) {
    cells.push(tile_start(patch.tile) + pair[0], tile_start(patch.tile) + pair[1])
  }

  cells
}

test "the format, worked by hand" {
  var clear = stretch(tile_cells + 5, tile_cells + 8)
  clear.push(tile_cells + 10, tile_cells + 310)
  segment: List<u8> = [0, 3, 2, 0xac, 0x02]
  table = concat([u32(5).le_bytes(), u32(5).le_bytes(), crc.crc32c(0, segment).le_bytes()])
  expect encode_cells(clear, 1)
    == (
      Patch { tile: 1, segment_count: 1, size: 17, checksum: crc.crc32c(0, table) },
      table + segment,
    )
}

test "a patch reads back whole, wherever its last segment ends" (tile: Tile, seed: Int) {
  for count in [1, 127, 128, 129, 256, 300, 2000] {
    clear = scattered(tile, count, seed)
    (patch, bytes) = encode_cells(clear, tile)
    expect bytes == plain_bytes(clear, tile)
    expect read_from(patch, bytes) == clear
  }
}

test "a length is written as the plain version writes it, on both sides of each size" {
  clear = stretch(0, (1 << each(7, 14, 21, 24)) - each(0, 1))
  expect encode_cells(clear, 0).1 == plain_bytes(clear, 0)
}

test "the last tile reads back when it's all clear" {
  tile = tile_at(cells.curve_length - 1)
  clear = stretch(tile_start(tile), tile_end(tile))
  (patch, bytes) = encode_cells(clear, tile)
  expect read_from(patch, bytes) == clear
}

test "skipping loses no cell at either end of any range" {
  clear = scattered(3, 400, 1)
  (patch, bytes) = encode_cells(clear, 3)
  for range in clear.ranges {
    for cell in [range.start - 1, range.start, range.end - 1, range.end] {
      found = read_from(patch, bytes, [cell])
      expect found.meets(cell, cell + 1) == (range.start <= cell < range.end)
    }
  }
}

test "only the segments with wanted cells are decoded" {
  clear = scattered(0, 10 * segment_ranges, 1)
  (patch, bytes) = encode_cells(clear, 0)
  wanted = [300, 900].flat_map(i => [clear.ranges[i].start, clear.ranges[i].end - 1].list())
  expect read_from(patch, bytes, wanted).ranges == clear.ranges[256..384] + clear.ranges[896..1024]
}

test "a flipped bit anywhere is noticed" {
  (patch, bytes) = encode_cells(scattered(0, 200, 1), 0)
  for at in 0..bytes.size {
    var damaged = copy bytes
    damaged[at] ^= u8(1) << (at % 8)
    expect read_from(patch, damaged) fails Damaged {}
  }
}

test "a number that's too long, unfinished or out of place is refused" {
  segment: List<u8> = each(
    [0, 0x81, 0x80, 0x80, 0x80, 0].list(),
    [0, 1, 0x81].list(),
    [0, 1, 1].list(),
    [0, 1, 1, 0].list(),
    [0, 0x81, 0x80, 0x80, 0x08].list(),
    [0, 0xff, 0xff, 0xff, 0x7f].list()
      + [0xff, 0xff, 0xff, 0x7f].repeat(14)
      + [0x91, 0x80, 0x80, 0x7f, 0x80, 0x80, 0x80, 1, 1].list(),
  ).map(byte => u8(byte))
  table =
    concat([u32(0).le_bytes(), u32(segment.size).le_bytes(), crc.crc32c(0, segment).le_bytes()])
  size = u32(table.size + segment.size)
  patch = Patch { tile: 0, segment_count: 1, size, checksum: crc.crc32c(0, table) }
  expect read_from(patch, table + segment) fails Damaged {}
}

test "nonsense with the right checksums stays in its tile or is refused" (
  start: u32,
  segment: List<u8>,
) {
  table =
    concat([start.le_bytes(), u32(segment.size).le_bytes(), crc.crc32c(0, segment).le_bytes()])
  size = u32(table.size + segment.size)
  patch = Patch { tile: 0, segment_count: 1, size, checksum: crc.crc32c(0, table) }
  clear = read_from(patch, table + segment) catch Damaged(_) { return }
  expect clear.end() <= tile_cells
}
