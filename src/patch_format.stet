// What a patch's bytes mean, for claims. It's all read a byte at a time, and nothing is skipped.
part of patch

// Whether the patch that these bytes start with has the cell at this offset in its tile.
pub spec fn Patch.has(self, bytes: [u8], offset: Int) -> Bool {
  opaque

  table = bytes.first_items(skip_point_size * @segment_count)
  i = segment_at(table, offset)
  i < table.size / skip_point_size
    and start_of(table, i) <= offset
    and in_ranges(
      edges_of(
        start_of(table, i),
        bytes_between(bytes, bytes_end(table, i - 1), bytes_end(table, i)),
      ),
      offset,
    )
}

// The bytes in a range, or none of them if it isn't all there.
pub spec fn bytes_between(bytes: [u8], from: Int, to: Int) -> [u8] {
  if 0 <= from <= to <= bytes.size { bytes[from..to] } else { [] }
}

spec fn number_at(table: [u8], at: Int) -> Int {
  opaque

  claim 0 <= result < 1 << 32

  if 0 <= at <= table.size - 4 { table.load_le32(at) } else { 0 }
}

// The offset at which a segment starts, and the one before it ends.
spec fn start_of(table: [u8], i: Int) -> Int {
  if i < table.size / skip_point_size { number_at(table, skip_point_size * i) } else { tile_cells }
}

spec fn bytes_end(table: [u8], i: Int) -> Int {
  table.size + if i < 0 { 0 } else { number_at(table, skip_point_size * i + 4) }
}

// The first segment that ends after an offset.
spec fn segment_at(table: [u8], offset: Int) -> Int { segment_from(table, offset, 0) }

spec fn segment_from(table: [u8], offset: Int, from: Int) -> Int {
  opaque

  require 0 <= from <= table.size / skip_point_size
  decreases table.size - from
  claim from <= result <= table.size / skip_point_size
  claim every i in from + 1..result + 1 { start_of(table, i) <= offset }
  claim result == table.size / skip_point_size or offset < start_of(table, result + 1)

  if from == table.size / skip_point_size or offset < start_of(table, from + 1) { return from }
  segment_from(table, offset, from + 1)
}

// A segment's edges. There's one wherever a number ends.
spec fn edges_of(start: Int, coded: [u8]) -> [u32] { first_edges(start, coded, coded.size) }

spec fn first_edges(start: Int, coded: [u8], size: Int) -> [u32] {
  decreases size

  if size <= 0 { return [] }
  earlier = first_edges(start, coded, size - 1)
  if goes_on(coded, size - 1) {
    earlier
  } else {
    earlier + [u32((start + distance(coded, size)).floor_mod(1 << 32))]
  }
}

// What the first few bytes add up to.
spec fn distance(coded: [u8], size: Int) -> Int {
  decreases size
  claim result >= 0

  if size <= 0 { 0 } else { distance(coded, size - 1) + worth(coded, size - 1) }
}

// A byte has seven bits of a number, which has up to four bytes, lowest first.
spec fn worth(coded: [u8], at: Int) -> Int {
  opaque

  claim result >= 0

  (Int(coded.get(at) else 0) % 128) << shift_of(coded, at)
}

spec fn shift_of(coded: [u8], at: Int) -> Int {
  if not goes_on(coded, at - 1) { return 0 }
  if not goes_on(coded, at - 2) { return 7 }
  if not goes_on(coded, at - 3) { 14 } else { 21 }
}

// Whether a byte's number goes on in the next one.
spec fn goes_on(coded: [u8], at: Int) -> Bool { 0 <= at < coded.size and coded[at] >= 0x80 }
