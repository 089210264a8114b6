// Lemmas for showing that a patch reads back as it was written.
part of patch

spec fn byte_in(word: u32, at: Int) -> Int {
  require 0 <= at < 4

  Int(word) / (1 << (8 * at)) % 256
}

// Whether the lowest few bytes of a word spell a number, provided that it's below 2^28.
spec fn is_leb128(word: u32, size: Int, number: Int) -> Bool {
  (first, second, third, fourth) =
    (byte_in(word, 0), byte_in(word, 1), byte_in(word, 2), byte_in(word, 3))
  1 <= size <= 4
    and (number >= 1 << 28
      or ((first >= 128) == (size > 1)
        and (second >= 128) == (size > 2)
        and (third >= 128) == (size > 3)
        and fourth < 128
        and number
          == first % 128
            + (if size > 1 { (second % 128) << 7 } else { 0 })
            + (if size > 2 { (third % 128) << 14 } else { 0 })
            + (if size > 3 { fourth << 21 } else { 0 })))
}

// Whether these bytes are just the first few edges of a segment.
spec fn has_coded(coded: [u8], segment: [u32], count: Int) -> Bool {
  segment.size > 0
    and 0 <= count <= segment.size
    and edges_of(segment[0], coded) == segment[..count]
    and segment[0] + distance(coded, coded.size) == segment[max(count - 1, 0)]
    and not goes_on(coded, coded.size - 1)
}

// What comes later doesn't change the meaning of the first few bytes.
proof fn ignores_rest(start: Int, a: [u8], b: [u8], size: Int) {
  require size <= a.size, size <= b.size, every i in 0..size { a[i] == b[i] }
  decreases size
  claim first_edges(start, a, size) == first_edges(start, b, size)
    and distance(a, size) == distance(b, size)

  if size > 0 { ignores_rest(start, a, b, size - 1) }
}

proof fn one_byte(start: Int, coded: [u8], at: Int) {
  require 0 <= at < coded.size
  claim distance(coded, at + 1)
    == distance(coded, at) + ((Int(coded[at]) % 128) << shift_of(coded, at))
  claim if goes_on(coded, at) {
    first_edges(start, coded, at + 1) == first_edges(start, coded, at)
  } else {
    first_edges(start, coded, at + 1)
      == first_edges(start, coded, at) + [u32((start + distance(coded, at + 1)).floor_mod(1 << 32))]
  }
}

proof fn adds_number(
  coded: [u8],
  earlier: [u8],
  segment: [u32],
  i: Int,
  word: u32,
  size: Int,
  gap: Int,
) {
  require 0 <= i < segment.size, has_coded(earlier, segment, i)
  require gap == segment[i] - segment[max(i - 1, 0)], 0 <= gap < 1 << 28, is_leb128(word, size, gap)
  require coded.size == earlier.size + size, every k in 0..earlier.size { coded[k] == earlier[k] }

  spec at = earlier.size

  require coded[at] == byte_in(word, 0), size < 2 or coded[at + 1] == byte_in(word, 1)
  require size < 3 or coded[at + 2] == byte_in(word, 2),
    size < 4 or coded[at + 3] == byte_in(word, 3)

  claim has_coded(coded, segment, i + 1)

  ignores_rest(segment[0], coded, earlier, at)
  one_byte(segment[0], coded, at)
  if size > 1 { one_byte(segment[0], coded, at + 1) }
  if size > 2 { one_byte(segment[0], coded, at + 2) }
  if size > 3 { one_byte(segment[0], coded, at + 3) }
  prove distance(coded, coded.size) == distance(coded, at) + gap
}

// Where a segment's bytes end, in a patch whose table has this size.
spec fn segment_end(bytes: [u8], table_size: Int, i: Int) -> Int {
  table_size + if i < 0 { 0 } else { number_at(bytes, skip_point_size * i + 4) }
}

spec fn segment_of(edges: [u32], i: Int) -> [u32] {
  if 0 <= i * segment_edges < edges.size {
    edges[i * segment_edges..min((i + 1) * segment_edges, edges.size)]
  } else {
    []
  }
}

spec fn has_segment(bytes: [u8], table_size: Int, edges: [u32], i: Int) -> Bool {
  opaque

  (from, to) = (segment_end(bytes, table_size, i - 1), segment_end(bytes, table_size, i))
  0 <= i * segment_edges < edges.size
    and table_size <= from <= to <= bytes.size
    and number_at(bytes, skip_point_size * i) == edges[i * segment_edges]
    and edges_of(edges[i * segment_edges], bytes_between(bytes, from, to)) == segment_of(edges, i)
}

spec fn has_segments(bytes: [u8], table_size: Int, edges: [u32], count: Int) -> Bool {
  every i in 0..count { has_segment(bytes, table_size, edges, i) }
}

// Whether all is as it was, but for the skip points from `count` on and any bytes at the end.
spec fn extends(bytes: [u8], earlier: [u8], table_size: Int, count: Int) -> Bool {
  0 <= skip_point_size * count <= table_size <= earlier.size <= bytes.size
    and every k in 0..earlier.size {
      if k < skip_point_size * count or k >= table_size { bytes[k] == earlier[k] }
    }
}

proof fn adds_segment(
  bytes: [u8],
  earlier: [u8],
  coded: [u8],
  table_size: Int,
  edges: [u32],
  i: Int,
) {
  require extends(bytes, earlier, table_size, i), has_segments(earlier, table_size, edges, i)
  require 0 <= i * segment_edges < edges.size,
    earlier.size == segment_end(earlier, table_size, i - 1)
  require bytes.size == segment_end(bytes, table_size, i), bytes[earlier.size..] == coded
  require number_at(bytes, skip_point_size * i) == edges[i * segment_edges]
  require edges_of(edges[i * segment_edges], coded) == segment_of(edges, i)
  claim has_segments(bytes, table_size, edges, i + 1)
}

proof fn reads_back(patch: Patch, bytes: [u8], edges: [u32]) {
  spec table_size = skip_point_size * patch.segment_count

  require are_ranges(edges), patch.segment_count == (edges.size + segment_edges - 1) / segment_edges
  require table_size <= bytes.size, has_segments(bytes, table_size, edges, patch.segment_count)

  claim every stored: List<u8> {
    every offset in 0..tile_cells {
      if bytes.is_prefix_of(stored) { patch.has(stored, offset) == in_ranges(edges, offset) }
    }
  } by {
    if bytes.is_prefix_of(stored) { finds_cell(patch, stored, edges, offset) }
  }
}

proof fn finds_cell(patch: Patch, bytes: [u8], edges: [u32], offset: Int) {
  spec table_size = skip_point_size * patch.segment_count

  require are_ranges(edges), patch.segment_count == (edges.size + segment_edges - 1) / segment_edges
  require table_size <= bytes.size,
    has_segments(bytes, table_size, edges, patch.segment_count),
    0 <= offset < tile_cells

  claim patch.has(bytes, offset) == in_ranges(edges, offset)

  table = bytes.first_items(table_size)
  i = segment_at(table, offset)
  if patch.segment_count > 0 {
    prove i < patch.segment_count and has_segment(bytes, table_size, edges, i)
  }
}
