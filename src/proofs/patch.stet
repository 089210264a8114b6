// Lemmas about reading patches.
part of patch

proof fn worth_is_local(a: [u8], i: Int, b: [u8], j: Int) {
  require every back in 0..4 { (a.get(i - back) else 0) == (b.get(j - back) else 0) }
  claim worth(a, i) == worth(b, j) and goes_on(a, i) == goes_on(b, j)
}

proof fn edges_grow(start: Int, coded: [u8], size: Int) {
  require 0 <= start, start + distance(coded, size) < 1 << 32
  decreases size
  claim are_in_order(first_edges(start, coded, size))
  claim are_within(first_edges(start, coded, size), start, start + distance(coded, size))

  if size > 0 { edges_grow(start, coded, size - 1) }
}

// A segment's ranges can be put after those that end by its start.
proof fn ranges_join(first: [u32], second: [u32], start: Int, end: Int) {
  require are_ranges(first), are_ranges(second), start <= end
  require are_within(first, 0, start), are_within(second, start, end)
  claim are_ranges(first + second) and are_within(first + second, 0, end)
  claim every offset: Int {
    in_ranges(first + second, offset)
      == (in_ranges(first, offset) or (start <= offset < end and in_ranges(second, offset)))
  }
}

// Whether a segment is one of a table's, and no earlier one of those reaches into it.
spec fn Segment.is_in(self, table: [u8]) -> Bool {
  every offset in @start..@end {
    i = segment_at(table, offset)
    i < table.size / skip_point_size
      and start_of(table, i) == @start
      and bytes_end(table, i - 1) == @from
      and bytes_end(table, i) == @to
  }
}

spec fn are_apart(segments: [Segment]) -> Bool {
  (every segment in segments { segment.start < segment.end }) and every j in 0..segments.size {
    every i in 0..j { segments[i].end <= segments[j].start }
  }
}

// Whether these are a table's segments, and include each one that has a wanted cell before `end`.
spec fn are_chosen(segments: [Segment], table: [u8], wanted: [u32], width: Int, end: Int) -> Bool {
  (every segment in segments { segment.is_in(table) }) and every offset: Int {
    if start_of(table, 0) <= offset < end and is_wanted(wanted, width, offset) {
      any segment in segments { segment.start <= offset < segment.end }
    }
  }
}

// `bytes` are the patch's from `skipped` on.
spec fn Segment.has(self, bytes: [u8], skipped: Int, offset: Int) -> Bool {
  @start <= offset < @end
    and in_ranges(edges_of(@start, bytes_between(bytes, @from - skipped, @to - skipped)), offset)
}

// Whether the edges are just the ranges of these segments.
spec fn are_decoded(edges: [u32], segments: [Segment], bytes: [u8], skipped: Int) -> Bool {
  (every segment in segments {
    skipped <= segment.from <= segment.to <= skipped + bytes.size
  })
    and every offset: Int {
      in_ranges(edges, offset) == any segment in segments { segment.has(bytes, skipped, offset) }
    }
}

proof fn skips_nothing(
  edges: [u32],
  patch: Patch,
  whole: [u8],
  wanted: [u32],
  width: Int,
  segments: [Segment],
  table: [u8],
  bytes: [u8],
  skipped: Int,
) {
  require table.size == skip_point_size * patch.segment_count, table.is_prefix_of(whole)
  require 0 <= skipped,
    skipped + bytes.size <= whole.size,
    bytes == whole[skipped..skipped + bytes.size]
  require are_chosen(segments, table, wanted, width, tile_cells),
    are_decoded(edges, segments, bytes, skipped)
  require every offset: Int {
    if start_of(table, 0) > offset { segment_at(table, offset) == 0 }
  }

  claim are_read_from(edges, patch, whole, wanted, width)
}
