// Lemmas about reading patches.
part of patch

proof fn worth_is_local(a: [u8], i: Int, b: [u8], j: Int) {
  require every back in 0..4 { (a.get(i - back) else 0) == (b.get(j - back) else 0) }
  claim worth(a, i) == worth(b, j) and goes_on(a, i) == goes_on(b, j)
}

proof fn edges_grow(start: Int, coded: [u8], size: Int) {
  require 0 <= start, start + distance(coded, size) < 1 << 32
  decreases size
  claim are_in_order(first_edges(start, coded, size))
  claim are_within(first_edges(start, coded, size), start, start + distance(coded, size))

  if size > 0 { edges_grow(start, coded, size - 1) }
}

// A block's ranges can be put after those that end by its start.
proof fn ranges_join(first: [u32], second: [u32], start: Int, end: Int) {
  require are_ranges(first), are_ranges(second), start <= end
  require are_within(first, 0, start), are_within(second, start, end)
  claim are_ranges(first + second) and are_within(first + second, 0, end)
  claim every offset: Int {
    in_ranges(first + second, offset)
      == (in_ranges(first, offset) or (start <= offset < end and in_ranges(second, offset)))
  }
}

// Whether a block is one of a table's, and no earlier one of those reaches into it.
spec fn Block.is_in(self, table: [u8]) -> Bool {
  every offset in @start..@end {
    i = block_at(table, offset)
    i < table.size / skip_point_size
      and start_of(table, i) == @start
      and bytes_end(table, i - 1) == @from
      and bytes_end(table, i) == @to
  }
}

spec fn are_apart(blocks: [Block]) -> Bool {
  (every block in blocks { block.start < block.end }) and every j in 0..blocks.size {
    every i in 0..j { blocks[i].end <= blocks[j].start }
  }
}

// Whether these are a table's blocks, and include each one that has a wanted cell before `end`.
spec fn are_chosen(blocks: [Block], table: [u8], wanted: [u32], width: Int, end: Int) -> Bool {
  (every block in blocks { block.is_in(table) }) and every offset: Int {
    if start_of(table, 0) <= offset < end and is_wanted(wanted, width, offset) {
      any block in blocks { block.start <= offset < block.end }
    }
  }
}

// `bytes` are the patch's from `skipped` on.
spec fn Block.has(self, bytes: [u8], skipped: Int, offset: Int) -> Bool {
  @start <= offset < @end
    and in_ranges(edges_of(@start, bytes_between(bytes, @from - skipped, @to - skipped)), offset)
}

// Whether the edges are just the ranges of these blocks.
spec fn are_decoded(edges: [u32], blocks: [Block], bytes: [u8], skipped: Int) -> Bool {
  (every block in blocks { skipped <= block.from <= block.to <= skipped + bytes.size })
    and every offset: Int {
      in_ranges(edges, offset) == any block in blocks { block.has(bytes, skipped, offset) }
    }
}

proof fn skips_nothing(
  edges: [u32],
  patch: Patch,
  whole: [u8],
  wanted: [u32],
  width: Int,
  blocks: [Block],
  table: [u8],
  bytes: [u8],
  skipped: Int,
) {
  require table.size == skip_point_size * patch.block_count, table.is_prefix_of(whole)
  require 0 <= skipped,
    skipped + bytes.size <= whole.size,
    bytes == whole[skipped..skipped + bytes.size]
  require are_chosen(blocks, table, wanted, width, tile_cells),
    are_decoded(edges, blocks, bytes, skipped)
  require every offset: Int {
    if start_of(table, 0) > offset { block_at(table, offset) == 0 }
  }

  claim are_read_from(edges, patch, whole, wanted, width)
}
