// What a mosaic's loops keep true, and lemmas about that.
part of mosaic

// Whether its start and turn are the ones that the curve has at its block.
spec fn Hole.is_real(self) -> Bool {
  opaque

  @x % 64 == 0 and @y % 64 == 0 and @start % 4096 == 0 and every cell: Cell {
    if @has(cell) {
      patch.offset_of(cell) == @start + curve.place_in(@turn, blocks.level, cell)
    }
  }
}

// Whether the first few holes are real and in order, and each has a slot of its own.
spec fn are_sound(holes: [Hole], count: Int, slot_count: Int) -> Bool {
  0 <= count <= holes.size
    and (every j in 0..count {
      holes[j].is_real() and holes[j].slot < slot_count and holes[j].start % 4096 == 0
    })
    and every j in 0..count {
      every i in 0..j {
        holes[i].start < holes[j].start and holes[i].slot < holes[j].slot
      }
    }
}

proof fn is_real_block(hole: Hole, block: Square) {
  require block.is_on_curve(), block.level == blocks.level
  require hole.x == block.x, hole.y == block.y, hole.turn == block.turn
  require hole.start == patch.offset_in_tile(block.start)
  claim hole.is_real()
}

proof fn only_first_matter(holes: [Hole], others: [Hole], count: Int, missing: [Chips]) {
  require are_sound(holes, count, missing.size), others == holes[..count]
  claim are_sound(others, count, missing.size)
  claim every cell: Cell {
    any_lacks(holes, count, missing, cell) == any_lacks(others, count, missing, cell)
  }
}

// A hole has no cell that's in an earlier one.
proof fn next_hole(holes: [Hole], missing: [Chips], i: Int) {
  require 0 <= i, are_sound(holes, i + 1, missing.size)
  claim every cell: Cell {
    any_lacks(holes, i + 1, missing, cell)
      == (any_lacks(holes, i, missing, cell) or holes[i].lacks(missing, cell))
  }

  claim every cell: Cell {
    not (any_lacks(holes, i, missing, cell) and holes[i].has(cell))
  }
}

// In these, `subtract` has done the first `i` of the holes that it started with, and kept `kept`.

// The rest are as they were, and come after those that are kept.
spec fn are_waiting(
  was: [Hole],
  was_missing: [Chips],
  i: Int,
  holes: [Hole],
  missing: [Chips],
  kept: Int,
) -> Bool {
  0 <= kept <= i <= was.size
    and holes.size == was.size
    and missing.size == was_missing.size
    and are_sound(holes, kept, missing.size)
    and (every j in i..was.size {
      holes[j] == was[j]
        and was[j].slot < missing.size
        and missing[was[j].slot] == was_missing[was[j].slot]
    })
    and (i == was.size or every j in 0..kept {
      holes[j].start < was[i].start and holes[j].slot < was[i].slot
    })
}

// Each of their cells is either kept or given.
spec fn is_shared(
  was: [Hole],
  was_missing: [Chips],
  i: Int,
  holes: [Hole],
  missing: [Chips],
  kept: Int,
  rank: Int,
  before: [Part],
  after: [Part],
) -> Bool {
  (every cell: Cell {
    (wanted, left) = (any_lacks(was, i, was_missing, cell), any_lacks(holes, kept, missing, cell))
    (wanted or not left)
      and ledger.times(after, cell) == ledger.times(before, cell) + Int(wanted and not left)
  })
    and every other: Int {
      every cell: Cell {
        ledger.gives(after, other, cell)
          == (ledger.gives(before, other, cell)
            or (other == rank
              and any_lacks(was, i, was_missing, cell)
              and not any_lacks(holes, kept, missing, cell)))
      }
    }
}

// The cells that are kept are those outside the ranges.
spec fn is_subtracted(
  was: [Hole],
  was_missing: [Chips],
  i: Int,
  holes: [Hole],
  missing: [Chips],
  kept: Int,
  edges: [u32],
) -> Bool {
  every cell: Cell {
    any_lacks(holes, kept, missing, cell)
      == (any_lacks(was, i, was_missing, cell)
        and not patch.in_ranges(edges, patch.offset_of(cell)))
  }
}

// Whether the parts have gained just the cells that a block is no longer missing.
spec fn has_given(
  hole: Hole,
  was: Chips,
  now: Chips,
  rank: Int,
  before: [Part],
  after: [Part],
) -> Bool {
  (every cell: Cell {
    (wanted, left) = (blocks.in_chips(was, cell), blocks.in_chips(now, cell))
    (wanted or not left)
      and ledger.times(after, cell)
        == ledger.times(before, cell) + Int(hole.has(cell) and wanted and not left)
  })
    and every other: Int {
      every cell: Cell {
        ledger.gives(after, other, cell)
          == (ledger.gives(before, other, cell)
            or (other == rank
              and hole.has(cell)
              and blocks.in_chips(was, cell)
              and not blocks.in_chips(now, cell)))
      }
    }
}

proof fn one_more_hole(
  was: [Hole],
  was_missing: [Chips],
  i: Int,
  holes: [Hole],
  missing: [Chips],
  kept: Int,
  now: [Hole],
  now_missing: [Chips],
  is_kept: Bool,
) {
  require are_sound(was, was.size, was_missing.size), 0 <= i < was.size
  require are_waiting(was, was_missing, i, holes, missing, kept)
  require now == holes.with_item_at(kept, was[i]), now_missing.size == missing.size
  require every slot in 0..missing.size {
    slot == was[i].slot or now_missing[slot] == missing[slot]
  }

  spec left = now_missing[was[i].slot]

  require is_kept or every cell: Cell { not blocks.in_chips(left, cell) }

  claim are_waiting(was, was_missing, i + 1, now, now_missing, kept + Int(is_kept))
  claim every cell: Cell {
    any_lacks(now, kept + Int(is_kept), now_missing, cell)
      == (any_lacks(holes, kept, missing, cell)
        or (was[i].has(cell) and blocks.in_chips(left, cell)))
  }

  claim every cell: Cell {
    any_lacks(was, i + 1, was_missing, cell)
      == (any_lacks(was, i, was_missing, cell)
        or (was[i].has(cell) and blocks.in_chips(missing[was[i].slot], cell)))
  }

  claim every cell: Cell {
    not (any_lacks(was, i, was_missing, cell) and was[i].has(cell))
  }
}

// A word with n bits set has one at n - 1 or above.
proof fn has_high_bit(word: u64) {
  claim word.count_ones() <= word.bit_width()
  claim word == 0 or has_bit(word, word.bit_width() - 1)
}

spec fn Hole.reaches(self, bounds: Rect) -> Bool {
  bounds.x - 64 < @x < bounds.x + bounds.width and bounds.y - 64 < @y < bounds.y + bounds.height
}

proof fn lists_enough(holes: [Hole], missing: [Chips], bounds: Rect, wanted: [u32]) {
  require every hole in holes {
    hole.is_real() and (not hole.reaches(bounds) or wanted.has(hole.start))
  }

  claim every cell: Cell {
    if any_lacks(holes, holes.size, missing, cell) and bounds.has(cell) {
      patch.is_wanted(wanted, blocks.cell_count, patch.offset_of(cell))
    }
  }
}
