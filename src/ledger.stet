// Counts the cells that are given to each scene. For proofs, it also remembers which they were.
part proofs/ledger

import ./blocks { Chips }
import ./curve { Level }
import ./grid { Cell, Coordinate, Rect }

// Some cells of the block at x,y, or all of a rectangle.
pub spec type Piece = block(x: Int, y: Int, cells: Chips) | rect(Rect)

pub spec fn Piece.has(self, cell: Cell) -> Bool {
  match self {
    :block(x, y, cells) => blocks.is_in(x, y, cell) and blocks.in_chips(cells, cell)
    :rect(rect) => rect.has(cell)
  }
}

pub spec fn Piece.size(self) -> Int {
  claim result >= 0

  match self {
    :block(_, _, cells) => cells.sum(word => word.count_ones())
    :rect(rect) => rect.width * rect.height
  }
}

// A piece that was given to the scene with this rank.
pub spec data Part { rank: Size, piece: Piece }

// How many times a cell has been given.
pub spec fn times(parts: [Part], cell: Cell) -> Int {
  opaque

  claim result >= 0

  parts.count(part => part.piece.has(cell))
}

pub spec fn gives(parts: [Part], rank: Int, cell: Cell) -> Bool {
  opaque

  any part in parts { part.rank == rank and part.piece.has(cell) }
}

// How many cells a scene has been given.
pub spec fn total(parts: [Part], rank: Int) -> Int {
  opaque

  parts.sum(part => if part.rank == rank { part.piece.size() } else { 0 })
}

// A count of some cells that a scene supplies, and a rectangle around them.
pub data Tally { rank: Size, count: Int, bounds: Rect }

// Whether a cell is within the bounds of one of a scene's tallies.
pub spec fn locates(tallies: [Tally], rank: Int, cell: Cell) -> Bool {
  any tally in tallies { tally.rank == rank and tally.bounds.has(cell) }
}

pub spec fn are_located(parts: [Part], tallies: [Tally]) -> Bool {
  every rank: Size {
    every cell: Cell {
      if gives(parts, rank, cell) { locates(tallies, rank, cell) }
    }
  }
}

pub spec fn tallied(tallies: [Tally], rank: Int) -> Int {
  tallies.sum(tally => if tally.rank == rank { tally.count } else { 0 })
}

// Cells that a scene is given one after another share a tally, if they're in one square of
// `tally_level`. So a lower level makes more tallies, which say more closely where the cells are.
pub type Ledger {
  tally_level: Level,
  pub readonly tallies: List<Tally> = [],
  pub readonly parts: ProofOnly<List<Part>> = proof_only([]),
}
  // A scene's count is that of the cells that it was given, and is 0 only if there are none.
  claim every rank: Size { tallied(@tallies, rank) == total(@parts, rank) }
  claim every rank: Size { is_counted(@parts, rank) }
  claim are_located(@parts, @tallies)

pub spec fn is_counted(parts: [Part], rank: Int) -> Bool {
  opaque

  total(parts, rank) >= 0
    and (total(parts, rank) > 0) == any cell: Cell { gives(parts, rank, cell) }
}

pub fn Ledger.new(tally_level: Level = grid.levels) -> Ledger {
  claim every cell: Cell { times(result.parts, cell) == 0 }
  claim every rank: Int {
    every cell: Cell { not gives(result.parts, rank, cell) }
  }

  Ledger { tally_level }
}

// Whether `now` is `before`, and one more piece that went to this scene.
pub spec fn has_gained(now: [Part], before: [Part], rank: Int, piece: Piece) -> Bool {
  (every cell: Cell {
    times(now, cell) == times(before, cell) + Int(piece.has(cell))
  })
    and every other: Int {
      every cell: Cell {
        gives(now, other, cell)
          == (gives(before, other, cell) or (other == rank and piece.has(cell)))
      }
    }
}

pub fn Ledger.add_block(edit self, rank: Size, x: Coordinate, y: Coordinate, cells: Chips) {
  proved require x % blocks.side == 0 and y % blocks.side == 0
  claim has_gained(@parts, old @parts, rank, :block(x, y, cells))

  proof {
    blocks.counts_cells(x, y, cells)
    gains(@parts, rank, :block(x, y, cells))
  }

  bounds = Rect { x, y, width: blocks.side, height: blocks.side }
  count(edit @tallies, Tally { rank, count: blocks.count(cells), bounds }, @tally_level)
  @parts = proof_only(@parts + [Part { rank, piece: :block(x, y, cells) }])
}

pub fn Ledger.add_rect(edit self, rank: Size, rect: Rect) {
  claim has_gained(@parts, old @parts, rank, :rect(rect))

  prove rect.has(Cell { x: rect.x, y: rect.y })
  proof gains(@parts, rank, :rect(rect))
  count(edit @tallies, Tally { rank, count: rect.width * rect.height, bounds: rect }, @tally_level)
  @parts = proof_only(@parts + [Part { rank, piece: :rect(rect) }])
}

fn count(edit tallies: List<Tally>, more: Tally, level: Level) {
  claim every rank: Size {
    tallied(tallies, rank)
      == tallied(old tallies, rank) + if rank == more.rank { more.count } else { 0 }
  }

  claim every rank: Size {
    every cell: Cell {
      if locates(old tallies, rank, cell) or (rank == more.rank and more.bounds.has(cell)) {
        locates(tallies, rank, cell)
      }
    }
  }

  if edit tallies.last() is some(last)
      and last.rank == more.rank
      and ((last.bounds.x ^ more.bounds.x) | (last.bounds.y ^ more.bounds.y)) >> level == 0 {
    last.count += more.count
    last.bounds = last.bounds.spanning(more.bounds)
  } else {
    tallies.push(more)
  }
}
