// Counts the cells that are given to each scene. For proofs, it also remembers which they were.
part proofs/ledger

import ./blocks { Chips }
import ./grid { Cell, Coordinate, Rect }

// Some cells of the block at x,y, or all of a rectangle.
pub spec type Piece = block(x: Int, y: Int, cells: Chips) | rect(Rect)

pub spec fn Piece.has(self, cell: Cell) -> Bool {
  match self {
    :block(x, y, cells) => blocks.is_in(x, y, cell) and blocks.in_chips(cells, cell)
    :rect(rect) => rect.has(cell)
  }
}

pub spec fn Piece.size(self) -> Int {
  claim result >= 0

  match self {
    :block(_, _, cells) => cells.sum(word => word.count_ones())
    :rect(rect) => rect.width * rect.height
  }
}

// A piece that was given to the scene with this rank.
pub spec data Part { rank: Size, piece: Piece }

// How many times a cell has been given.
pub spec fn times(parts: [Part], cell: Cell) -> Int {
  opaque

  claim result >= 0

  parts.count(part => part.piece.has(cell))
}

pub spec fn gives(parts: [Part], rank: Int, cell: Cell) -> Bool {
  opaque

  any part in parts { part.rank == rank and part.piece.has(cell) }
}

// How many cells a scene has been given.
pub spec fn total(parts: [Part], rank: Int) -> Int {
  opaque

  parts.sum(part => if part.rank == rank { part.piece.size() } else { 0 })
}

// How many cells a scene supplies, in some of the area.
pub data Tally { rank: Size, count: Int }

pub spec fn tallied(tallies: [Tally], rank: Int) -> Int {
  tallies.sum(tally => if tally.rank == rank { tally.count } else { 0 })
}

pub type Ledger {
  pub readonly tallies: List<Tally> = [],
  pub readonly parts: ProofOnly<List<Part>> = proof_only([]),
}
  // A scene's count is that of the cells that it was given, and is 0 only if there are none.
  claim every rank: Size { tallied(@tallies, rank) == total(@parts, rank) }
  claim every rank: Size { is_counted(@parts, rank) }

pub spec fn is_counted(parts: [Part], rank: Int) -> Bool {
  opaque

  total(parts, rank) >= 0
    and (total(parts, rank) > 0) == any cell: Cell { gives(parts, rank, cell) }
}

pub fn Ledger.new() -> Ledger {
  claim every cell: Cell { times(result.parts, cell) == 0 }
  claim every rank: Int {
    every cell: Cell { not gives(result.parts, rank, cell) }
  }

  Ledger {}
}

// Whether `now` is `before`, and one more piece that went to this scene.
pub spec fn has_gained(now: [Part], before: [Part], rank: Int, piece: Piece) -> Bool {
  (every cell: Cell {
    times(now, cell) == times(before, cell) + Int(piece.has(cell))
  })
    and every other: Int {
      every cell: Cell {
        gives(now, other, cell)
          == (gives(before, other, cell) or (other == rank and piece.has(cell)))
      }
    }
}

pub fn Ledger.add_block(edit self, rank: Size, x: Coordinate, y: Coordinate, cells: Chips) {
  proved require x % blocks.side == 0 and y % blocks.side == 0
  claim has_gained(@parts, old @parts, rank, :block(x, y, cells))

  proof {
    blocks.counts_cells(x, y, cells)
    gains(@parts, rank, :block(x, y, cells))
  }

  count(edit @tallies, rank, blocks.count(cells))
  @parts = proof_only(@parts + [Part { rank, piece: :block(x, y, cells) }])
}

pub fn Ledger.add_rect(edit self, rank: Size, rect: Rect) {
  claim has_gained(@parts, old @parts, rank, :rect(rect))

  prove rect.has(Cell { x: rect.x, y: rect.y })
  proof gains(@parts, rank, :rect(rect))
  count(edit @tallies, rank, rect.width * rect.height)
  @parts = proof_only(@parts + [Part { rank, piece: :rect(rect) }])
}

fn count(edit tallies: List<Tally>, rank: Size, more: Int) {
  claim every other: Size {
    tallied(tallies, other) == tallied(old tallies, other) + if other == rank { more } else { 0 }
  }

  if edit tallies.last() is some(last) and last.rank == rank {
    last.count += more
  } else {
    tallies.push(Tally { rank, count: more })
  }
}
