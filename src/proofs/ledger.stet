// Lemmas about adding parts.
part of ledger

proof fn gains(parts: [Part], rank: Size, piece: Piece) {
  require (piece.size() > 0) == any cell: Cell { piece.has(cell) }

  spec now = parts + [Part { rank, piece }]
  claim has_gained(now, parts, rank, piece)
  claim every other: Size {
    total(now, other) == total(parts, other) + if other == rank { piece.size() } else { 0 }
  }

  claim every other: Size {
    if is_counted(parts, other) { is_counted(now, other) }
  }
}

// Putting two lists of parts together loses no cell, and moves none to another scene.
pub proof fn joins(first: [Part], second: [Part]) {
  spec both = first + second
  claim every cell: Cell {
    times(both, cell) == times(first, cell) + times(second, cell)
  }

  claim every rank: Size {
    every cell: Cell {
      gives(both, rank, cell) == (gives(first, rank, cell) or gives(second, rank, cell))
    }
  }

  claim every rank: Size {
    total(both, rank) == total(first, rank) + total(second, rank)
  }

  claim every rank: Size {
    if is_counted(first, rank) and is_counted(second, rank) { is_counted(both, rank) }
  }
}
