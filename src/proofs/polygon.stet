// Lemmas about which edges a ray crosses.
part of polygon

spec fn are_between(path: [Corner], count: Int, low: Corner, high: Corner) -> Bool {
  count <= path.size and every i in 0..count {
    low.x <= path[i].x <= high.x and low.y <= path[i].y <= high.y
  }
}

spec fn is_between(cell: Cell, low: Corner, high: Corner) -> Bool {
  low.x <= 100 * cell.x + 50 < high.x and low.y <= 100 * cell.y + 50 < high.y
}

spec fn Corner.is_north_of(self, cell: Cell) -> Bool { @y <= 100 * cell.y + 50 }

// From beyond all of a path's corners, a ray misses it, or else crosses it whenever it passes the
// ray's row.
proof fn from_outside(path: [Corner], count: Int, low: Corner, high: Corner, cell: Cell) {
  require count >= 1, are_between(path, count, low, high), not is_between(cell, low, high)
  decreases count
  claim (crossings(path, count, cell) % 2 == 1)
    == (high.x <= 100 * cell.x + 50
      and path[0].is_north_of(cell) != path[count - 1].is_north_of(cell))

  if count > 1 { from_outside(path, count - 1, low, high, cell) }
}

proof fn are_crossed_evenly(rings: [Ring], low: Corner, high: Corner, cell: Cell) {
  require every ring in rings { are_between(ring, ring.size, low, high) }
  require not is_between(cell, low, high)
  claim ring_crossings(rings, cell) % 2 == 0

  if rings.last() is some(ring) {
    are_crossed_evenly(rings[..rings.size - 1], low, high, cell)
    from_outside(ring, ring.size, low, high, cell)
  }
}

// If an edge passes two cells of a column on the same side, it passes those between on that side.
pub proof fn is_straight(edge: Edge, first: Cell, last: Cell) {
  require first.x == last.x, edge.top() <= first.y <= last.y < edge.bottom()
  claim every cell: Cell {
    if first.y <= cell.y <= last.y
        and cell.x >= first.x
        and edge.is_west_of(first)
        and edge.is_west_of(last) {
      edge.is_west_of(cell)
    }
  }

  claim every cell: Cell {
    if first.y <= cell.y <= last.y and cell.x <= first.x and edge.is_west_of(cell) {
      edge.is_west_of(first) or edge.is_west_of(last)
    }
  }
}
