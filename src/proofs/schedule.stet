// Lemmas about dividing a request into jobs.
part of schedule

proof fn holds_corners(square: Square, rect: Rect) {
  spec (east, south) = (rect.x + rect.width - 1, rect.y + rect.height - 1)

  require square.is_aligned(), square.has(Cell { x: rect.x, y: rect.y })
  require ((rect.x ^ east) | (rect.y ^ south)).bit_width() <= square.level

  claim every cell: Cell {
    if rect.has(cell) { square.has(cell) }
  }

  prove rect.x >> square.level == east >> square.level
  prove rect.y >> square.level == south >> square.level
}

proof fn add_up(found: [Findings], jobs: [Job], request: Request, cell: Cell) {
  require are_surveyed(found, jobs, request)
  claim found.sum(each => ledger.times(each.ledger.parts, cell))
    == if request.wants(cell) { jobs_at(jobs, cell) } else { 0 }

  if jobs.size > 0 {
    add_up(found[..jobs.size - 1], jobs[..jobs.size - 1], request, cell)
  }
}
