// Sets of ground cells, kept as ranges of their numbers along the curve.

pub const curve_length = 1 << 48

// A cell's number, or the end of the curve.
pub type Position = Int where 0 <= it <= curve_length

// The cells from `start` up to but not including `end`.
pub data Range { start: Position, end: Position } where start < end

// The ranges are in order and never touch, so a set can be written in only one way.
pub type Cells { pub readonly ranges: List<Range> = [] }
  claim every j in 0..@ranges.size {
    every i in 0..j { @ranges[i].end < @ranges[j].start }
  }

pub Cells is Equal

pub fn Cells.new() -> Cells { Cells {} }

// What it means for a cell to be in the set.
pub spec fn Cells.holds(self, cell: Int) -> Bool {
  any range in @ranges { range.start <= cell < range.end }
}

// Where a range starts, or the curve's end if there are no more.
spec fn Cells.start_of(self, i: Int) -> Int {
  if 0 <= i < @ranges.size { @ranges[i].start } else { curve_length }
}

pub fn Cells.is_empty(self) -> Bool { @ranges.is_empty() }

// The position just after the last cell.
pub fn Cells.end(self) -> Position {
  if @ranges.last() is some(last) { last.end } else { 0 }
}

pub fn Cells.count(self) -> Int { @ranges.sum(range => range.end - range.start) }

// Whether any cell is in this range.
pub fn Cells.meets(self, start: Position, end: Position) -> Bool {
  require start < end
  claim result == any range in @ranges { range.start < end and start < range.end }

  first = @ranges.partition_point(range => range.end <= start)
  first < @ranges.size and @ranges[first].start < end
}

// Adds a range that comes after all the cells so far.
pub inline fn Cells.push(edit self, start: Position, end: Position) {
  require @end() <= start < end
  claim every cell: Int {
    @holds(cell) == ((old self).holds(cell) or start <= cell < end)
  }

  claim @end() == end

  size = @ranges.size
  if size > 0 and @ranges[size - 1].end == start {
    @ranges[size - 1].end = end
  } else {
    @ranges.push(Range { start, end })
  }
}

// Adds cells that come after all the cells so far.
pub fn Cells.append(edit self, later: Cells) {
  claim every cell: Int {
    @holds(cell) == ((old self).holds(cell) or later.holds(cell))
  }

  for range in later.ranges { @push(range.start, range.end) }
}

// Returns the cells that are in any of the sets.
pub fn union(take sets: List<Cells>) -> Cells {
  if sets.size == 1 { return sets.remove(0) }

  var ranges = List<Range>(), all = Cells()
  for set in take sets { ranges.extend(set.ranges) }
  ranges.sort_by_int(range => range.start)
  for range in ranges {
    if range.end > all.end() { all.push(max(range.start, all.end()), range.end) }
  }

  all
}

// Returns the cells that are in this range.
pub fn Cells.within(self, start: Position, end: Position) -> Cells {
  require start < end
  claim every cell: Int { result.holds(cell) == (@holds(cell) and start <= cell < end) }

  var kept = Cells()
  for i in @ranges.partition_point(range => range.end <= start)..@ranges.size {
    invariant every cell: Int {
      kept.holds(cell) == (@holds(cell) and start <= cell < min(end, @start_of(i)))
    }

    range = @ranges[i]
    if range.start >= end { break }
    kept.push(max(range.start, start), min(range.end, end))
  }

  kept
}

// Returns the cells that are also in `other`, and those that aren't.
pub fn Cells.split(self, other: Cells) -> (Cells, Cells) {
  claim every cell: Int { result.0.holds(cell) == (@holds(cell) and other.holds(cell)) }
  claim every cell: Int {
    result.1.holds(cell) == (@holds(cell) and not other.holds(cell))
  }

  var inside = Cells(), outside = Cells(), next = 0
  for i, range in @ranges {
    invariant is_split_up_to(@start_of(i), self, other, inside, outside)
    invariant every j in 0..next { other.ranges[j].end <= @start_of(i) }

    var at = range.start
    while at < range.end {
      invariant range.start <= at <= range.end and is_split_up_to(at, self, other, inside, outside)

      while next < other.ranges.size and other.ranges[next].end <= at {
        invariant every j in 0..next { other.ranges[j].end <= at }

        next += 1
      }

      if next == other.ranges.size or other.ranges[next].start >= range.end {
        outside.push(at, range.end)
        break
      }

      overlap = other.ranges[next]
      if at < overlap.start { outside.push(at, overlap.start) }
      end = min(overlap.end, range.end)
      inside.push(max(at, overlap.start), end)
      at = end
    }
  }

  (inside, outside)
}

spec fn is_split_up_to(at: Int, whole: Cells, other: Cells, inside: Cells, outside: Cells) -> Bool {
  every cell: Int {
    inside.holds(cell) == (cell < at and whole.holds(cell) and other.holds(cell))
      and outside.holds(cell) == (cell < at and whole.holds(cell) and not other.holds(cell))
  }
}
