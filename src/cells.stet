// Sets of ground cells, kept as ranges of their numbers along the curve.

pub const curve_length = 1 << 48

// A cell's number, or the end of the curve.
pub type Position = Int where 0 <= it <= curve_length

// The cells from `start` up to but not including `end`.
pub data Range { start: Position, end: Position } where start < end

// The ranges are in order and never touch, so a set can be written in only one way.
pub type CellRanges { pub readonly ranges: List<Range> = [] }
  claim every j in 0..@ranges.size {
    every i in 0..j { @ranges[i].end < @ranges[j].start }
  }

pub CellRanges is Equal

pub fn CellRanges.new() -> CellRanges { CellRanges {} }

// What it means for a cell to be in the set.
pub spec fn CellRanges.holds(self, cell: Int) -> Bool {
  any range in @ranges { range.start <= cell < range.end }
}

// The position just after the last cell.
pub fn CellRanges.end(self) -> Position {
  if @ranges.last() is some(last) { last.end } else { 0 }
}

// Whether any cell is in this range.
pub fn CellRanges.meets(self, start: Position, end: Position) -> Bool {
  require start < end
  claim result == any range in @ranges { range.start < end and start < range.end }

  first = @ranges.partition_point(range => range.end <= start)
  first < @ranges.size and @ranges[first].start < end
}

// Adds a range that comes after all the cells so far.
pub inline fn CellRanges.push(edit self, start: Position, end: Position) {
  require @end() <= start < end
  claim every cell: Int {
    @holds(cell) == ((old self).holds(cell) or start <= cell < end)
  }

  claim @end() == end

  size = @ranges.size
  if size > 0 and @ranges[size - 1].end == start {
    @ranges[size - 1].end = end
  } else {
    @ranges.push(Range { start, end })
  }
}
