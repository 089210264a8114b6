// Numbers the grid's cells along a Hilbert curve.
//
// The curve visits the four quarters of the grid one after another, and does the same inside each
// quarter, down to single cells. So each of those squares is one range of numbers.
part proofs/curve

import ./cells { Position }
import ./grid { Cell, Coordinate, Rect }

// A square of level n is 2^n cells wide.
pub type Level = Int where 0 <= it <= grid.levels

// How a square's part of the curve is turned. Bit 0 swaps x and y, and bit 1 reverses both.
pub type Turn = Int where 0 <= it < 4

// One of the squares that come from quartering the grid. `start` is its first cell's number.
pub data Square { x: Coordinate, y: Coordinate, level: Level, turn: Turn, start: Position }

pub const whole_grid = Square { x: 0, y: 0, level: grid.levels, turn: 0, start: 0 }

pub fn Square.end(self) -> Position { @start + (1 << (2 * @level)) }

pub fn Square.rect(self) -> Rect {
  claim every cell: Cell { result.has(cell) == @has(cell) }

  Rect { x: @x, y: @y, width: 1 << @level, height: 1 << @level }
}

// How the quarter at each step is turned, compared with its square.
const turns: [Turn; 4] = [1, 0, 0, 3]

// The step at which the curve gets to the quarter in this column and row, which are each 0 or 1.
pub spec fn step_to(turn: Turn, column: Int, row: Int) -> Int {
  claim 0 <= result < 4

  (across, down) = if turn % 2 == 1 { (row == 1, column == 1) } else { (column == 1, row == 1) }
  step = if across {
    if down { 2 } else { 3 }
  } else if down {
    1
  } else {
    0
  }

  if turn >= 2 { (step + 2) % 4 } else { step }
}

// How many cells come before this one in its square of some level, if that has this turn.
pub spec fn place_in(turn: Turn, level: Level, cell: Cell) -> Int {
  decreases level
  claim 0 <= result < 1 << (2 * level)

  if level == 0 { return 0 }
  step = step_to(turn, (cell.x >> (level - 1)) & 1, (cell.y >> (level - 1)) & 1)
  (step << (2 * (level - 1))) + place_in(turn ^ turns[step], level - 1, cell)
}

// What claims mean by a cell's number.
pub spec fn number(cell: Cell) -> Int {
  opaque

  claim 0 <= result < cells.curve_length

  place_in(0, grid.levels, cell)
}

pub spec fn Square.has(self, cell: Cell) -> Bool {
  opaque

  @x <= cell.x < @x + (1 << @level) and @y <= cell.y < @y + (1 << @level)
}

// Whether the square's start and turn are the ones that the curve has there.
pub spec fn Square.is_on_curve(self) -> Bool {
  opaque

  @is_aligned() and every cell: Cell {
    if @has(cell) { number(cell) == @start + place_in(@turn, @level, cell) }
  }
}

pub spec fn Square.is_aligned(self) -> Bool {
  @x >> @level << @level == @x
    and @y >> @level << @level == @y
    and @start >> (2 * @level) << (2 * @level) == @start
    and @start < cells.curve_length
}

// The step of the quarter that one of the square's cells is in.
pub spec fn Square.step_of(self, cell: Cell) -> Int {
  require @level > 0
  claim 0 <= result < 4

  step_to(@turn, (cell.x >> (@level - 1)) & 1, (cell.y >> (@level - 1)) & 1)
}

// Returns the quarter that the curve visits at this step. With no turn, it goes down, right and up.
pub inline fn Square.quarter(self, step: Int) -> Square {
  require @level > 0, 0 <= step < 4
  claim result.level == @level - 1
  claim result.start == @start + (step << (2 * (@level - 1)))
  claim result.turn == @turn ^ turns[step]
  claim if @is_aligned() { result.is_aligned() }

  // Each of a square's cells is in just one of its quarters, and no other cell is in any.
  claim every cell: Cell {
    if @is_aligned() { result.has(cell) == (@has(cell) and @step_of(cell) == step) }
  }

  reversed = @turn >> 1
  across = (step >> 1) ^ reversed
  down = ((step ^ (step >> 1)) & 1) ^ reversed
  (column, row) = if @turn & 1 == 1 { (down, across) } else { (across, down) }
  level = @level - 1
  Square {
    x: @x + (column << level),
    y: @y + (row << level),
    level,
    turn: @turn ^ turns[step],
    start: @start + (step << (2 * level)),
  }
}

// A chip is a square of 8 by 8 cells, which fit in the bits of a word.
pub const chip_level = 3

// For each turn, a chip's cells in the curve's order. Any larger square's 64 parts go the same way.
pub const visits: List<List<Square>> = List.filled_by(4, turn => eighths(turn))

fn eighths(turn: Turn) -> List<Square> {
  chip = Square { x: 0, y: 0, level: chip_level, turn, start: 0 }
  List.filled_by(64, i => chip.quarter(i >> 4).quarter((i >> 2) & 3).quarter(i & 3))
}

// The same, packed for the inner loops. The part at step i of a square's turn t is at 64 * t + i.
// Its place is 8 * y + x.
pub data Eighth { x: Eight, y: Eight, place: Place, turn: Four }
pub type Place = u8 where it < 64
pub type Eight = u8 where it < 8
pub type Four = u8 where it < 4

// The part has to be of a square that's at 0,0 and has been divided down to its cells.
pub fn Eighth.of(part: Square) -> Eighth {
  Eighth { x: u8(part.x), y: u8(part.y), place: u8(8 * part.y + part.x), turn: u8(part.turn) }
}

pub const chips: List<Eighth> = List.filled_by(256, i => Eighth.of(visits[i / 64][i % 64]))

// Returns the square of one level that a cell is in.
pub fn square_at(x: Coordinate, y: Coordinate, level: Level) -> Square {
  claim result.is_on_curve() and result.level == level and result.has(Cell { x, y })

  whole_grid.part_at(x, y, level)
}

// The same, for a cell that's known to be in this square.
pub fn Square.part_at(self, x: Coordinate, y: Coordinate, level: Level) -> Square {
  claim result.level == level and result.has(Cell { x, y })
  claim if @is_on_curve() and @has(Cell { x, y }) and level <= @level { result.is_on_curve() }

  var turn = @turn, start = @start
  for below in reverse level..@level {
    invariant if @is_on_curve() and @has(Cell { x, y }) and level <= @level {
      around(x, y, below, turn, start).is_on_curve()
    }

    proof if @is_on_curve() and @has(Cell { x, y }) { descends(x, y, below + 1, turn, start) }
    (column, row) = (((x >> below) ^ (turn >> 1)) & 1, ((y >> below) ^ (turn >> 1)) & 1)
    (across, down) = if turn & 1 == 1 { (row, column) } else { (column, row) }
    step = 2 * across + (across ^ down)
    prove step == step_to(turn, (x >> below) & 1, (y >> below) & 1) by { cases turn }
    turn ^= turns[step]
    start += step << (2 * below)
  }

  Square { x: x >> level << level, y: y >> level << level, level, turn, start }
}

pub fn number_of(x: Coordinate, y: Coordinate) -> Position {
  claim result == number(Cell { x, y })

  square_at(x, y, 0).start
}
