// Numbers the grid's cells along a Hilbert curve.
//
// The curve visits the four quarters of the grid one after another, and does the same inside each
// quarter, down to single cells. So each of those squares is one range of numbers.
import ./cells { Cells, Position }
import ./grid { Coordinate, Rect }

// A square of level n is 2^n cells wide.
pub type Level = Int where 0 <= it <= grid.levels

// How a square's part of the curve is turned. Bit 0 swaps x and y, and bit 1 reverses both.
pub type Turn = Int where 0 <= it < 4

// One of the squares that come from quartering the grid. `start` is its first cell's number.
pub data Square { x: Coordinate, y: Coordinate, level: Level, turn: Turn, start: Position }

pub const whole_grid = Square { x: 0, y: 0, level: grid.levels, turn: 0, start: 0 }

pub fn Square.end(self) -> Position { @start + (1 << (2 * @level)) }

pub fn Square.rect(self) -> Rect {
  Rect { x: @x, y: @y, width: 1 << @level, height: 1 << @level }
}

// How the quarter at each step is turned, compared with its square.
const turns: [Turn; 4] = [1, 0, 0, 3]

// Returns the quarter that the curve visits at this step. With no turn, it goes down, right and up.
pub inline fn Square.quarter(self, step: Int) -> Square {
  require @level > 0, 0 <= step < 4

  reversed = @turn >> 1
  across = (step >> 1) ^ reversed
  down = ((step ^ (step >> 1)) & 1) ^ reversed
  (column, row) = if @turn & 1 == 1 { (down, across) } else { (across, down) }
  level = @level - 1
  Square {
    x: @x + (column << level),
    y: @y + (row << level),
    level,
    turn: @turn ^ turns[step],
    start: @start + (step << (2 * level)),
  }
}

// A chip is a square of 8 by 8 cells, which fit in the bits of a word.
pub const chip_level = 3

// For each turn, a chip's cells in the curve's order. Any larger square's 64 parts go the same way.
pub const visits: List<List<Square>> = List.filled_by(4, turn => eighths(turn))

fn eighths(turn: Turn) -> List<Square> {
  chip = Square { x: 0, y: 0, level: chip_level, turn, start: 0 }
  List.filled_by(64, i => chip.quarter(i >> 4).quarter((i >> 2) & 3).quarter(i & 3))
}

// The same, packed for the inner loops. The part at step i of a square's turn t is at 64 * t + i.
// Its place is 8 * y + x.
pub data Eighth { x: Eight, y: Eight, place: Place, turn: Four }
pub type Place = u8 where it < 64
pub type Eight = u8 where it < 8
pub type Four = u8 where it < 4

// The part has to be of a square that's at 0,0 and has been divided down to its cells.
pub fn Eighth.of(part: Square) -> Eighth {
  Eighth { x: u8(part.x), y: u8(part.y), place: u8(8 * part.y + part.x), turn: u8(part.turn) }
}

pub const chips: List<Eighth> = List.filled_by(256, i => Eighth.of(visits[i / 64][i % 64]))

// Returns the square of one level that a cell is in.
pub fn square_at(x: Coordinate, y: Coordinate, level: Level) -> Square {
  whole_grid.part_at(x, y, level)
}

// The same, for a cell that's known to be in this square.
pub fn Square.part_at(self, x: Coordinate, y: Coordinate, level: Level) -> Square {
  var turn = @turn, start = @start
  for below in reverse level..@level {
    (column, row) = (((x >> below) ^ (turn >> 1)) & 1, ((y >> below) ^ (turn >> 1)) & 1)
    (across, down) = if turn & 1 == 1 { (row, column) } else { (column, row) }
    step = 2 * across + (across ^ down)
    turn ^= turns[step]
    start += step << (2 * below)
  }

  Square { x: x >> level << level, y: y >> level << level, level, turn, start }
}

// Returns the numbers of a rectangle's cells. The work grows with its perimeter, not its area.
pub fn cells_of(rect: Rect) -> Cells {
  var cells = Cells()
  cover(whole_grid, rect, edit cells)
  cells
}

pub fn number_of(x: Coordinate, y: Coordinate) -> Position { square_at(x, y, 0).start }

fn cover(square: Square, rect: Rect, edit cells: Cells) {
  for step in 0..4 {
    quarter = square.quarter(step)
    if rect.contains(quarter.rect()) {
      cells.push(quarter.start, quarter.end())
    } else if rect.overlaps(quarter.rect()) {
      cover(quarter, rect, edit cells)
    }
  }
}
