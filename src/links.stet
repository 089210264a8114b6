// Cuts a sheet of 512 by 512 cells into rectangles, for all of its scenes at once.
//
// The cut is defined a scene at a time. In each chip, take the first run of cells that's left,
// along with as many rows below as have all of it. Then in ever larger squares, join the rectangles
// that share a whole side, first across the square's upright midline and then down over its level
// one.
//
// Here that's done on whole rows of bits, which say whether each cell is linked to its west and its
// north neighbor. Linked cells are in one rectangle, so to join two is to link their shared side.
import ./blocks { Rows }

pub const level = 9
pub const side = 1 << level

// A bit for each cell in a row of the sheet. The cell at x is bit x % 64 of word x / 64.
pub type Line = [u64; 8]

const none_set = [u64(0); 8]

// The first cell of each chip, in a word.
const chip_starts: u64 = 0x0101_0101_0101_0101

// The lists have a line for each row that's in use, which may be a band of the sheet from row
// `top`. `north` goes on for a block's height after that, with no links.
pub type Links {
  top: Size = 0,
  height: Size = 0,
  // These are set first, for a cell that's from the same scene as its neighbor. The second is kept
  // only for the first row of each chip, as the other rows are soon cut.
  same_west: List<Line> = [],
  same_north: List<Line> = [],
  west: List<Line> = [],
  north: List<Line> = [],
}

pub fn Links.new() -> Links { Links {} }

// Starts on another sheet, of which only these rows of blocks are used. Each has to be set.
pub fn Links.reset(edit self, first_block_row: Size, block_row_count: Size) {
  @top = first_block_row * blocks.side
  @height = block_row_count * blocks.side
  @same_west.grow_to(@height, none_set)
  @same_north.grow_to(@height / 8, none_set)
  @west.grow_to(@height, none_set)
  @north.grow_to(@height + blocks.side, none_set)
  @north[@height..@height + blocks.side].fill(none_set)
}

// Word k of line i and word i of line k change places.
inline fn flip(lines: [Line; 8]) -> [Line; 8] { exchange(exchange(exchange(lines, 1), 2), 4) }

inline fn exchange(lines: [Line; 8], gap: Int) -> [Line; 8] {
  var traded = [none_set; 8]
  for i in 0..8 {
    for k in 0..8 {
      traded[i][k] = if (i ^ k) & gap == 0 { lines[i][k] } else { lines[i ^ gap][k ^ gap] }
    }
  }

  traded
}

// Returns 8 lines from a row of blocks.
inline fn lines_at(y: Int, row_of_blocks: [Rows; 8]) -> [Line; 8] {
  require 0 <= y <= 56

  var words = [none_set; 8]
  for column in 0..8 {
    for i in 0..8 { words[column][i] = row_of_blocks[column][y + i] }
  }

  flip(words)
}

// Says which cells in a row of blocks are from the same scene as their west and north neighbors,
// and cuts the blocks up, while they're in the nearest cache.
pub simd fn Links.set_blocks(edit self, row: Int, same_west: [Rows; 8], same_north: [Rows; 8]) {
  first = row * blocks.side - @top
  for y in 0..blocks.side by 8 {
    edit wests = @same_west[first + y..first + y + 8]
    edit norths = @north[first + y..first + y + 8]
    (west_lines, north_lines) = (lines_at(y, same_west), lines_at(y, same_north))
    for i in 0..8 { wests[i] = west_lines[i] }
    for i in 0..8 { norths[i] = north_lines[i] }
    @same_north[(first + y) / 8] = north_lines[0]
  }

  end = first + blocks.side
  cut_chips(@same_west[first..end], edit @west[first..end], edit @north[first..end])
  for square_level in 4..=blocks.level { @join(square_level, first, end) }
}

// Finishes the cut, once every row of blocks is set.
pub fn Links.cut(edit self) {
  for square_level in blocks.level + 1..=level { @join(square_level, 0, @height) }
}

// Joins the rectangles in the squares of one level, in some of the lines.
fn Links.join(edit self, square_level: Int, first: Size, end: Size) {
  join_across(
    midlines[square_level],
    edit @same_west[first..end],
    edit @west[first..end],
    @north[first..end],
  )
  step = 1 << square_level
  for y in first + (step / 2 - @top - first).floor_mod(step)..end by step {
    if y > 0 {
      @north[y] = join_down(@same_north[y / 8], @west[y - 1], @west[y])
    }
  }
}

// Spreads each bad bit along the links that are in its word, up to `reach` cells each way.
inline fn spread(bad: u64, links: u64, reach: Int) -> u64 {
  var all = bad, linked = links
  for step in 0..6 {
    distance = 1 << step
    if distance < reach {
      all |= ((all <<% distance) & linked) | ((all & linked) >> distance)
      linked &= linked <<% distance
    }
  }

  all
}

// `north` starts with the cells that are from the same scene as their north neighbors.
simd fn cut_chips(same_west: [Line], edit west: [Line], edit north: [Line]) {
  require same_west.size == west.size, north.size == west.size

  for first in 0..west.size by 8 {
    var above = none_set
    for k in 0..8 { above[k] = same_west[first][k] & ~chip_starts }
    west[first] = above
    north[first] = none_set

    for y in first + 1..first + 8 {
      var down = none_set
      for k in 0..8 {
        // A rectangle ends unless its scene has all of the next row. The cells below those that end
        // start new ones, which are as wide as they can be.
        fresh = spread(~north[y][k], above[k], 8)
        down[k] = ~fresh
        above[k] = (above[k] & ~fresh) | (same_west[y][k] & fresh & (fresh <<% 1) & ~chip_starts)
      }

      west[y] = above
      north[y] = down
    }
  }
}

// For each level, the cells that are just east of the upright midlines of its squares.
const midlines: List<Line> = List.filled_by(level + 1, square_level => {
  var line = none_set
  for x in (1 << square_level) / 2..side by 1 << square_level { line[x / 64] |= u64(1) << (x % 64) }
  line
})

// The cells that have a link to the north if their west neighbors have, and not otherwise.
inline fn level_with_west(north: Line) -> Line {
  var before = none_set, agreeing = none_set
  for k in 0..8 { before[k] = north[(k + 7) % 8] }
  for k in 0..8 {
    agreeing[k] = ~(north[k] ^ ((north[k] <<% 1) | (before[k] >> 63)))
  }

  agreeing
}

// Two rectangles share a whole upright side if they start on one row and end on one row. A pass
// from the top checks the first of those, and keeps what it finds in `same`. One from the bottom
// checks the second.
simd fn join_across(midline: Line, edit same: [Line], edit west: [Line], north: [Line]) {
  require same.size == west.size, north.size == west.size

  // Each row waits for the last, so as little as possible depends on `matched`.
  var matched = none_set, possible = none_set
  for y in 0..west.size {
    starts = level_with_west(north[y])
    for k in 0..8 { possible[k] = same[y][k] & starts[k] }
    for k in 0..8 { matched[k] = possible[k] & (matched[k] | ~north[y][k]) }
    for k in 0..8 { same[y][k] &= matched[k] | ~midline[k] }
  }

  var agreeing = midline, below = none_set
  for y in reverse 0..west.size {
    for k in 0..8 { possible[k] = same[y][k] & agreeing[k] & midline[k] }
    for k in 0..8 { matched[k] = possible[k] & (matched[k] | ~below[k]) }
    for k in 0..8 { west[y][k] |= matched[k] }
    below = north[y]
    agreeing = level_with_west(below)
  }
}

// Returns the cells of a row whose rectangles share a whole side with one in the row above.
simd fn join_down(same_north: Line, above: Line, below: Line) -> Line {
  var differs = none_set, after = none_set, bad = none_set
  for k in 0..8 { differs[k] = above[k] ^ below[k] }
  for k in 0..8 { after[k] = differs[(k + 1) % 8] }
  for k in 0..8 {
    bad[k] = ~same_north[k] | differs[k] | (differs[k] >> 1) | (after[k] <<% 63)
  }

  loop {
    for k in 0..8 { bad[k] = spread(bad[k], below[k], 64) }

    // A rectangle that's in several words may have to pass it on.
    var before = none_set, passed = none_set, any_passed = u64(0)
    for k in 0..8 { before[k] = bad[(k + 7) % 8] }
    for k in 0..8 { passed[k] = below[k] & 1 & (bad[k] ^ (before[k] >> 63)) }
    for k in 0..8 { any_passed |= passed[k] }
    if any_passed == 0 { break }
    for k in 0..8 { after[k] = passed[(k + 1) % 8] }
    for k in 0..8 { bad[k] |= passed[k] | (after[k] <<% 63) }
  }

  for k in 0..8 { bad[k] = ~bad[k] }
  bad
}

// Returns the cells in a row of blocks that are the top left corners of their rectangles.
pub inline fn Links.corners(self, row: Int) -> [Rows; 8] {
  first = row * blocks.side - @top
  (west, north) = (@west[first..first + blocks.side], @north[first..first + blocks.side])
  var corners = [blocks.empty; 8]
  for y in 0..blocks.side by 8 {
    var lines = [none_set; 8]
    for i in 0..8 {
      for k in 0..8 { lines[i][k] = ~(west[y + i][k] | north[y + i][k]) }
    }

    words = flip(lines)
    for column in 0..8 {
      for i in 0..8 { corners[column][y + i] = words[column][i] }
    }
  }

  corners
}

// Gives each column of a block a word of its links to the north. After this, sizes can be read, but
// corners can't.
pub fn Links.turn_north(edit self) {
  for y in 0..@height by blocks.side { transpose(edit @north[y..y + blocks.side]) }
}

// Swaps the rows and the columns in each of 8 blocks.
simd fn transpose(edit lines: [Line]) {
  require lines.size == 64

  swap_quarters(edit lines, 32, 0x0000_0000_ffff_ffff)
  swap_quarters(edit lines, 16, 0x0000_ffff_0000_ffff)
  swap_quarters(edit lines, 8, 0x00ff_00ff_00ff_00ff)
  swap_quarters(edit lines, 4, 0x0f0f_0f0f_0f0f_0f0f)
  swap_quarters(edit lines, 2, 0x3333_3333_3333_3333)
  swap_quarters(edit lines, 1, 0x5555_5555_5555_5555)
}

// In each square that's twice this wide, the top right quarter and the bottom left change places.
inline fn swap_quarters(edit lines: [Line], width: Int, left_half: u64) {
  for i in 0..32 {
    y = (i & (width - 1)) | ((i & ~(width - 1)) << 1)
    var upper = lines[y], lower = lines[y + width]
    for k in 0..8 {
      moved = ((upper[k] >> width) ^ lower[k]) & left_half
      upper[k] ^= moved <<% width
      lower[k] ^= moved
    }

    lines[y] = upper
    lines[y + width] = lower
  }
}

// Counts the linked cells to the east and to the south of the one at 512 * y + x, up to 64 of each.
pub inline fn Links.links_after(self, cell: u32) -> (Int, Int) {
  line = Int(cell >> level) - @top
  word = Int((cell >> 6) & 7)
  (x, y) = (Int(cell & 63), Int((cell >> level) & 63))
  column = (line & ~63) | x

  // No row's first cell has a link to the west, so its word can also stand for one past the last.
  row = @west[line]
  (
    ones_after(row[word], row[(word + 1) & 7], x),
    ones_after(@north[column][word], @north[column + 64][word], y),
  )
}

// Counts the set bits that follow bit `at` of the first word, up to 64 of them.
inline fn ones_after(first: u64, second: u64, at: Int) -> Int {
  (~((first >> at >> 1) | (second <<% (63 - at)))).trailing_zeros()
}

// Returns the width and height of the rectangle at a corner.
pub fn Links.size(self, x: Int, y: Int) -> (Int, Int) {
  corner = u32(side * y + x)
  (
    length_of(done => @links_after(corner + done).0),
    length_of(done => @links_after(corner + side * done).1),
  )
}

inline fn length_of(links_after: fn(u32) -> Int) -> Int {
  var done = u32(0)
  loop {
    count = links_after(done)
    if count < 64 { return done + count + 1 }
    done += 64
  }
}
