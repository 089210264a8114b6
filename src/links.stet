// Cuts a sheet of 512 by 512 cells into rectangles, for all of its scenes at once.
//
// The cut is defined a scene at a time. In each chip, take the first run of cells that's left,
// along with as many rows below as have all of it. Then in ever larger squares, join the rectangles
// that share a whole side, first across the square's upright midline and then down over its level
// one.
//
// Here that's done on whole rows of bits, which say whether each cell is linked to its west and its
// north neighbor. Linked cells are in one rectangle, so to join two is to link their shared side.
import ./blocks { Rows }

pub const level = 9
pub const side = 1 << level

// A bit for each cell in a row of the sheet. The cell at x is bit x % 64 of word x / 64.
pub type Line = [u64; 8]

const none_set = [u64(0); 8]

// The first cell of each chip, in a word.
const chip_starts: u64 = 0x0101_0101_0101_0101

// The lists have a line for each row that's in use, which may be a band of the sheet from row
// `top`. They go on for a block's height after that, with no links.
pub type Links {
  top: Size = 0,
  height: Size = 0,
  // These are set first, for a cell that's from the same scene as its neighbor.
  same_west: List<Line> = [],
  same_north: List<Line> = [],
  west: List<Line> = [],
  north: List<Line> = [],
}

pub fn Links.new() -> Links { Links {} }

// Starts on another sheet, of which only these rows of blocks are used.
pub fn Links.reset(edit self, first_block_row: Size, block_row_count: Size) {
  @top = first_block_row * blocks.side
  @height = block_row_count * blocks.side
  @same_west.clear()
  @same_west.grow_to(@height, none_set)
  @same_north.clear()
  @same_north.grow_to(@height, none_set)
  @west.grow_to(@height + 1, none_set)
  @north.grow_to(@height + blocks.side, none_set)
  @north[@height..@height + blocks.side].fill(none_set)
}

// Says which cells of a block are from the same scene as their west and their north neighbors.
pub inline fn Links.set_block(edit self, column: Int, row: Int, same_west: Rows, same_north: Rows) {
  require 0 <= column < 8

  first = row * blocks.side - @top
  edit wests = @same_west[first..first + blocks.side]
  edit norths = @same_north[first..first + blocks.side]
  for y in 0..blocks.side {
    wests[y][column] = same_west[y]
    norths[y][column] = same_north[y]
  }
}

// Makes the cut. After this, the corners and sizes can be read.
pub fn Links.cut(edit self) {
  height = @height
  cut_chips(@same_west, @same_north, edit @west[..height], edit @north[..height])
  for square_level in 4..=level {
    join_across(midlines[square_level], edit @same_west, edit @west[..height], @north[..height + 1])
    step = 1 << square_level
    for y in (step / 2 - @top).floor_mod(step)..height by step {
      if y > 0 {
        @north[y] = join_down(@same_north[y], @west[y - 1], @west[y])
      }
    }
  }

  // The first list has done its work, so it takes the corners.
  find_corners(@west[..height], @north[..height], edit @same_west)
  for y in 0..height by blocks.side { transpose(edit @north[y..y + blocks.side]) }
}

// Spreads each bad bit along the links that are in its word, up to `reach` cells each way.
inline fn spread(bad: u64, links: u64, reach: Int) -> u64 {
  var all = bad, linked = links
  for step in 0..6 {
    distance = 1 << step
    if distance < reach {
      all |= ((all <<% distance) & linked) | ((all & linked) >> distance)
      linked &= linked <<% distance
    }
  }

  all
}

simd fn cut_chips(same_west: [Line], same_north: [Line], edit west: [Line], edit north: [Line]) {
  require same_west.size == west.size, same_north.size == west.size, north.size == west.size

  var above = none_set
  for y in 0..west.size {
    may_go_on = if y % 8 == 0 { 0 } else { u64.max_value() }
    var down = none_set
    for k in 0..8 {
      // A rectangle ends unless its scene has all of the next row. The cells below those that end
      // start new ones, which are as wide as they can be.
      fresh = spread(~(same_north[y][k] & may_go_on), above[k], 8)
      down[k] = ~fresh
      above[k] = (above[k] & ~fresh) | (same_west[y][k] & fresh & (fresh <<% 1) & ~chip_starts)
    }

    west[y] = above
    north[y] = down
  }
}

// For each level, the cells that are just east of the upright midlines of its squares.
const midlines: List<Line> = List.filled_by(level + 1, square_level => {
  var line = none_set
  for x in (1 << square_level) / 2..side by 1 << square_level { line[x / 64] |= u64(1) << (x % 64) }
  line
})

// The cells that have a link to the north if their west neighbors have, and not otherwise.
inline fn level_with_west(north: Line) -> Line {
  var before = none_set, agreeing = none_set
  for k in 0..8 { before[k] = north[(k + 7) % 8] }
  for k in 0..8 {
    agreeing[k] = ~(north[k] ^ ((north[k] <<% 1) | (before[k] >> 63)))
  }

  agreeing
}

// Two rectangles share a whole upright side if they start on one row and end on one row. A pass
// from the top checks the first of those, and keeps what it finds in `same`. One from the bottom
// checks the second.
simd fn join_across(midline: Line, edit same: [Line], edit west: [Line], north: [Line]) {
  require same.size == west.size, north.size == west.size + 1

  var matched = none_set
  for y in 0..west.size {
    agreeing = level_with_west(north[y])
    for k in 0..8 {
      matched[k] = same[y][k] & agreeing[k] & (matched[k] | ~north[y][k])
    }

    for k in 0..8 { same[y][k] &= matched[k] | ~midline[k] }
  }

  var may_join = midline
  for y in reverse 0..west.size {
    agreeing = level_with_west(north[y])
    for k in 0..8 { matched[k] = same[y][k] & may_join[k] }
    for k in 0..8 { west[y][k] |= matched[k] }
    for k in 0..8 {
      may_join[k] = agreeing[k] & (matched[k] | ~north[y][k]) & midline[k]
    }
  }
}

// Returns the cells of a row whose rectangles share a whole side with one in the row above.
simd fn join_down(same_north: Line, above: Line, below: Line) -> Line {
  var differs = none_set, after = none_set, bad = none_set
  for k in 0..8 { differs[k] = above[k] ^ below[k] }
  for k in 0..8 { after[k] = differs[(k + 1) % 8] }
  for k in 0..8 {
    bad[k] = ~same_north[k] | differs[k] | (differs[k] >> 1) | (after[k] <<% 63)
  }

  loop {
    for k in 0..8 { bad[k] = spread(bad[k], below[k], 64) }

    // A rectangle that's in several words may have to pass it on.
    var before = none_set, passed = none_set, any_passed = u64(0)
    for k in 0..8 { before[k] = bad[(k + 7) % 8] }
    for k in 0..8 { passed[k] = below[k] & 1 & (bad[k] ^ (before[k] >> 63)) }
    for k in 0..8 { any_passed |= passed[k] }
    if any_passed == 0 { break }
    for k in 0..8 { after[k] = passed[(k + 1) % 8] }
    for k in 0..8 { bad[k] |= passed[k] | (after[k] <<% 63) }
  }

  for k in 0..8 { bad[k] = ~bad[k] }
  bad
}

simd fn find_corners(west: [Line], north: [Line], edit corners: [Line]) {
  require west.size == corners.size, north.size == corners.size

  for y in 0..corners.size {
    for k in 0..8 { corners[y][k] = ~(west[y][k] | north[y][k]) }
  }
}

// Swaps the rows and the columns in each of 8 blocks.
simd fn transpose(edit lines: [Line]) {
  require lines.size == 64

  swap_quarters(edit lines, 32, 0x0000_0000_ffff_ffff)
  swap_quarters(edit lines, 16, 0x0000_ffff_0000_ffff)
  swap_quarters(edit lines, 8, 0x00ff_00ff_00ff_00ff)
  swap_quarters(edit lines, 4, 0x0f0f_0f0f_0f0f_0f0f)
  swap_quarters(edit lines, 2, 0x3333_3333_3333_3333)
  swap_quarters(edit lines, 1, 0x5555_5555_5555_5555)
}

// In each square that's twice this wide, the top right quarter and the bottom left change places.
inline fn swap_quarters(edit lines: [Line], width: Int, left_half: u64) {
  for i in 0..32 {
    y = (i & (width - 1)) | ((i & ~(width - 1)) << 1)
    var upper = lines[y], lower = lines[y + width]
    for k in 0..8 {
      moved = ((upper[k] >> width) ^ lower[k]) & left_half
      upper[k] ^= moved <<% width
      lower[k] ^= moved
    }

    lines[y] = upper
    lines[y + width] = lower
  }
}

// Returns the cells of a block that are the top left corners of their rectangles.
pub inline fn Links.corners(self, column: Int, row: Int) -> Rows {
  require 0 <= column < 8

  first = row * blocks.side - @top
  lines = @same_west[first..first + blocks.side]
  var rows = blocks.empty
  for y in 0..blocks.side { rows[y] = lines[y][column] }
  rows
}

// Returns the width and height of the rectangle at a corner, but 65 for either if it's over 64.
pub inline fn Links.short_size(self, x: Int, y: Int) -> (Int, Int) {
  require 0 <= x < side, 0 <= y < side

  // No row's first cell has a link to the west, so that word can also stand for the one past its
  // end.
  line = y - @top
  (word, column_line) = (x >> 6, (line & ~63) | (x & 63))
  across = ones_after(@west[line][word], @west[line][(word + 1) & 7], x & 63)
  down = ones_after(@north[column_line][word], @north[column_line + 64][word], y & 63)
  (1 + across, 1 + down)
}

// Counts the set bits that follow bit `at` of the first word, up to 64 of them.
inline fn ones_after(first: u64, second: u64, at: Int) -> Int {
  (~((first >> at >> 1) | (second <<% (63 - at)))).trailing_zeros()
}

// Returns the width and height of the rectangle at a corner.
pub fn Links.size(self, x: Int, y: Int) -> (Int, Int) {
  (length_of(done => @short_size(x + done, y).0), length_of(done => @short_size(x, y + done).1))
}

inline fn length_of(short_length_after: fn(Int) -> Int) -> Int {
  var done = 0
  loop {
    length = short_length_after(done)
    if length <= 64 { return done + length }
    done += 64
  }
}
