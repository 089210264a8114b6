// Follows the curve through a mask, to turn its rows of bits into ranges.
//
// A mask is traced in bands of rows, which fit in a core's cache, and each band in squares of 256
// by 256 cells. Most chips are all clear or all cloud, like the one before. For the rest, a table
// puts their bits in the curve's order, which shows where ranges start and end.
import masks
import ./curve { Eighth, Square, Turn }
import ./grid { Rect }
import ./patch
import ./pbm

const square_level = 8
const square_side = 1 << square_level
const square_bytes = square_side / 8

// For each turn, row of a chip and value of that row, a word with a bit for each of its cells.
const reordered: List<u64> = List.filled_by(8192, i => reorder(i >> 11, (i >> 8) & 7, i & 255))

fn reorder(turn: Turn, row: Int, bits: Int) -> u64 {
  var word = u64(0)
  for step, cell in curve.visits[turn] {
    if cell.y == row and (bits >> (7 - cell.x)) & 1 == 1 { word |= u64(1) << step }
  }

  word
}

// Puts 8 rows of 8 bits, each with its westmost in the highest bit, in the curve's order.
inline fn along_curve(turn: Turn, row_at: fn(Int) -> u8) -> u64 {
  var word = u64(0)
  for row in 0..8 { word |= reordered[(turn * 8 + row) * 256 + row_at(row)] }
  word
}

// Divides a mask's ground into the bands that it's traced in.
pub fn bands_of(bounds: Rect) -> List<Rect> {
  var bands = List<Rect>()
  for top in bounds.y / square_side * square_side..bounds.bottom() by square_side {
    y = max(top, bounds.y)
    bands.push(Rect { ..bounds, y, height: min(top + square_side, bounds.bottom()) - y })
  }

  bands
}

// A chip in which ranges start or end. It has a bit for each cell that isn't like the one before
// it, and `first` is its offset in its tile.
data Changes { cells: u64, first: u32 }

// A square that has clear cells. Its changes are those from `from` to `to` in its band's. They
// begin as if the cell before the square were cloud.
data Stretch { start: Int, from: Size, to: Size }

pub type Band { stretches: List<Stretch> = [], changes: List<Changes> = [] }

// A square's cells, laid out as in a PBM. The other two have a bit for each chip, and a byte for
// each row of them in a block. Those go down each column of blocks in turn.
type Window {
  bytes: [u8; 8192] = [0; 8192],
  any_clear: [u8; 128] = [0; 128],
  all_clear: [u8; 128] = [0; 128],
}

// Traces one of the bands of a mask, whose rows are laid out as in a PBM.
pub fn band(ground: Rect, rows: [u8]) -> Band {
  require rows.size == pbm.row_size(ground) * ground.height

  var window = Window {}, traced = Band {}, count: Size = 0
  var tile = curve.square_at(ground.x, ground.y, patch.tile_level)
  for x in ground.x / square_side * square_side..ground.right() by square_side {
    if x >= tile.rect().right() { tile = curve.square_at(x, ground.y, patch.tile_level) }
    square = tile.part_at(x, ground.y, square_level)
    window.load(ground, rows, square)
    from = count
    count = window.trace(square, edit traced.changes, count)
    if count > from {
      traced.stretches.push(Stretch { start: square.start, from, to: count })
    }
  }

  traced.changes.truncate(count)
  traced.changes.shrink_to_fit()
  traced
}

// How to line a row's bytes up with a square's. Each takes the `high` bits from one byte of the
// row, and the `low` bits from the next. Neither has bits outside the mask, such as those that pad
// rows.
data Alignment { shift: Shift, high: [u64; 4], low: [u64; 4] }
type Shift = Int where 0 <= it < 8

// `column` is where the square starts in the mask's rows.
inline fn Alignment.of(column: Int, width: Int) -> Alignment {
  shift = column & 7
  high_bits = 0x0101_0101_0101_0101 * u64((0xff << shift) & 0xff)
  var alignment = Alignment { shift, high: [0; 4], low: [0; 4] }
  for k in 0..4 {
    (from, to) = (max(-column - 64 * k, 0), min(width - column - 64 * k, 64))
    kept = if from < to { (u64.max_value() <<% (64 - to + from) >> from).swap_bytes() } else { 0 }
    (alignment.high[k], alignment.low[k]) = (kept & high_bits, kept & ~high_bits)
  }

  alignment
}

// `nexts` is the same row from one byte further on.
inline fn Alignment.apply(self, bytes: [u8], nexts: [u8]) -> [u64; 4] {
  require bytes.size == square_bytes, nexts.size == square_bytes

  var row = [u64(0); 4]
  for k in 0..4 {
    (first, second) = (bytes.load_le64(8 * k), nexts.load_le64(8 * k))
    row[k] = ((first <<% @shift) & @high[k]) | ((second >> (8 - @shift)) & @low[k])
  }

  row
}

// Rows of chips that are outside the band are never written, and so stay as cloud.
simd fn Window.load(edit self, ground: Rect, rows: [u8], square: Square) {
  column = square.x - ground.x
  alignment = Alignment.of(column, ground.width)
  stride = pbm.row_size(ground)
  (top, bottom) = (ground.y - square.y, ground.bottom() - square.y)
  for chip_row in top / 8..bottom.ceil_div(8) {
    at = (8 * chip_row - top) * stride + (column >> 3)
    if top <= 8 * chip_row <= bottom - 8 and 0 <= at < rows.size - 7 * stride - square_bytes {
      @load_chips(chip_row, i => {
        from = at + i * stride
        alignment.apply(rows[from..from + square_bytes], rows[from + 1..from + 1 + square_bytes])
      })
    } else {
      @load_chips(chip_row, i => {
        bytes = if top <= 8 * chip_row + i < bottom {
          padded(rows, at + i * stride)
        } else {
          [0; 33]
        }

        alignment.apply(bytes[..square_bytes], bytes[1..])
      })
    }
  }
}

inline fn Window.load_chips(edit self, chip_row: Int, row_at: fn(Int) -> [u64; 4]) {
  require 0 <= chip_row < 32

  var any_set = [u64(0); 4], all_set = [u64.max_value(); 4]
  for i in 0..8 {
    row = row_at(i)
    for k in 0..4 { any_set[k] |= row[k] }
    for k in 0..4 { all_set[k] &= row[k] }
    for k in 0..4 {
      @bytes.store_le64((8 * chip_row + i) * square_bytes + 8 * k, row[k])
    }
  }

  // As in a PBM, the westmost chip has the highest bit of its byte.
  any_clear = masks.bitmask_x32(k => u8.wrap(any_set[k / 8] >> (56 - 8 * (k % 8))) != 0)
  all_clear = masks.bitmask_x32(k => u8.wrap(all_set[k / 8] >> (56 - 8 * (k % 8))) == 0xff)
  for k in 0..4 {
    @any_clear[32 * k + chip_row] = u8.wrap(any_clear >> (8 * k))
    @all_clear[32 * k + chip_row] = u8.wrap(all_clear >> (8 * k))
  }
}

// Returns a row's bytes from `at` on, with zeros for those that are outside the band.
fn padded(rows: [u8], at: Int) -> [u8; 33] {
  var bytes = [u8(0); 33]
  (from, to) = (max(at, 0), min(at + 33, rows.size))
  if from < to { bytes[from - at..to - at].copy_from(rows[from..to]) }
  bytes
}

// For each turn, a square's 16 blocks in the curve's order.
const blocks_in_order: List<List<Eighth>> = List.filled_by(4, turn => {
  square = Square { x: 0, y: 0, level: 2, turn, start: 0 }
  List.filled_by(16, i => Eighth.of(square.quarter(i / 4).quarter(i % 4)))
})

// Adds the square's changes after the first `count`, and returns the new count. The list is kept
// longer than that, so that a chip can be written without first asking whether it has any.
simd fn Window.trace(self, square: Square, edit changes: List<Changes>, count: Size) -> Size {
  var end: Size = count, inside = u64(0)
  for step, block in blocks_in_order[square.turn] {
    (left, top) = (8 * Int(block.x & 3), 8 * Int(block.y & 3))
    flags = 4 * left + top
    if (@any_clear.load_le64(flags) | inside) == 0
        or (@all_clear.load_le64(flags) & (0 -% inside)) == u64.max_value() {
      continue
    }

    // Chips are placed in a block as cells are in a chip.
    clear = along_curve(block.turn, row => @all_clear[flags + row])
    mixed = along_curve(block.turn, row => @any_clear[flags + row]) & ~clear
    var may_change = mixed | (mixed <<% 1) | (clear ^ ((clear <<% 1) | inside))

    if changes.size < end + 64 { changes.grow_to(end + 256, Changes { cells: 0, first: 0 }) }
    first = patch.offset_in_tile(square.start) + u32(4096 * step)
    while may_change != 0 {
      k = may_change.trailing_zeros()
      may_change &= may_change - 1
      chip = curve.chips[64 * Int(block.turn) + k]
      at = 8 * square_bytes * (top + chip.y) + left + chip.x
      cells = along_curve(chip.turn, row => @bytes[at + row * square_bytes])
      changed = cells ^ ((cells <<% 1) | inside)
      changes[end] = Changes { cells: changed, first: first | u32(64 * k) }
      end += Int(changed != 0)
      inside = cells >> 63
    }
  }

  end
}

// A square's changes.
data Share { start: Int, changes: [Changes] }

// One tile of a mask, as the squares in it that have clear cells.
pub type Traced { pub readonly tile: patch.Tile, shares: List<Share> }

// Sorts the squares of a mask's bands into tiles, in the curve's order.
pub fn tiles_of(bands: [Band]) -> List<Traced> {
  var shares = List<Share>(), tiles = List<Traced>()
  for each in bands {
    for stretch in each.stretches {
      shares.push(Share { start: stretch.start, changes: each.changes[stretch.from..stretch.to] })
    }
  }

  shares.sort_by_int(share => share.start)
  for share in shares {
    tile = patch.tile_at(share.start)
    if tiles.last()?.tile != tile { tiles.push(Traced { tile, shares: [] }) }
    tiles[tiles.size - 1].shares.push(share)
  }

  tiles
}

// Edges are written this many at a time, which makes the end of a chip's easier to predict.
const group_size = 8

// Returns the offset in the tile of each range's start and then its end.
pub simd fn Traced.edges(self) -> List<u32> {
  room = @shares.sum(share => 1 + share.changes.sum(chip => chip.cells.count_ones()))
  var edges = List.filled(room + group_size, u32(0)), count = 0
  for share in @shares {
    // A range that ended with the last square may go on in this one.
    first = patch.offset_in_tile(share.start)
    opening = share.changes[0]
    var undone =
      u64(count > 0 and edges[count - 1] == first and opening.first == first) & opening.cells
    count -= Int(undone)

    for chip in share.changes {
      var cells = chip.cells ^ replace(edit undone, 0), at = count
      count += cells.count_ones()
      loop {
        edit group = edges[at..at + group_size]
        for i in 0..group_size {
          group[i] = chip.first | u32(cells.trailing_zeros())
          cells &= cells -% 1
        }

        if cells == 0 { break }
        at += group_size
      }
    }

    edges[count] = first + square_side * square_side
    count += count & 1
  }

  edges.truncate(count)
  edges
}

pub fn bands_in(bounds: Rect, rows: [u8]) -> List<Band> {
  stride = pbm.row_size(bounds)
  bands_of(bounds).map(ground => {
    at = (ground.y - bounds.y) * stride
    band(ground, rows[at..at + ground.height * stride])
  })
}
