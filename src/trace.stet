// Follows the curve through a mask, to turn its rows of bits into ranges.
//
// Ranges are written here as edges: the cell that each starts at and the one after its last, both
// counted from their tile's first. A mask is traced in bands of rows, which fit in a core's cache,
// and each band in squares of 256 by 256 cells. Most chips are all clear or all cloud. For the
// rest, a table puts their bits in the curve's order, and edges are found by counting zeros.
import arrays
import hint
import masks
import ./curve { Square, Turn }
import ./grid { Rect }
import ./patch
import ./pbm

const square_level = 8
const square_side = 1 << square_level
const square_bytes = square_side / 8

// For each turn, row of a chip and value of that row, a word with a bit for each of its cells.
const reordered: [u64; 8192] = arrays.filled_by(i => reorder(i >> 11, (i >> 8) & 7, i & 255))

fn reorder(turn: Turn, row: Int, bits: Int) -> u64 {
  var word = u64(0)
  for step, cell in curve.visits[turn] {
    if cell.y == row and (bits >> (7 - cell.x)) & 1 == 1 { word |= u64(1) << step }
  }

  word
}

// Puts 8 rows of 8 bits, each with its westmost in the highest bit, in the curve's order.
inline fn along_curve(turn: Turn, row_at: fn(Int) -> u8) -> u64 {
  var word = u64(0)
  for row in 0..8 { word |= reordered[(turn * 8 + row) * 256 + row_at(row)] }
  word
}

// Divides a mask's ground into the bands that it's traced in.
pub fn bands_of(bounds: Rect) -> List<Rect> {
  var bands = List<Rect>()
  for top in bounds.y / square_side * square_side..bounds.bottom() by square_side {
    y = max(top, bounds.y)
    bands.push(Rect { ..bounds, y, height: min(top + square_side, bounds.bottom()) - y })
  }

  bands
}

// A square that has clear cells. Its edges are those from `from` to `to` in its band's.
data Stretch { start: Int, from: Size, to: Size }

pub type Band { stretches: List<Stretch>, edges: List<u32> }

// A square's cells, laid out as in a PBM. The masks have a bit for each chip in a row of them.
type Window {
  bytes: [u8; 8192] = [0; 8192],
  any_clear: [u32; 32] = [0; 32],
  all_clear: [u32; 32] = [0; 32],
}

// Traces one of the bands of a mask, whose rows are laid out as in a PBM.
pub simd fn band(ground: Rect, rows: [u8]) -> Band {
  require rows.size == pbm.row_size(ground) * ground.height

  var window = Window {}, stretches = List<Stretch>(), edges = List<u32>(), count = 0
  for x in ground.x / square_side * square_side..ground.right() by square_side {
    square = curve.square_at(x, ground.y, square_level)
    window.load(ground, rows, square)
    from = count
    count = window.trace(square, edit edges, count)
    if count > from {
      stretches.push(Stretch { start: square.start, from, to: count })
    }
  }

  edges.truncate(count)
  Band { stretches, edges }
}

// Whatever is outside the mask reads as 0, including the bits that pad its rows.
inline fn Window.load(edit self, ground: Rect, rows: [u8], square: Square) {
  column = square.x - ground.x
  var kept = [u8(0); 32]
  for k in 0..square_bytes {
    before = (-column - 8 * k).clamp(0, 8)
    inside = (ground.width - column - 8 * k).clamp(0, 8)
    kept[k] = u8.wrap((0xff >> before) & (0xff00 >> inside))
  }

  stride = pbm.row_size(ground)
  shift = column & 7
  for chip_row in 0..32 {
    var any_set = [u8(0); 32], all_set = [u8(0xff); 32]
    for y in 8 * chip_row..8 * chip_row + 8 {
      at = (square.y + y - ground.y) * stride + (column >> 3)
      var row = [u8(0); 32]
      if ground.y <= square.y + y < ground.bottom() {
        row = if 0 <= at < rows.size - square_bytes {
          shifted(rows[at..at + square_bytes + 1], shift)
        } else {
          shifted(padded(rows, at), shift)
        }
      }

      for k in 0..square_bytes { row[k] &= kept[k] }
      for k in 0..square_bytes { any_set[k] |= row[k] }
      for k in 0..square_bytes { all_set[k] &= row[k] }
      for k in 0..square_bytes { @bytes[y * square_bytes + k] = row[k] }
    }

    @any_clear[chip_row] = masks.bitmask_x32(k => any_set[k] != 0)
    @all_clear[chip_row] = masks.bitmask_x32(k => all_set[k] == 0xff)
  }
}

inline fn shifted(bytes: [u8], shift: Int) -> [u8; 32] {
  require bytes.size == square_bytes + 1, 0 <= shift < 8

  var row = [u8(0); 32]
  for k in 0..square_bytes {
    row[k] = (bytes[k] <<% shift) | (bytes[k + 1] >> 1 >> (7 - shift))
  }

  row
}

// Returns a row's bytes from `at` on, with zeros for those that are outside the band.
fn padded(rows: [u8], at: Int) -> [u8; 33] {
  hint.no_inline()
  var bytes = [u8(0); 33]
  for i in max(at, 0)..min(at + 33, rows.size) { bytes[i - at] = rows[i] }
  bytes
}

// A block of 64 by 64 cells can have this many edges, and a few more are written and not kept.
const block_room = 4096 + 8

// Adds the square's edges after the first `count`, and returns the new count. The list is kept
// longer than that, so that edges can be written without first asking how many there are.
inline fn Window.trace(self, square: Square, edit edges: List<u32>, count: Size) -> Size {
  var end: Size = count, inside = u64(0)
  for step in 0..16 {
    block = square.quarter(step >> 2).quarter(step & 3)
    (left, top) = ((block.x >> 3) & 24, (block.y >> 3) & 24)
    var any_clear = u64(0), all_clear = u64(0)
    for row in 0..8 {
      any_clear |= u64(u8.wrap(@any_clear[top + row] >> left)) << (8 * row)
      all_clear |= u64(u8.wrap(@all_clear[top + row] >> left)) << (8 * row)
    }

    if (any_clear | inside) == 0 or (all_clear & (0 -% inside)) == u64.max_value() { continue }

    // Chips are placed in a block as cells are in a chip. Reversing a mask's bits puts its
    // westmost highest, and turns it upside down.
    (any_rows, all_rows) = (any_clear.reverse_bits(), all_clear.reverse_bits())
    clear = along_curve(block.turn, row => u8.wrap(all_rows >> (56 - 8 * row)))
    var mixed = along_curve(block.turn, row => u8.wrap(any_rows >> (56 - 8 * row))) & ~clear

    // Each chip's cells, after a word whose highest bit is the cell before the block.
    var words = [u64(0); 65]
    words[0] = inside << 63
    for k in 0..64 { words[k + 1] = 0 -% ((clear >> k) & 1) }
    while mixed != 0 {
      k = mixed.trailing_zeros()
      chip = curve.chips[64 * block.turn + k]
      at = 8 * square_bytes * (top + chip.y) + left + chip.x
      words[k + 1] = along_curve(chip.turn, row => @bytes[at + row * square_bytes])
      mixed &= mixed - 1
    }

    var changes = [u64(0); 64]
    for k in 0..64 {
      changes[k] = words[k + 1] ^ ((words[k + 1] <<% 1) | (words[k] >> 63))
    }

    inside = words[64] >> 63

    if edges.size < end + block_room { edges.grow_to(end + 2 * block_room, 0) }
    end += put_bits(changes, patch.offset_in_tile(block.start), edit edges[end..end + block_room])
  }

  if inside == 1 {
    edges[end] = patch.offset_in_tile(square.start) + square_side * square_side
    end += 1
  }

  end
}

// Writes the position of each set bit, counting from `first`, and returns how many there are.
inline fn put_bits(words: [u64; 64], first: u32, edit out: [u32]) -> Size {
  require out.size == block_room, first < 1 << 24

  var count = 0, left = masks.bitmask_x64(k => words[k] != 0)
  while left != 0 {
    k = left.trailing_zeros()
    left &= left - 1
    var word = words[k], at = count
    count += word.count_ones()

    // Writing several at a time makes this loop's end easier to predict.
    loop {
      edit group = out[at..at + 8]
      for i in 0..8 {
        group[i] = first + u32(64 * k + word.trailing_zeros())
        word &= word -% 1
      }

      if word == 0 { break }
      at += 8
    }
  }

  count
}

// A square's edges.
data Share { start: Int, edges: [u32] }

// One tile of a mask, as the squares in it that have clear cells.
pub type Traced { pub readonly tile: patch.Tile, shares: List<Share> }

// Sorts the squares of a mask's bands into tiles, in the curve's order.
pub fn tiles_of(bands: [Band]) -> List<Traced> {
  var shares = List<Share>(), tiles = List<Traced>()
  for each in bands {
    for stretch in each.stretches {
      shares.push(Share { start: stretch.start, edges: each.edges[stretch.from..stretch.to] })
    }
  }

  shares.sort_by_int(share => share.start)
  for share in shares {
    tile = patch.tile_at(share.start)
    if tiles.last()?.tile != tile { tiles.push(Traced { tile, shares: [] }) }
    tiles[tiles.size - 1].shares.push(share)
  }

  tiles
}

pub fn Traced.edges(self) -> List<u32> {
  var edges = List<u32>()
  edges.reserve_exact(@shares.sum(share => share.edges.size))
  for share in @shares {
    // A range that ends with one square may go on in the next.
    goes_on = edges.last() == share.edges[0]
    if goes_on { edges.pop() }
    edges.extend(share.edges[Int(goes_on)..])
  }

  edges
}

pub fn bands_in(bounds: Rect, rows: [u8]) -> List<Band> {
  stride = pbm.row_size(bounds)
  bands_of(bounds).map(ground => {
    at = (ground.y - bounds.y) * stride
    band(ground, rows[at..at + ground.height * stride])
  })
}
