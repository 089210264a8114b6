// Holds blocks of 64 by 64 cells as bits, which is how a request works on them.
part proofs/blocks

import ./curve { Square }
import ./grid { Cell, Coordinate, Rect }
import ./patch
import ./pbm { Mask }

pub const level = 6
pub const side = 1 << level
pub const cell_count = side * side

// A word for each row. The cell at x,y is bit x of word y.
pub type Rows = [u64; 64]

// A word for each chip, so that the curve stays in one for 64 cells. Chips go along each row of the
// block in turn, and so do the cells in a chip.
pub type Chips = [u64; 64]

pub const empty = [u64(0); 64]
pub const full = [u64.max_value(); 64]

// Whether a cell is in the block whose top left cell is x,y.
pub spec fn is_in(x: Int, y: Int, cell: Cell) -> Bool {
  opaque

  cell.x / side * side == x and cell.y / side * side == y
}

// Where a cell's bit is in its block's Chips.
pub spec fn chip_of(cell: Cell) -> Int {
  opaque

  claim 0 <= result < 64

  8 * (cell.y / 8 % 8) + cell.x / 8 % 8
}

pub spec fn bit_of(cell: Cell) -> Int {
  opaque

  claim 0 <= result < 64

  8 * (cell.y % 8) + cell.x % 8
}

// Whether a cell is set, in the Chips or the Rows of the block that it's in.
pub spec fn in_chips(chips: Chips, cell: Cell) -> Bool {
  has_bit(chips[chip_of(cell)], bit_of(cell))
}

pub spec fn in_rows(rows: Rows, cell: Cell) -> Bool { has_bit(rows[cell.y % 64], cell.x % 64) }

// Turns Rows into Chips, or Chips into Rows. In each 8 words, byte i of word j and byte j of word i
// change places.
pub inline fn regroup(words: [u64; 64]) -> [u64; 64] {
  claim every cell: Cell { in_chips(result, cell) == in_rows(words, cell) } by {
    regroups(words, result, cell)
  }

  var regrouped = empty
  for first in 0..64 by 8 {
    invariant every k in 0..first { is_regrouped(words, regrouped[k], k) }

    var group = [u64(0); 8]
    for k in 0..8 { group[k] = words[first + k] }
    group = exchange_bytes(group)
    for k in 0..8 { regrouped[first + k] = group[k] }
  }

  regrouped
}

inline fn exchange_bytes(words: [u64; 8]) -> [u64; 8] {
  claim every i in 0..8 {
    every j in 0..8 { byte_of(result[i], j) == byte_of(words[j], i) }
  } by bits

  halves = exchange(words, 4, 0x0000_0000_ffff_ffff)
  quarters = exchange(halves, 2, 0x0000_ffff_0000_ffff)
  exchange(quarters, 1, 0x00ff_00ff_00ff_00ff)
}

// Words that are `gap` apart trade the first one's high bytes for the second one's `low` bytes.
inline fn exchange(words: [u64; 8], gap: Int, low: u64) -> [u64; 8] {
  var others = [u64(0); 8], traded = [u64(0); 8]
  for k in 0..8 { others[k] = words[k ^ gap] }
  for k in 0..8 {
    traded[k] = if k & gap == 0 {
      (words[k] & low) | ((others[k] & low) <<% (8 * gap))
    } else {
      (words[k] & ~low) | ((others[k] & ~low) >> (8 * gap))
    }
  }

  traded
}

pub inline fn has_any(words: [u64; 64]) -> Bool {
  claim result == any k in 0..64 { words[k] != 0 }

  var any_set = u64(0)
  for word in words { any_set |= word }

  any_set != 0
}

pub simd fn count(words: [u64; 64]) -> Int {
  claim result == words.sum(word => word.count_ones())

  var total = 0
  for word in words { total += word.count_ones() }
  total
}

// Returns the chip that the grid's cell x,y is in, given its block's. The lowest three bits of x or
// y say where a cell is in its chip, and the next three where that chip is in its block.
pub inline fn chip_at(chips: Chips, x: Int, y: Int) -> u64 {
  chips[8 * ((y >> 3) & 7) + ((x >> 3) & 7)]
}

pub fn has(chips: Chips, x: Int, y: Int) -> Bool {
  require 0 <= x < side, 0 <= y < side

  (chip_at(chips, x, y) >> (8 * (y % 8) + x % 8)) & 1 == 1
}

// At 64 * turn + n, the first n cells of a chip along the curve, or the first n chips of a block.
const firsts: List<u64> = List.filled_by(256, i => {
  curve.visits[i / 64][..i % 64].sum(cell => u64(1) << (8 * cell.y + cell.x))
})

// Returns the cells that some ranges hold in the block that's at `start` in their tile. `next` is
// the position of the first edge that's after the block's first cell, and moves past those in the
// block.
pub inline fn of_edges(turn: curve.Four, start: u32, edges: [u32], edit next: Size) -> Chips {
  claim if patch.are_in_order(edges)
      and start % u32(cell_count) == 0
      and old next == patch.passed(edges, start) {
    next == patch.passed(edges, start + cell_count - 1) and every cell: Cell {
      in_chips(result, cell) == patch.in_ranges(edges, start + curve.place_in(turn, level, cell))
    }
  }

  // Each edge flips all that comes before it: the earlier chips whole, and the start of its own.
  var chips = empty, flipped = u64(0)
  while next < edges.size and edges[next] < Int(start) + cell_count {
    invariant if patch.are_in_order(edges)
        and start % u32(cell_count) == 0
        and old next == patch.passed(edges, start) {
      old next <= next <= patch.passed(edges, start + cell_count - 1) and every cell: Cell {
        is_flipped(chips, flipped, cell)
          == (max(next - patch.passed(edges, start + curve.place_in(turn, level, cell)), 0) % 2
            == 1)
      }
    }

    spec (chips_before, flipped_before) = (chips, flipped)
    edge = edges[next]
    step = 64 * Int(turn) + Int((edge >> 6) & 63)
    chip = curve.chips[step]
    flipped ^= firsts[step]
    chips[chip.place] ^= firsts[64 * Int(chip.turn) + Int(edge & 63)]
    proof edge_flips(turn, edge, chips_before, flipped_before, chips, flipped)
    next += 1
  }

  spec (last_chips, last_flipped) = (chips, flipped)

  // After an odd number of edges, the block's last cell is in a range.
  flipped ^= 0 -% u64(next & 1)
  for k in 0..64 {
    invariant every i in 0..64 {
      chips[i] == if i < k and has_bit(flipped, i) { ~last_chips[i] } else { last_chips[i] }
    }

    chips[k] ^= 0 -% ((flipped >> k) & 1)
    prove chips[k] == if has_bit(flipped, k) { ~last_chips[k] } else { last_chips[k] } by {
      flips_whole(last_chips[k], flipped, k)
    }
  }

  prove every cell: Cell {
    in_chips(chips, cell) == (is_flipped(last_chips, last_flipped, cell) != (next % 2 == 1))
  }

  chips
}

// The bits of a block's row that are in a rectangle's columns, which have to overlap the block's.
fn columns_of(rect: Rect, block: Square) -> u64 {
  claim every k in 0..64 {
    has_bit(result, k) == (rect.x <= block.x + k < rect.x + rect.width)
  }

  left = max(rect.x - block.x, 0)
  width = min(rect.right() - block.x, side) - left
  u64.max_value() >> (64 - width) << left
}

// Adds the cells of a rectangle that overlaps the block.
pub fn add_rect(edit rows: Rows, block: Square, rect: Rect) {
  claim every cell: Cell {
    if is_in(block.x, block.y, cell) {
      in_rows(rows, cell) == (in_rows(old rows, cell) or rect.has(cell))
    }
  }

  columns = columns_of(rect, block)
  for y in max(rect.y - block.y, 0)..min(rect.bottom() - block.y, side) { rows[y] |= columns }
}

// Adds the cells of a mask that overlaps the block. The bits that pad its rows are left out.
pub fn add_mask(edit rows: Rows, block: Square, mask: Mask) {
  claim every cell: Cell {
    if is_in(block.x, block.y, cell) {
      in_rows(rows, cell) == (in_rows(old rows, cell) or mask.has(cell))
    }
  }

  columns = columns_of(mask.bounds, block)
  for y in max(block.y, mask.bounds.y)..min(block.y + side, mask.bounds.bottom()) {
    invariant every cell: Cell {
      if is_in(block.x, block.y, cell) {
        in_rows(rows, cell) == (in_rows(old rows, cell) or (cell.y < y and mask.has(cell)))
      }
    }

    rows[y - block.y] |= row_of(mask, block.x, y) & columns
  }
}

// Returns 64 cells of a mask's row, from x on. Those that are past its east side could be anything.
inline fn row_of(mask: Mask, x: Coordinate, y: Int) -> u64 {
  claim every cell: Cell {
    if cell.y == y and x <= cell.x < x + side and mask.bounds.has(cell) {
      has_bit(result, cell.x - x) == mask.has(cell)
    }
  }

  bounds = mask.bounds
  left = max(x, bounds.x)
  column = left - bounds.x
  first = (y - bounds.y) * pbm.row_size(bounds)
  bits = load_bits(mask.rows[first + column / 8..], column % 8)

  proof reverses(bits, left - x)
  bits.reverse_bits() <<% (left - x)
}

// Returns the 64 bits that follow the first few, with zeros for any that are past the end.
inline fn load_bits(bytes: [u8], skipped: Int) -> u64 {
  require 0 <= skipped < 8
  claim every k in 0..64 { has_bit(result, 63 - k) == pbm.is_set(bytes, 0, skipped + k) }

  if bytes.size <= 8 {
    word = bytes.load_le64_padded().swap_bytes()

    proof loads_bits(bytes, word, 0, skipped)
    return word <<% skipped
  }

  proof loads_bits(bytes, bytes.load_be64(0), bytes[8], skipped)
  (bytes.load_be64(0) <<% skipped) | (u64(bytes[8]) >> (8 - skipped))
}
