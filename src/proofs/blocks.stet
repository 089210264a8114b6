// Lemmas about blocks.
part of blocks

proof fn tables_are_right(turn: curve.Turn, step: Int, place: Int) {
  require 0 <= step < 64, 0 <= place < 64
  claim has_bit(firsts[64 * turn + step], place) == (curve.step_at(turn, place) < step)
  claim (curve.chips[64 * turn + step].place == place) == (curve.step_at(turn, place) == step)
}

// The curve goes through a block a chip at a time.
proof fn place_by_chips(turn: curve.Turn, cell: Cell) {
  spec step = curve.step_at(turn, chip_of(cell))
  claim curve.place_in(turn, level, cell)
    == 64 * step + curve.step_at(curve.chips[64 * turn + step].turn, bit_of(cell))

  (chip, bit) = (chip_of(cell), bit_of(cell))
  curve.three_levels(turn, 6, cell, chip)
  curve.three_levels(curve.chips[64 * turn + step].turn, 3, cell, bit)
}

// What `of_edges` has for a cell so far. `flipped` has a bit for each chip that it's yet to flip.
spec fn is_flipped(chips: Chips, flipped: u64, cell: Cell) -> Bool {
  opaque

  in_chips(chips, cell) != has_bit(flipped, chip_of(cell))
}

// An edge flips just the cells that come before it.
proof fn edge_flips(
  turn: curve.Turn,
  edge: u32,
  chips: Chips,
  flipped: u64,
  new_chips: Chips,
  new_flipped: u64,
) {
  spec step = 64 * turn + Int((edge >> 6) & 63)
  spec chip = curve.chips[step]

  require new_flipped == flipped ^ firsts[step]
  require every k in 0..64 {
    new_chips[k]
      == if k == chip.place {
        chips[k] ^ firsts[64 * Int(chip.turn) + Int(edge & 63)]
      } else {
        chips[k]
      }
  }

  claim every cell: Cell {
    is_flipped(new_chips, new_flipped, cell)
      == (is_flipped(chips, flipped, cell)
        != (curve.place_in(turn, level, cell) < edge % cell_count))
  } by {
    place_by_chips(turn, cell)
    tables_are_right(turn, Int((edge >> 6) & 63), chip_of(cell))
    tables_are_right(chip.turn, Int(edge & 63), bit_of(cell))
  }
}

proof fn flips_whole(word: u64, flipped: u64, k: Int) {
  require 0 <= k < 64
  claim word ^ (0 -% ((flipped >> k) & 1)) == if has_bit(flipped, k) { ~word } else { word }
}

// A block's count is 0 only if it has no cell.
pub proof fn counts_cells(x: Int, y: Int, chips: Chips) {
  require 0 <= x < grid.side and x % side == 0, 0 <= y < grid.side and y % side == 0
  claim (chips.sum(word => word.count_ones()) > 0)
    == any cell: Cell { is_in(x, y, cell) and in_chips(chips, cell) }

  if chips.find_where(word => word != 0) is some(chip) {
    bit = chips[chip].trailing_zeros()
    prove 0 <= bit < 64 and has_bit(chips[chip], bit) and chips[chip].count_ones() > 0

    cell = Cell { x: x + 8 * (chip % 8) + bit % 8, y: y + 8 * (chip / 8) + bit / 8 }
    prove is_in(x, y, cell) and chip_of(cell) == chip and bit_of(cell) == bit
  }
}

spec fn byte_of(word: u64, at: Int) -> u64 {
  require 0 <= at < 8

  (word >> (8 * at)) & 0xff
}

// Whether this is word k of the regrouped words.
spec fn is_regrouped(words: [u64; 64], word: u64, k: Int) -> Bool {
  0 <= k < 64 and every j in 0..8 { byte_of(word, j) == byte_of(words[k / 8 * 8 + j], k % 8) }
}

proof fn regroups(rows: Rows, chips: Chips, cell: Cell) {
  require every k in 0..64 { is_regrouped(rows, chips[k], k) }
  claim in_chips(chips, cell) == in_rows(rows, cell)

  (chip, row) = (chip_of(cell), cell.y % 64)
  bit_in_byte(rows[row], chip % 8, cell.x % 8)
}

proof fn bit_in_byte(word: u64, at: Int, bit: Int) {
  require 0 <= at < 8, 0 <= bit < 8
  claim has_bit(word, 8 * at + bit) == has_bit(byte_of(word, at), bit)
}

proof fn reverses(bits: u64, shift: Int) {
  claim every k in 0..64 {
    if 0 <= shift <= k {
      has_bit(bits.reverse_bits() <<% shift, k) == has_bit(bits, 63 - (k - shift))
    }
  }
}

proof fn loads_bits(bytes: [u8], word: u64, ninth: u8, skipped: Int) {
  require 0 <= skipped < 8, ninth == (bytes.get(8) else 0)
  require every i in 0..8 { byte_of(word, 7 - i) == (bytes.get(i) else 0) }

  spec bits = (word <<% skipped) | (u64(ninth) >> (8 - skipped))
  claim if ninth == 0 { bits == word <<% skipped }
  claim every k in 0..64 { has_bit(bits, 63 - k) == pbm.is_set(bytes, 0, skipped + k) } by {
    at = skipped + k
    if at < 64 {
      prove has_bit(bits, 63 - k) == has_bit(word, 63 - at) by bits
      bit_in_byte(word, 7 - at / 8, 7 - at % 8)
    } else {
      prove has_bit(bits, 63 - k) == has_bit(ninth, 71 - at) by bits
    }
  }
}

pub proof fn is_block(square: Square) {
  require square.is_on_curve(), square.level == level
  claim square.x % side == 0 and square.y % side == 0 and square.start % cell_count == 0
  claim every cell: Cell { square.has(cell) == is_in(square.x, square.y, cell) }
}
