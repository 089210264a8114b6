// Follows the curve through a mask, to turn its rows of bits into ranges.
//
// It works on blocks of 64 by 64 cells, whose rows are single words. Most blocks are all clear or
// all cloud. In the rest, a table puts each 8 by 8 chip's bits in the curve's order, and its runs
// are found by counting zeros.
import ./cells { Cells }
import ./curve { Square, Turn }
import ./pbm { Mask }

const block_level = 6

// For each turn, row of a chip and value of that row, a word with a bit for each of its cells.
const reordered: List<u64> =
  List.filled_by(4 * 8 * 256, i => reorder(i >> 11, (i >> 8) & 7, i & 255))

fn reorder(turn: Turn, row: Int, bits: Int) -> u64 {
  var word = u64(0)
  for step, cell in curve.visits[turn] {
    if cell.y == row and (bits >> (7 - cell.x)) & 1 == 1 { word |= u64(1) << step }
  }

  word
}

// Returns the mask's cells that are inside a square.
pub fn cells_in(mask: Mask, square: Square) -> Cells {
  require square.level >= block_level

  var cells = Cells()
  trace_square(mask, square, edit cells)
  cells
}

fn trace_square(mask: Mask, square: Square, edit cells: Cells) {
  if not mask.bounds.overlaps(square.rect()) { return }
  if square.level == block_level { return trace_block(mask, square, edit cells) }
  for step in 0..4 { trace_square(mask, square.quarter(step), edit cells) }
}

fn trace_block(mask: Mask, block: Square, edit cells: Cells) {
  rows = load_block(mask, block)
  var any_set = u64(0), all_set = u64.max_value()
  for row in rows {
    any_set |= row
    all_set &= row
  }

  if any_set == 0 { return }
  if all_set == u64.max_value() { return cells.push(block.start, block.end()) }

  for step, chip in curve.visits[block.turn] {
    var word = u64(0)
    for row in 0..8 {
      bits = u8.wrap(rows[8 * chip.y + row] >> (56 - 8 * chip.x))
      word |= reordered[(chip.turn * 8 + row) * 256 + bits]
    }

    push_runs(word, block.start + 64 * step, edit cells)
  }
}

// Returns a word for each row of the block, with its westmost cell in the highest bit. Whatever is
// outside the mask reads as 0, including the bits that pad its rows.
fn load_block(mask: Mask, block: Square) -> [u64; 64] {
  bounds = mask.bounds
  left = max(block.x, bounds.x)
  width = min(block.x + 64, bounds.right()) - left
  kept = u64.max_value() <<% (64 - width)
  column = left - bounds.x

  var rows = [u64(0); 64]
  for y in max(block.y, bounds.y)..min(block.y + 64, bounds.bottom()) {
    at = (y - bounds.y) * pbm.row_size(bounds) + column / 8
    rows[y - block.y] = (load_bits(mask.rows[at..], column % 8) & kept) >> (left - block.x)
  }

  rows
}

// Returns the 64 bits that follow the first few, with zeros for any that are past the end.
inline fn load_bits(bytes: [u8], skipped: Int) -> u64 {
  if bytes.size <= 8 { return bytes.load_le64_padded().swap_bytes() <<% skipped }
  (bytes.load_be64(0) <<% skipped) | (u64(bytes[8]) >> (8 - skipped))
}

// Adds a range for each run of ones. The lowest bit is the cell numbered `start`.
inline fn push_runs(word: u64, start: Int, edit cells: Cells) {
  var left = word
  while left != 0 {
    filled = left | (left - 1)  // This also sets the bits below the lowest run.
    cells.push(start + left.trailing_zeros(), start + (~filled).trailing_zeros())
    left = filled & (filled +% 1)
  }
}
