// Stores the clear cells that one scene has in one tile, as gap-coded ranges with skip points.
//
// A tile is a square of 4096 by 4096 cells, and so is one stretch of the curve. A patch's ranges
// are written in blocks of 128, after a table that has a skip point for each block:
//
//   skip point  three little-endian u32s: the block's first cell, counted from the tile's first;
//               where the block's bytes end, counted from the table's end; and their CRC-32C
//   block       two LEB128 numbers for each range: the gap since the end of the range before it, or
//               since the skip point's cell, and its length
//
// A request reads the table, and then decodes only the blocks that it still wants cells from.
import crc
import leb128
import ./cells { Cells, Position }

pub const tile_level = 12
const tile_cells = 1 << (2 * tile_level)
const block_ranges = 128
const block_edges = 2 * block_ranges
const skip_point_size = 12

// Tiles are numbered along the curve too.
pub type Tile = Int where 0 <= it < cells.curve_length / tile_cells

pub fn tile_at(cell: Position) -> Tile { cell / tile_cells }
pub fn tile_start(tile: Tile) -> Position { tile * tile_cells }
pub fn tile_end(tile: Tile) -> Position { (tile + 1) * tile_cells }
pub fn offset_in_tile(cell: Position) -> u32 { u32(cell % tile_cells) }

// Whether a set has cells in any tile from `first` up to but not including `end`.
pub fn has_tile_in(set: Cells, first: Int, end: Int) -> Bool {
  tile = Tile.of(first) else return false
  set.meets(tile_start(tile), min(end * tile_cells, cells.curve_length))
}

// What's needed to read a patch's bytes. The checksum is the table's, which has those of the
// blocks.
pub data Patch { tile: Tile, block_count: u32, size: u32, checksum: u32 }

pub data Damaged {}

// Encodes a tile's ranges, given as the offset in the tile of each one's start and then its end.
pub simd fn encode(edges: [u32], tile: Tile) -> (Patch, List<u8>) {
  block_count = edges.size.ceil_div(block_edges)
  table_size = block_count * skip_point_size
  var bytes = List<u8>(), point_at = 0
  bytes.reserve_exact(table_size + edges.size + edges.size / 4)
  bytes.grow_to(table_size, 0)

  var codes = [u32(0); 256], sizes = [u8(0); 256], coded = [u8(0); 1024]
  for block in edges.chunks(block_edges) {
    for i in 1..block.size { codes[i] = block[i] - block[i - 1] }
    codes[0] = 0
    for i in 0..block_edges { (codes[i], sizes[i]) = leb128_word(codes[i]) }

    var size = 0
    for i in 0..block.size {
      coded.store_le32(size, codes[i])
      size += sizes[i]
    }

    bytes.extend(coded[..size])
    bytes.store_le32(point_at, block[0])
    bytes.store_le32(point_at + 4, u32(bytes.size - table_size))
    bytes.store_le32(point_at + 8, crc.crc32c(0, coded[..size]))
    point_at += skip_point_size
  }

  checksum = crc.crc32c(0, bytes[..table_size])
  (Patch { tile, block_count: u32(block_count), size: u32(bytes.size), checksum }, bytes)
}

// Returns the LEB128 bytes of a number below 2^28, lowest first, and how many there are.
inline fn leb128_word(number: u32) -> (u32, u8) {
  (second, third, fourth) = (u32(number >= 1 << 7), u32(number >= 1 << 14), u32(number >= 1 << 21))
  digits = (number & 0x7f)
    | ((number & 0x3f80) << 1)
    | ((number & 0x1f_c000) << 2)
    | ((number & 0xfe0_0000) << 3)
  (digits | (second << 7) | (third << 15) | (fourth << 23), u8(1 + second + third + fourth))
}

// The stretch of the curve that a block speaks for, and where its bytes are in the patch.
data Block { start: Position, end: Position, from: Int, to: Int, checksum: u32 }

// Returns some of the patch's cells, including all that are wanted. `fetch` is given an offset in
// the patch and a size, and returns those bytes.
pub fn Patch.read<E>(self, wanted: Cells, fetch: fn(Int, Int) -> List<u8> fails E) -> Cells
    fails E | Damaged {
  table_size = Int(@block_count) * skip_point_size
  if table_size > @size { fail Damaged {} }
  blocks = @wanted_blocks(fetch(0, table_size), wanted)

  var clear = Cells()
  if blocks.is_empty() { return clear }

  // One read that takes in unwanted blocks is cheaper than a read for each wanted one.
  from = blocks[0].from
  bytes = fetch(from, blocks[blocks.size - 1].to - from)
  for block in blocks {
    decode_block(block, bytes[block.from - from..block.to - from], edit clear)
  }

  clear
}

fn Patch.wanted_blocks(self, table: [u8], wanted: Cells) -> List<Block> fails Damaged {
  if crc.crc32c(0, table) != @checksum { fail Damaged {} }

  var blocks = List<Block>(), from = table.size
  for at in 0..table.size by skip_point_size {
    start = tile_start(@tile) + table.load_le32(at)
    end = tile_start(@tile) + (table.le32(at + skip_point_size) else tile_cells)
    to = table.size + table.load_le32(at + 4)
    if not (start < end <= tile_end(@tile) and from < to <= @size) { fail Damaged {} }
    if wanted.meets(start, end) {
      blocks.push(Block { start, end, from, to, checksum: table.load_le32(at + 8) })
    }

    from = to
  }

  blocks
}

fn decode_block(block: Block, bytes: [u8], edit clear: Cells) fails Damaged {
  if crc.crc32c(0, bytes) != block.checksum { fail Damaged {} }

  var at = 0, end: Int = block.start
  while at < bytes.size {
    start = end + read_distance(bytes, edit at)
    end = start + read_distance(bytes, edit at)
    if not (start < end <= block.end) { fail Damaged {} }
    clear.push(start, end)
  }
}

inline fn read_distance(bytes: [u8], edit at: Int) -> Int fails Damaged {
  distance = leb128.read(bytes, edit at) else fail Damaged {}
  if distance > tile_cells { fail Damaged {} }
  Int(distance)
}
