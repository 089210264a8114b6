// Stores the clear cells that one scene has in one tile, as gap-coded ranges with skip points.
//
// A tile is a square of 4096 by 4096 cells, and so is one stretch of the curve. A patch's ranges
// are written in blocks of 128, after a table that has a skip point for each block:
//
//   skip point  three little-endian u32s: the block's first cell, counted from the tile's first;
//               where the block's bytes end, counted from the table's end; and their CRC-32C
//   block       two LEB128 numbers for each range: the gap since the end of the range before it, or
//               since the skip point's cell, and its length
//
// A request reads the table, and then decodes only the blocks that it still wants cells from.
import crc
import ./cells { Cells, Position }
import ./curve
import ./grid { Cell }

pub const tile_level = 12
const tile_cells = 1 << (2 * tile_level)
const block_ranges = 128
const block_edges = 2 * block_ranges
const skip_point_size = 12

// Tiles are numbered along the curve too.
pub type Tile = Int where 0 <= it < cells.curve_length / tile_cells

pub fn tile_at(cell: Position) -> Tile { cell / tile_cells }
pub fn tile_start(tile: Tile) -> Position { tile * tile_cells }
pub fn tile_end(tile: Tile) -> Position { (tile + 1) * tile_cells }
pub fn offset_in_tile(cell: Position) -> u32 { u32(cell % tile_cells) }

pub spec fn offset_of(cell: Cell) -> Int { curve.number(cell) % tile_cells }

// Whether a set has cells in any tile from `first` up to but not including `end`.
pub fn has_tile_in(set: Cells, first: Int, end: Int) -> Bool {
  tile = Tile.of(first) else return false
  set.meets(tile_start(tile), min(end * tile_cells, cells.curve_length))
}

// What's needed to read a patch's bytes. The checksum is the table's, which has those of the
// blocks.
pub data Patch { tile: Tile, block_count: u32, size: u32, checksum: u32 }

pub data Damaged {}

// A list of edges has the offset in a tile of each range's start, and then of its end.
pub spec fn are_in_order(edges: [u32]) -> Bool {
  every j in 0..edges.size {
    every i in 0..j { edges[i] <= edges[j] }
  }
}

pub spec fn are_ranges(edges: [u32]) -> Bool { edges.size % 2 == 0 and are_in_order(edges) }

// How many edges come before the first one that's past an offset.
pub spec fn passed(edges: [u32], offset: Int) -> Int {
  opaque

  claim 0 <= result <= edges.size
  claim every i in 0..result { edges[i] <= offset }
  claim result == edges.size or edges[result] > offset

  edges.find_where(edge => edge > offset) else edges.size
}

pub spec fn in_ranges(edges: [u32], offset: Int) -> Bool { passed(edges, offset) % 2 == 1 }

// Encodes a tile's ranges, given as the offset in the tile of each one's start and then its end.
pub simd fn encode(edges: [u32], tile: Tile) -> (Patch, List<u8>) {
  block_count = edges.size.ceil_div(block_edges)
  table_size = block_count * skip_point_size
  var bytes = List<u8>(), point_at = 0
  bytes.reserve_exact(table_size + edges.size + edges.size / 4)
  bytes.grow_to(table_size, 0)

  var codes = [u32(0); 256], sizes = [u8(0); 256], coded = [u8(0); 1024]
  for block in edges.chunks(block_edges) {
    for i in 1..block.size { codes[i] = block[i] - block[i - 1] }
    codes[0] = 0
    for i in 0..block_edges { (codes[i], sizes[i]) = leb128_word(codes[i]) }

    var size = 0
    for i in 0..block.size {
      coded.store_le32(size, codes[i])
      size += sizes[i]
    }

    bytes.extend(coded[..size])
    bytes.store_le32(point_at, block[0])
    bytes.store_le32(point_at + 4, u32(bytes.size - table_size))
    bytes.store_le32(point_at + 8, crc.crc32c(0, coded[..size]))
    point_at += skip_point_size
  }

  checksum = crc.crc32c(0, bytes[..table_size])
  (Patch { tile, block_count: u32(block_count), size: u32(bytes.size), checksum }, bytes)
}

// Returns the LEB128 bytes of a number below 2^28, lowest first, and how many there are.
inline fn leb128_word(number: u32) -> (u32, u8) {
  (second, third, fourth) = (u32(number >= 1 << 7), u32(number >= 1 << 14), u32(number >= 1 << 21))
  digits = (number & 0x7f)
    | ((number & 0x3f80) << 1)
    | ((number & 0x1f_c000) << 2)
    | ((number & 0xfe0_0000) << 3)
  (digits | (second << 7) | (third << 15) | (fourth << 23), u8(1 + second + third + fourth))
}

// A block of ranges that's wanted: the stretch of its tile that it speaks for, and where its bytes
// are in the patch.
data Block { start: u32, end: u32, from: Int, to: Int, checksum: u32 }

// Room for reading patches, which is kept from one to the next. The lists only grow.
pub type Reader {
  bytes: List<u8> = [],
  blocks: List<Block> = [],
  padded: List<u8> = [],
  edges: List<u32> = [],
  edge_count: Size = 0,
}

pub fn Reader.new() -> Reader { Reader {} }

// The edges of the ranges that were last read.
pub fn Reader.found(self) -> [u32] { @edges[..@edge_count] }

// Copying this much costs about as much as a second read.
const small_patch_size = 12 * 1024

// Reads some of a patch's ranges, including all that have wanted cells. Those are the `width` cells
// from each offset in `wanted`, which is in order. `fetch` is given an offset in the patch, and
// fills a buffer from there.
pub fn Reader.read<E>(
  edit self,
  patch: Patch,
  wanted: [u32],
  width: Size,
  fetch: fn(Int, edit [u8]) fails E,
) fails E | Damaged {
  @edge_count = 0
  table_size = Int(patch.block_count) * skip_point_size
  if table_size > patch.size { fail Damaged {} }
  fetched = if patch.size <= small_patch_size { Int(patch.size) } else { table_size }
  @bytes.grow_to(fetched, 0)
  fetch(0, edit @bytes[..fetched])
  choose_blocks(patch, @bytes[..table_size], wanted, width, edit @blocks)
  if @blocks.is_empty() { return }

  // One read that takes in unwanted blocks is cheaper than a read for each wanted one.
  var skipped = 0
  if fetched < patch.size {
    skipped = @blocks[0].from
    size = @blocks[@blocks.size - 1].to - skipped
    @bytes.grow_to(size, 0)
    fetch(skipped, edit @bytes[..size])
  }

  for block in @blocks {
    coded = @bytes[block.from - skipped..block.to - skipped]
    if crc.crc32c(0, coded) != block.checksum { fail Damaged {} }
    @padded.grow_to(coded.size + 2 * group_size, 0)
    edit padded = @padded[..coded.size + 2 * group_size]
    padded[group_size..group_size + coded.size].copy_from(coded)
    @edges.grow_to(@edge_count + padded.size, 0)
    @edge_count += decode_block(block, padded, edit @edges[@edge_count..@edge_count + padded.size])
  }
}

fn choose_blocks(patch: Patch, table: [u8], wanted: [u32], width: Size, edit blocks: List<Block>)
    fails Damaged {
  if crc.crc32c(0, table) != patch.checksum { fail Damaged {} }

  blocks.clear()
  var from = table.size, next = 0
  for at in 0..table.size by skip_point_size {
    start = table.load_le32(at)
    end = table.le32(at + skip_point_size) else tile_cells
    to = table.size + table.load_le32(at + 4)
    if not (start < end <= tile_cells and from < to <= patch.size) { fail Damaged {} }

    while next < wanted.size and Int(wanted[next]) + width <= start { next += 1 }
    if next == wanted.size { return }
    if wanted[next] < end {
      blocks.push(Block { start, end, from, to, checksum: table.load_le32(at + 8) })
    }

    from = to
  }
}

// A block's bytes are decoded this many at a time.
const group_size = 64

// Returns how many edges it wrote. `coded` is the block's bytes, after a group of zeros and before
// a group of any others. It works out what each byte adds to the position, and writes every sum,
// but only moves on after a number's last byte, so that it needn't branch on their lengths.
simd fn decode_block(block: Block, coded: [u8], edit edges: [u32]) -> Size fails Damaged {
  require edges.size == coded.size

  size = coded.size - 2 * group_size
  var count: Size = 0, position = Int(block.start), too_long = [u8(0); 64]
  for first in 0..size by group_size {
    window = coded[first + group_size - 4..first + 2 * group_size]
    left = u8(min(size - first, group_size))
    var shifts = [u8(0); 64], ends = [u8(0); 64], steps = [u32(0); 64]
    for k in 0..group_size {
      // Whether this byte's number began at least one, two or three bytes before it.
      one = window[k + 3] >> 7
      two = one & (window[k + 2] >> 7)
      three = two & (window[k + 1] >> 7)
      too_long[k] |= three & (window[k + 4] >> 7) & u8(k < left)
      shifts[k] = 7 * (one + two + three)
      ends[k] = (1 - (window[k + 4] >> 7)) & u8(k < left)
    }

    for k in 0..group_size {
      steps[k] = u32(if k < left { window[k + 4] & 0x7f } else { 0 }) << shifts[k]
    }

    edit sums = edges[count..count + 2 * group_size]
    var written = u8(0)
    for k in 0..group_size {
      position += steps[k]
      sums[written] = u32.wrap(position)
      written += ends[k]
    }

    count += written
  }

  var empty_ranges = 0
  for i in 0..count / 2 { empty_ranges |= Int(edges[2 * i] == edges[2 * i + 1]) }

  // Positions only grow, so if the last is in the block, none of them lost any bits.
  is_whole =
    too_long.all(flag => flag == 0) and coded[group_size + size - 1] < 0x80 and count % 2 == 0
  if not is_whole or position > block.end or empty_ranges != 0 { fail Damaged {} }
  count
}
