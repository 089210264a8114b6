// Gathers what each scene supplies in a sheet of 512 by 512 cells, and lists its rectangles.
import masks
import ./blocks { Chips, Rows }
import ./curve { Square }
import ./grid { Coordinate, Rect }
import ./links { Links }

// A rectangle in 32 bits. From the highest, 9 are its y in the sheet and 9 its x. If the next is
// clear, two sets of 7 bits are its width and height, each less 1. If it's set, the last 13 are its
// slot among its run's sizes. Slots are for rectangles that are over 64 cells long or touch the
// sheet's edge, and there can be at most 512 * 512 / 65 + 4 * 512 of those.
pub type Packed = u32

const has_slot: u32 = 1 << 13
const size_bits: u32 = (1 << 14) - 1

pub fn x_of(rect: Packed) -> u32 { (rect >> 14) & 511 }
pub fn y_of(rect: Packed) -> u32 { rect >> 23 }

pub fn slot_of(rect: Packed) -> Int? {
  if rect & has_slot == 0 { none } else { size_code_of(rect) }
}

// The width less 1, times 128, plus the height less 1, for a rectangle that has no slot.
pub fn size_code_of(rect: Packed) -> Int { Int(rect & (has_slot - 1)) }

// A slot stays at 0 by 0 if its rectangle became part of one that starts in another sheet.
pub data Extent { width: u32 = 0, height: u32 = 0 }

// One scene's rectangles in the sheet at x,y. Those that start on one row go from west to east.
pub type Run {
  pub readonly rank: Size,
  pub readonly x: Coordinate,
  pub readonly y: Coordinate,
  pub readonly rects: List<Packed>,
  pub readonly slots: List<Extent>,
  // It's kept as the rectangles are made, while they're in the cache.
  pub readonly cell_count: Int,
} where rank < 1 << 32
  claim @cell_count == @rects.sum(rect => packed_area(rect)) + @slots.sum(slot => slot.area())

fn Run.new(rank: Size, x: Coordinate, y: Coordinate, rects: [Packed], slot_count: Size) -> Run {
  Run {
    rank,
    x,
    y,
    rects: copy rects,
    slots: List.filled(slot_count, Extent {}),
    cell_count: count_packed(rects),
  }
}

fn Run.fill(edit self, slot: Size, extent: Extent) {
  replaced = replace(edit @slots[slot], extent)
  @cell_count += Int(extent.width) * extent.height - Int(replaced.width) * replaced.height
}

spec fn Extent.area(self) -> Int { Int(@width) * @height }

// A rectangle that has a slot is counted there.
spec fn packed_area(rect: Packed) -> Int {
  if rect & has_slot != 0 {
    0
  } else {
    (size_code_of(rect) / 128 + 1) * (size_code_of(rect) % 64 + 1)
  }
}

simd fn count_packed(rects: [Packed]) -> Int {
  require rects.size <= links.side * links.side
  claim result == rects.sum(rect => packed_area(rect))

  var count = u32(0)
  for done, rect in rects {
    invariant count == rects[..done].sum(each => packed_area(each)) and count <= 4096 * done

    cells = (((rect >> 7) & 63) + 1) * ((rect & 63) + 1)
    count += if rect & has_slot == 0 { cells } else { 0 }
  }

  count
}

// The rectangles of some sheets.
pub data Cuts { runs: List<Run> = [] }

// A rectangle whose slot hasn't been filled, as it may still grow, and where that slot is.
pub data Open { rect: Rect, rank: Size, job: Size, run: u32, slot: u32 }

// Adds a rectangle that's the only one to start in its sheet, though it may go far beyond that.
pub fn Cuts.add_lone(edit self, rect: Rect, rank: Size, job: Size) -> Open {
  (x, y) = (rect.x % links.side, rect.y % links.side)
  packed = u32((y << 23) | (x << 14)) | has_slot
  @runs.push(Run(rank, rect.x - x, rect.y - y, [packed], 1))
  Open { rect, rank, job, run: u32(@runs.size - 1), slot: 0 }
}

pub fn Cuts.close(edit self, done: Open) {
  extent = Extent { width: u32(done.rect.width), height: u32(done.rect.height) }
  @runs[done.run].fill(done.slot, extent)
}

// A scene's pieces. `places` has bit 8 * row + column for each block that it has one in.
data Supplier { rank: Size, places: u64 = 0, pieces: [u32; 64] = [0; 64] }

// What one scene supplies in one block. `earlier` is the block's piece before it.
data Piece { supplier: u32, earlier: u32? }

// Each piece has its cells at the same position in `cells`.
pub type Sheet {
  suppliers: List<Supplier> = [],
  pieces: List<Piece> = [],
  cells: List<Rows> = [],
  places: u64 = 0,
  last_pieces: [u32?; 64] = [none; 64],
}

pub fn Sheet.new() -> Sheet { Sheet {} }

// Few sheets have more pieces. Setting this much aside saves copying them as the list grows.
const usual_piece_count = 384

// Adds the cells that a scene supplies in a block. A scene's blocks have to come together.
pub simd fn Sheet.add(edit self, rank: Size, x: Coordinate, y: Coordinate, cells: Chips) {
  if @cells.is_empty() { @cells.reserve(usual_piece_count) }
  if @suppliers.last()?.rank != rank { @suppliers.push(Supplier { rank }) }
  (supplier, piece) = (u32(@suppliers.size - 1), u32(@pieces.size))
  place = 8 * (y / blocks.side % 8) + x / blocks.side % 8
  @suppliers[supplier].places |= u64(1) << place
  @suppliers[supplier].pieces[place] = piece
  @places |= u64(1) << place
  @pieces.push(Piece { supplier, earlier: replace(edit @last_pieces[place], piece) })
  @cells.push(blocks.regroup(cells))
}

// Room for cutting a sheet, which is kept from one to the next.
pub type Cutter { links: Links = Links(), rects: List<Packed> = [] }

pub fn Cutter.new() -> Cutter { Cutter {} }

// Moves a sheet's cells to `cuts` as rectangles, and adds those that have slots to `open`.
pub fn Cutter.cut(
  edit self,
  edit sheet: Sheet,
  square: Square,
  job: Size,
  edit cuts: Cuts,
  edit open: List<Open>,
) {
  if sheet.places == 0 { return }

  (first_row, end_row) = (sheet.places.trailing_zeros() / 8, (sheet.places.bit_width() + 7) / 8)
  @links.reset(first_row, end_row - first_row)
  for row in first_row..end_row { sheet.compare_neighbors(row, edit @links) }
  @links.cut()
  for row in first_row..end_row { sheet.keep_corners(row, @links) }
  @links.turn_north()

  for supplier in sheet.suppliers {
    (rank, run, first_open) = (supplier.rank, u32(cuts.runs.size), open.size)
    count = sheet.list_corners(supplier, edit @rects)
    add_sizes(@links, edit @rects[..count])
    give_slots(edit @rects, count, (x, y) => {
      (width, height) = @links.size(x, y)
      slot = u32(open.size - first_open)
      open.push(Open {
        rect: Rect { x: square.x + x, y: square.y + y, width, height },
        rank,
        job,
        run,
        slot,
      })

      slot
    })

    cuts.runs.push(Run(rank, square.x, square.y, @rects[..count], open.size - first_open))
  }

  sheet.suppliers.clear()
  sheet.pieces.clear()
  sheet.cells.clear()
  sheet.places = 0
  sheet.last_pieces.fill(none)
}

// Finds which cells in a row of blocks are from the same scene as their neighbors.
simd fn Sheet.compare_neighbors(self, row: Int, edit found: Links) {
  require 0 <= row < 8

  var wests = [blocks.empty; 8], norths = [blocks.empty; 8]
  for column in 0..8 {
    place = 8 * row + column
    var next = @last_pieces[place], same_west = blocks.empty, same_north = blocks.empty
    var top_row = u64(0)
    while next is some(i) {
      supplier = @suppliers[@pieces[i].supplier]
      rows = @cells[i]
      for y in 0..64 { same_west[y] |= rows[y] & (rows[y] <<% 1) }
      for y in 0..64 { same_north[y] |= rows[y] & rows[(y + 63) % 64] }
      if column > 0 and (supplier.places >> (place - 1)) & 1 == 1 {
        beside = @cells[supplier.pieces[place - 1]]
        for y in 0..64 { same_west[y] |= rows[y] & (beside[y] >> 63) }
      }

      if row > 0 and (supplier.places >> (place - 8)) & 1 == 1 {
        top_row |= rows[0] & @cells[supplier.pieces[place - 8]][63]
      }

      next = @pieces[i].earlier
    }

    for y in 0..64 { wests[column][y] = same_west[y] }
    for y in 0..64 {
      norths[column][y] = if y == 0 { top_row } else { same_north[y] }
    }
  }

  found.set_blocks(row, wests, norths)
}

// Leaves each piece in a row of blocks with just its cells that are the corners of rectangles.
simd fn Sheet.keep_corners(edit self, row: Int, cut: Links) {
  require 0 <= row < 8

  corners = cut.corners(row)
  for column in 0..8 {
    var next = @last_pieces[8 * row + column]
    while next is some(i) {
      edit rows = @cells[i]
      for y in 0..64 { rows[y] &= corners[column][y] }
      next = @pieces[i].earlier
    }
  }
}

// Writes where a scene's rectangles start, and returns how many there are. The list is kept longer
// than that, so that they can be written without first asking how many a row has.
simd fn Sheet.list_corners(self, supplier: Supplier, edit corners: List<Packed>) -> Size {
  var count: Size = 0, places = supplier.places
  while places != 0 {
    place = places.trailing_zeros()
    places &= places - 1
    rows = @cells[supplier.pieces[place]]
    block_start = u32(((64 * (place / 8)) << 9) | (64 * (place % 8)))
    var left = masks.bitmask_x64(y => rows[y] != 0)
    while left != 0 {
      y = left.trailing_zeros()
      left &= left - 1
      start = block_start | u32(y << 9)
      var word = rows[y], at = count
      count += word.count_ones()
      if corners.size < at + 128 { corners.grow_to(2 * at + 256, 0) }
      loop {
        edit group = corners[at..at + 4]
        for i in 0..4 {
          group[i] = start | u32(word.trailing_zeros())
          word &= word -% 1
        }

        if word == 0 { break }
        at += 4
      }
    }
  }

  count
}

// Turns each corner, which is 512 * y + x, into a rectangle. A length over 64 is written as 65.
simd fn add_sizes(cut: Links, edit rects: [Packed]) {
  for edit rect in rects {
    (across, down) = cut.links_after(rect)
    rect = (rect <<% 14) | u32((across << 7) | down)
  }
}

// For each of the first rectangles that needs a slot, puts the one from `new_slot` in its size's
// place.
simd fn give_slots(edit rects: List<Packed>, count: Size, new_slot: fn(Int, Int) -> u32) {
  rects.grow_to(count + 32, 0)
  for first in 0..count by 32 {
    edit group = rects[first..first + 32]
    var left = masks.bitmask_x32(k => needs_slot(group[k]))
    while left != 0 and first + left.trailing_zeros() < count {
      edit rect = group[left.trailing_zeros()]
      rect = (rect & ~size_bits) | has_slot | new_slot(x_of(rect), y_of(rect))
      left &= left - 1
    }
  }
}

inline fn needs_slot(rect: Packed) -> Bool {
  (x, y, across, down) = (x_of(rect), y_of(rect), (rect >> 7) & 127, rect & 127)
  (max(across, down) == 64) | (min(x, y) == 0) | (max(x + across, y + down) == links.side - 1)
}
