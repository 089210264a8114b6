// Gathers what each scene supplies in a sheet of 512 by 512 cells, and lists its rectangles.
import masks
import ./blocks { Chips, Rows }
import ./curve { Square }
import ./grid { Coordinate, Rect }
import ./links { Links }

// A rectangle in 32 bits. From the highest, 9 are its y in the sheet and 9 its x. If the next is
// clear, the last 12 are its width and height, each less 1. If it's set, the last 13 are its slot
// among the sheet's sizes. Slots are for rectangles that are over 64 cells long or touch the
// sheet's edge, and there can be at most 512 * 512 / 65 + 4 * 512 of those.
pub type Packed = u32

const has_slot: u32 = 1 << 13

pub fn x_of(rect: Packed) -> Int { Int((rect >> 14) & 511) }
pub fn y_of(rect: Packed) -> Int { Int(rect >> 23) }

pub fn slot_of(rect: Packed) -> Int? {
  if rect & has_slot == 0 { none } else { Int(rect & (has_slot - 1)) }
}

// The width less 1, times 64, plus the height less 1, for a rectangle that has no slot.
pub fn size_code_of(rect: Packed) -> Int { Int(rect & 4095) }

// A slot stays at 0 by 0 if its rectangle became part of one that starts in another sheet.
pub data Extent { width: u32 = 0, height: u32 = 0 }

// One scene's rectangles in the sheet at x,y. Those that start on one row go from west to east.
pub data Run { rank: Size, x: Coordinate, y: Coordinate, from: Size, to: Size, first_slot: Size }

// The rectangles of some sheets.
pub data Cuts { runs: List<Run> = [], rects: List<Packed> = [], slots: List<Extent> = [] }

// A rectangle whose slot hasn't been filled, as it may still grow. `job` says whose slot it is.
pub data Open { rect: Rect, rank: Size, job: Size, slot: Size }

// Adds a rectangle that's the only one to start in its sheet, though it may go far beyond that.
pub fn Cuts.add_lone(edit self, rect: Rect, rank: Size, job: Size) -> Open {
  (x, y) = (rect.x % links.side, rect.y % links.side)
  (from, slot) = (@rects.size, @slots.size)
  @runs.push(Run { rank, x: rect.x - x, y: rect.y - y, from, to: from + 1, first_slot: slot })
  @rects.push(u32((y << 23) | (x << 14)) | has_slot)
  @slots.push(Extent {})
  Open { rect, rank, job, slot }
}

pub fn Cuts.close(edit self, done: Open) {
  @slots[done.slot] = Extent { width: u32(done.rect.width), height: u32(done.rect.height) }
}

// A scene's pieces. `places` has bit 8 * row + column for each block that it has one in.
data Supplier { rank: Size, places: u64 = 0, pieces: [Size; 64] = [0; 64] }

// What one scene supplies in one block. `earlier` is the block's piece before it.
data Piece { rows: Rows, supplier: Size, earlier: Size? }

pub type Sheet {
  suppliers: List<Supplier> = [],
  pieces: List<Piece> = [],
  places: u64 = 0,
  last_pieces: [Size?; 64] = [none; 64],
}

pub fn Sheet.new() -> Sheet { Sheet {} }

// Adds the cells that a scene supplies in a block. A scene's blocks have to come together.
pub simd fn Sheet.add(edit self, rank: Size, x: Coordinate, y: Coordinate, cells: Chips) {
  place = 8 * (y / blocks.side % 8) + x / blocks.side % 8
  if @suppliers.last()?.rank != rank { @suppliers.push(Supplier { rank }) }
  supplier = @suppliers.size - 1
  @suppliers[supplier].places |= u64(1) << place
  @suppliers[supplier].pieces[place] = @pieces.size
  @places |= u64(1) << place
  earlier = replace(edit @last_pieces[place], @pieces.size)
  @pieces.push(Piece { rows: blocks.regroup(cells), supplier, earlier })
}

// Room for cutting a sheet, which is kept from one to the next.
pub type Cutter { links: Links = Links(), corners: List<u32> = [] }

pub fn Cutter.new() -> Cutter { Cutter {} }

// Moves a sheet's cells to `cuts` as rectangles, and adds those that have slots to `open`.
pub fn Cutter.cut(
  edit self,
  edit sheet: Sheet,
  square: Square,
  job: Size,
  edit cuts: Cuts,
  edit open: List<Open>,
) {
  if sheet.places == 0 { return }

  first_row = sheet.places.trailing_zeros() / 8
  @links.reset(first_row, (sheet.places.bit_width() + 7) / 8 - first_row)
  sheet.compare_neighbors(edit @links)
  @links.cut()
  sheet.keep_corners(@links)

  first_slot = cuts.slots.size
  for supplier in sheet.suppliers {
    count = sheet.list_corners(supplier, edit @corners)
    edit rects = @corners[..count]
    add_sizes(@links, edit rects, (x, y) => {
      (width, height) = @links.size(x, y)
      rect = Rect { x: square.x + x, y: square.y + y, width, height }
      open.push(Open { rect, rank: supplier.rank, job, slot: cuts.slots.size })
      cuts.slots.push(Extent {})
      cuts.slots.size - 1 - first_slot
    })

    from = cuts.rects.size
    cuts.runs.push(Run {
      rank: supplier.rank,
      x: square.x,
      y: square.y,
      from,
      to: from + count,
      first_slot,
    })

    cuts.rects.extend(rects)
  }

  sheet.suppliers.clear()
  sheet.pieces.clear()
  sheet.places = 0
  sheet.last_pieces.fill(none)
}

simd fn Sheet.compare_neighbors(self, edit found: Links) {
  for place in 0..64 {
    var next = @last_pieces[place]
    if next is none { continue }

    var same_west = blocks.empty, same_north = blocks.empty
    while next is some(i) {
      piece = @pieces[i]
      supplier = @suppliers[piece.supplier]
      rows = piece.rows
      for y in 0..64 { same_west[y] |= rows[y] & (rows[y] <<% 1) }
      for y in 1..64 { same_north[y] |= rows[y] & rows[y - 1] }
      if place % 8 > 0 and (supplier.places >> (place - 1)) & 1 == 1 {
        beside = @pieces[supplier.pieces[place - 1]].rows
        for y in 0..64 { same_west[y] |= rows[y] & (beside[y] >> 63) }
      }

      if place >= 8 and (supplier.places >> (place - 8)) & 1 == 1 {
        same_north[0] |= rows[0] & @pieces[supplier.pieces[place - 8]].rows[63]
      }

      next = piece.earlier
    }

    found.set_block(place % 8, place / 8, same_west, same_north)
  }
}

// Leaves each piece with just its cells that are the corners of rectangles.
simd fn Sheet.keep_corners(edit self, cut: Links) {
  for place in 0..64 {
    var next = @last_pieces[place]
    if next is none { continue }

    corners = cut.corners(place % 8, place / 8)
    while next is some(i) {
      edit piece = @pieces[i]
      for y in 0..64 { piece.rows[y] &= corners[y] }
      next = piece.earlier
    }
  }
}

// Writes where a scene's rectangles start, and returns how many there are. The list is kept longer
// than that, so that they can be written without first asking how many a row has.
simd fn Sheet.list_corners(self, supplier: Supplier, edit corners: List<Packed>) -> Size {
  var count: Size = 0, places = supplier.places
  while places != 0 {
    place = places.trailing_zeros()
    places &= places - 1
    rows = @pieces[supplier.pieces[place]].rows
    var left = masks.bitmask_x64(y => rows[y] != 0)
    while left != 0 {
      y = left.trailing_zeros()
      left &= left - 1
      start = u32(((64 * (place / 8) + y) << 23) | ((64 * (place % 8)) << 14))
      var word = rows[y], at = count
      count += word.count_ones()
      if corners.size < at + 68 { corners.grow_to(2 * at + 256, 0) }
      loop {
        edit group = corners[at..at + 4]
        for i in 0..4 {
          group[i] = start | u32(word.trailing_zeros() << 14)
          word &= word -% 1
        }

        if word == 0 { break }
        at += 4
      }
    }
  }

  count
}

// Completes each rectangle with its size, or else with the slot that `new_slot` returns for it.
simd fn add_sizes(cut: Links, edit rects: [Packed], new_slot: fn(Int, Int) -> Int) {
  for edit rect in rects {
    (x, y) = (x_of(rect), y_of(rect))
    (width, height) = cut.short_size(x, y)

    // This is below 0 if it's long, or touches an edge.
    room = (64 - width)
      | (64 - height)
      | (x - 1)
      | (y - 1)
      | (links.side - 1 - x - width)
      | (links.side - 1 - y - height)
    rect |= if room >= 0 {
      u32(((width - 1) << 6) | (height - 1))
    } else {
      has_slot | u32(new_slot(x, y))
    }
  }
}
