// The rules of a request: which scenes count, in what order, and what each one supplies.
part proofs/mosaic

import masks
import time { Date }
import ./blocks { Chips }
import ./catalog { Scene }
import ./curve { Square }
import ./grid { Cell, Rect }
import ./ledger { Part }
import ./notes { Detail, Notes }
import ./patch

// Both days are included. An end that's none is open.
pub data Period { from: Date? = none, to: Date? = none }

pub fn Period.has(self, date: Date) -> Bool {
  claim result
    == not ((@from is some(first) and date < first) or (@to is some(last) and date > last))

  (@from else date) <= date and date <= (@to else date)
}

// Returns the positions of the scenes in the period. Of two with the same date, the one that was
// added later counts as newer.
pub fn newest_first(scenes: [Scene], period: Period) -> List<Size> {
  claim every id in result { id < scenes.size }
  claim every id in 0..scenes.size { result.has(id) == period.has(scenes[id].date) }
  claim every j in 0..result.size {
    every i in 0..j { is_newer(scenes, result[i], result[j]) }
  }

  var ids = List<Size>()
  for id in reverse 0..scenes.size {
    invariant every j in 0..ids.size {
      every i in 0..j { ids[i] > ids[j] }
    }

    if period.has(scenes[id].date) { ids.push(id) }
  }

  ids.sort_by_int(id => -scenes[id].date.day_number())
  ids
}

pub spec fn is_newer(scenes: [Scene], a: Int, b: Int) -> Bool {
  0 <= a < scenes.size
    and 0 <= b < scenes.size
    and (scenes[a].date.day_number() > scenes[b].date.day_number()
      or (scenes[a].date.day_number() == scenes[b].date.day_number() and a > b))
}

// A block that still has missing cells. `start` is its offset in its tile, and `slot` says which of
// the mosaic's sets of cells is its own.
data Hole { x: u32, y: u32, start: u32, slot: u32, turn: curve.Four }

spec fn Hole.has(self, cell: Cell) -> Bool { blocks.is_in(@x, @y, cell) }

spec fn Hole.lacks(self, missing: [Chips], cell: Cell) -> Bool {
  @slot < missing.size and @has(cell) and blocks.in_chips(missing[@slot], cell)
}

// Whether any of the first few holes is missing a cell.
spec fn any_lacks(holes: [Hole], count: Int, missing: [Chips], cell: Cell) -> Bool {
  opaque

  any j in 0..count { j < holes.size and holes[j].lacks(missing, cell) }
}

// Some wanted ground in one tile, from which scenes are subtracted one at a time. The holes are in
// the curve's order.
pub type Mosaic { holes: List<Hole> = [], missing: List<Chips> = [] }
  claim are_sound(@holes, @holes.size, @missing.size)

// Whether a cell is wanted, and hasn't yet been given to a scene.
pub spec fn Mosaic.lacks(self, cell: Cell) -> Bool {
  any_lacks(@holes, @holes.size, @missing, cell)
}

// Whether all of its blocks end by this offset in their tile.
pub spec fn Mosaic.ends_by(self, offset: Int) -> Bool {
  every hole in @holes { hole.start + blocks.cell_count <= offset }
}

// Whether the cells that a mosaic has stopped lacking are just those that the parts have gained.
// Each is gained once, by the scene with this rank, and all the earlier parts keep their cells.
pub spec fn has_passed_on(
  was: Mosaic,
  now: Mosaic,
  rank: Int,
  before: [Part],
  after: [Part],
) -> Bool {
  (every cell: Cell {
    (was.lacks(cell) or not now.lacks(cell))
      and ledger.times(after, cell)
        == ledger.times(before, cell) + Int(was.lacks(cell) and not now.lacks(cell))
  })
    and every other: Int {
      every cell: Cell {
        ledger.gives(after, other, cell)
          == (ledger.gives(before, other, cell)
            or (other == rank and was.lacks(cell) and not now.lacks(cell)))
      }
    }
}

pub fn Mosaic.new() -> Mosaic {
  claim result.is_complete()

  Mosaic {}
}

pub fn Mosaic.is_complete(self) -> Bool {
  claim if result {
    @ends_by(0) and every cell: Cell { not @lacks(cell) }
  }

  @holes.is_empty()
}

// Adds wanted cells, in a block that comes after all those so far.
pub fn Mosaic.want(edit self, block: Square, cells: Chips) {
  proved require block.is_on_curve() and block.level == blocks.level
  proved require @ends_by(patch.offset_in_tile(block.start))
  claim @ends_by(patch.offset_in_tile(block.start) + blocks.cell_count)
  claim every cell: Cell {
    @lacks(cell) == ((old self).lacks(cell) or (block.has(cell) and blocks.in_chips(cells, cell)))
  }

  start = patch.offset_in_tile(block.start)
  hole = Hole {
    x: u32(block.x),
    y: u32(block.y),
    start,
    slot: u32(@missing.size),
    turn: u8(block.turn),
  }

  proof {
    blocks.is_block(block)
    is_real_block(hole, block)
  }

  @holes.push(hole)
  @missing.push(cells)
}

// A set of cells, as the bits of each block. A block's key is its top left cell.
pub type CellBits { by_block: Map<(Int, Int), Chips> = Map() }

pub spec fn CellBits.has(self, cell: Cell) -> Bool {
  opaque

  @by_block.get((cell.x / 64 * 64, cell.y / 64 * 64)) is some(cells)
    and blocks.in_chips(cells, cell)
}

pub fn CellBits.new() -> CellBits {
  claim every cell: Cell { not result.has(cell) }

  CellBits {}
}

// Adds some of a block's cells, and returns those that are new.
fn CellBits.add(edit self, hole: Hole, cells: Chips) -> Chips {
  claim every cell: Cell {
    @has(cell) == ((old self).has(cell) or (hole.has(cell) and blocks.in_chips(cells, cell)))
  }

  claim every cell: Cell {
    if hole.has(cell) {
      blocks.in_chips(result, cell) == (blocks.in_chips(cells, cell) and not (old self).has(cell))
    }
  }

  edit earlier = @by_block.get_or_insert((Int(hole.x), Int(hole.y)), blocks.empty)
  var added = blocks.empty, both = blocks.empty
  for k in 0..64 {
    added[k] = cells[k] & ~earlier[k]
    both[k] = cells[k] | earlier[k]
  }

  earlier = both
  added
}

// The same, for all that a mosaic lacks.
pub fn CellBits.add_all(edit self, mosaic: Mosaic) -> CellBits {
  claim every cell: Cell {
    @has(cell) == ((old self).has(cell) or mosaic.lacks(cell))
      and result.has(cell) == (mosaic.lacks(cell) and not (old self).has(cell))
  }

  var added = CellBits()
  for i, hole in mosaic.holes {
    invariant every cell: Cell {
      is_done = any_lacks(mosaic.holes, i, mosaic.missing, cell)
      @has(cell) == ((old self).has(cell) or is_done)
        and added.has(cell) == (is_done and not (old self).has(cell))
    }

    cells = @add(hole, mosaic.missing[hole.slot])
    if blocks.has_any(cells) { _ = added.add(hole, cells) }
  }

  added
}

// Lists the offsets of the blocks that a scene with these bounds could supply something in.
pub fn Mosaic.list_wanted(self, bounds: Rect, edit wanted: List<u32>) {
  claim patch.are_in_order(wanted)
  claim every cell: Cell {
    if @lacks(cell) and bounds.has(cell) {
      patch.is_wanted(wanted, blocks.cell_count, patch.offset_of(cell))
    }
  }

  wanted.grow_to(@holes.size, 0)
  var count = 0
  for i, hole in @holes {
    invariant i == @holes.size or every j in 0..count { wanted[j] <= @holes[i].start }

    wanted[count] = hole.start
    is_across = (bounds.x - blocks.side < hole.x) & (hole.x < bounds.right())
    is_down = (bounds.y - blocks.side < hole.y) & (hole.y < bounds.bottom())
    count += Int(is_across & is_down)
  }

  wanted.truncate(count)
  proof lists_enough(@holes, @missing, bounds, wanted)
}

// Gives a scene all of its clear cells that are still missing. The edges are those of its ranges.
pub simd fn Mosaic.subtract(edit self, edges: [u32], rank: Size, detail: Detail, edit into: Notes) {
  claim has_passed_on(old self, self, rank, (old into).parts(), into.parts())
  claim if patch.are_ranges(edges) {
    every cell: Cell {
      @lacks(cell) == ((old self).lacks(cell) and not patch.in_ranges(edges, patch.offset_of(cell)))
    }
  }

  var next: Size = 0, kept = 0
  for i in 0..@holes.size {
    // The holes that are kept move to the front, and never overwrite one that's still to come.
    invariant are_waiting(old @holes, old @missing, i, @holes, @missing, kept)
    invariant is_shared(
      old @holes,
      old @missing,
      i,
      @holes,
      @missing,
      kept,
      rank,
      (old into).parts(),
      into.parts(),
    )
    invariant if patch.are_ranges(edges) {
      is_subtracted(old @holes, old @missing, i, @holes, @missing, kept, edges)
        and (i == @holes.size or next <= patch.passed(edges, @holes[i].start))
    }

    spec (holes, missing) = (@holes, @missing)
    hole = @holes[i]
    has_missing = hole.subtract(edit @missing[hole.slot], edges, edit next, rank, detail, edit into)
    @holes[kept] = hole
    proof one_more_hole(
      old @holes,
      old @missing,
      i,
      holes,
      missing,
      kept,
      @holes,
      @missing,
      has_missing,
    )
    kept += Int(has_missing)
  }

  spec holes = @holes
  @holes.truncate(kept)
  proof only_first_matter(holes, @holes, kept, @missing)
}

// The same for one block, whose cells are `missing`. Returns false if that completes it. `next` is
// an edge that's no later than the block's first, and moves past the block's.
inline fn Hole.subtract(
  self,
  edit missing: Chips,
  edges: [u32],
  edit next: Size,
  rank: Size,
  detail: Detail,
  edit into: Notes,
) -> Bool {
  proved require @is_real()
  claim result or every cell: Cell { not blocks.in_chips(missing, cell) }
  claim has_given(self, old missing, missing, rank, (old into).parts(), into.parts())
  claim if patch.are_ranges(edges) and old next <= patch.passed(edges, @start) {
    next == patch.passed(edges, @start + blocks.cell_count - 1) and every cell: Cell {
      if @has(cell) {
        blocks.in_chips(missing, cell)
          == (blocks.in_chips(old missing, cell)
            and not patch.in_ranges(edges, patch.offset_of(cell)))
      }
    }
  }

  while next < edges.size and edges[next] <= @start {
    invariant if patch.are_ranges(edges) and old next <= patch.passed(edges, @start) {
      next <= patch.passed(edges, @start)
    }

    next += count_up_to(edges[next..], @start)
  }

  is_reached =
    next < edges.size and (next & 1 == 1 or edges[next] < Int(@start) + blocks.cell_count)
  if not is_reached { return true }

  var cells = blocks.of_edges(@turn, @start, edges, edit next)
  take_clear(edit missing, edit cells)
  has_missing = blocks.has_any(missing)
  if blocks.has_any(cells) { into.add(detail, rank, @x, @y, cells) }
  has_missing
}

// Counts the edges that are at or before an offset, but looks at no more than the first 64.
inline fn count_up_to(edges: [u32], offset: u32) -> Size {
  claim result <= edges.size
  claim if patch.are_in_order(edges) and result > 0 { edges[result - 1] <= offset }

  if edges.size < 64 { return edges.count(edge => edge <= offset) }

  early = masks.bitmask_x64(k => edges[k] <= offset)
  proof has_high_bit(early)
  early.count_ones()
}

// Removes the clear cells from the missing ones, and leaves just those that were removed.
inline fn take_clear(edit missing: Chips, edit clear: Chips) {
  claim every k in 0..64 { clear[k] == (old clear)[k] & (old missing)[k] }

  // No cell is lost or made up, and none is both supplied and still missing.
  claim every k in 0..64 {
    clear[k] | missing[k] == (old missing)[k] and clear[k] & missing[k] == 0
  }

  claim every cell: Cell {
    (was_missing, is_clear) = (blocks.in_chips(old missing, cell), blocks.in_chips(old clear, cell))
    blocks.in_chips(clear, cell) == (was_missing and is_clear)
      and blocks.in_chips(missing, cell) == (was_missing and not is_clear)
  }

  for k in 0..64 {
    clear[k] &= missing[k]
    missing[k] ^= clear[k]
  }
}

// Passes on those of a set's cells that no scene has supplied, and keeps wanting the others.
pub simd fn Mosaic.give_up(edit self, set: CellBits, rank: Size, detail: Detail, edit into: Notes) {
  claim has_passed_on(old self, self, rank, (old into).parts(), into.parts())
  claim every cell: Cell {
    @lacks(cell) == ((old self).lacks(cell) and not set.has(cell))
  }

  for i, hole in @holes {
    invariant @missing.size == old @missing.size
      and every j in i..@holes.size { @missing[@holes[j].slot] == (old @missing)[@holes[j].slot] }

    invariant every j in 0..i {
      every cell: Cell {
        @holes[j].lacks(@missing, cell)
          == (@holes[j].lacks(old @missing, cell) and not set.has(cell))
      }
    }

    invariant every cell: Cell {
      ledger.times(into.parts(), cell)
        == ledger.times((old into).parts(), cell)
          + Int(any_lacks(@holes, i, old @missing, cell) and set.has(cell))
    }

    invariant every other: Int {
      every cell: Cell {
        ledger.gives(into.parts(), other, cell)
          == (ledger.gives((old into).parts(), other, cell)
            or (other == rank and any_lacks(@holes, i, old @missing, cell) and set.has(cell)))
      }
    }

    proof next_hole(@holes, old @missing, i)
    var cells = set.by_block.get((Int(hole.x), Int(hole.y))) else continue
    take_clear(edit @missing[hole.slot], edit cells)
    if blocks.has_any(cells) { into.add(detail, rank, hole.x, hole.y, cells) }
  }

  @holes.retain(hole => blocks.has_any(@missing[hole.slot]))
}

// Passes on the cells that no scene supplied, which leaves the mosaic ready for other ground.
pub fn Mosaic.finish(edit self, rank: Size, detail: Detail, edit into: Notes) {
  claim @is_complete() and has_passed_on(old self, self, rank, (old into).parts(), into.parts())

  for i, hole in @holes {
    invariant is_shared(
      @holes,
      @missing,
      i,
      @holes,
      @missing,
      0,
      rank,
      (old into).parts(),
      into.parts(),
    )

    proof next_hole(@holes, @missing, i)
    into.add(detail, rank, hole.x, hole.y, @missing[hole.slot])
  }

  @holes.clear()
  @missing.clear()
}
