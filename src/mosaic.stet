// The rules of a request: which scenes count, in what order, and what each one supplies.
import masks
import time { Date }
import ./blocks { Chips }
import ./catalog { Scene }
import ./curve { Square }
import ./grid { Coordinate, Rect }
import ./patch

// Both days are included. An end that's none is open.
pub data Period { from: Date? = none, to: Date? = none }

pub fn Period.has(self, date: Date) -> Bool {
  claim result
    == not ((@from is some(first) and date < first) or (@to is some(last) and date > last))

  (@from else date) <= date and date <= (@to else date)
}

// Returns the positions of the scenes in the period. Of two with the same date, the one that was
// added later counts as newer.
pub fn newest_first(scenes: [Scene], period: Period) -> List<Size> {
  claim every id in result { id < scenes.size }
  claim every id in 0..scenes.size { result.has(id) == period.has(scenes[id].date) }
  claim every j in 0..result.size {
    every i in 0..j { is_newer(scenes, result[i], result[j]) }
  }

  var ids = List<Size>()
  for id in reverse 0..scenes.size {
    invariant every j in 0..ids.size {
      every i in 0..j { ids[i] > ids[j] }
    }

    if period.has(scenes[id].date) { ids.push(id) }
  }

  ids.sort_by_int(id => -scenes[id].date.day_number())
  ids
}

spec fn is_newer(scenes: [Scene], a: Int, b: Int) -> Bool {
  0 <= a < scenes.size
    and 0 <= b < scenes.size
    and (scenes[a].date.day_number() > scenes[b].date.day_number()
      or (scenes[a].date.day_number() == scenes[b].date.day_number() and a > b))
}

// A block that still has missing cells. `start` is its offset in its tile, and `slot` says which of
// the mosaic's sets of cells is its own.
data Hole { x: u32, y: u32, start: u32, slot: u32, turn: curve.Four }
  where x % 64 == 0 and y % 64 == 0

// Some wanted ground in one tile, from which scenes are subtracted one at a time. The holes are in
// the curve's order.
pub type Mosaic { holes: List<Hole> = [], missing: List<Chips> = [] }

pub fn Mosaic.new() -> Mosaic { Mosaic {} }

pub fn Mosaic.is_complete(self) -> Bool { @holes.is_empty() }

// Adds wanted cells, in a block that comes after all those so far.
pub fn Mosaic.want(edit self, block: Square, cells: Chips) {
  start = patch.offset_in_tile(block.start)
  @holes.push(Hole {
    x: u32(block.x),
    y: u32(block.y),
    start,
    slot: u32(@missing.size),
    turn: u8(block.turn),
  })

  @missing.push(cells)
}

// Lists the offsets of the blocks that a scene with these bounds could supply something in.
pub fn Mosaic.list_wanted(self, bounds: Rect, edit wanted: List<u32>) {
  wanted.grow_to(@holes.size, 0)
  var count = 0
  for hole in @holes {
    wanted[count] = hole.start
    is_across = (bounds.x - blocks.side < hole.x) & (hole.x < bounds.right())
    is_down = (bounds.y - blocks.side < hole.y) & (hole.y < bounds.bottom())
    count += Int(is_across & is_down)
  }

  wanted.truncate(count)
}

// Gives a scene all of its clear cells that are still missing, by calling `supply` for each block
// in which there are some. The edges are those of its ranges, in order.
pub simd fn Mosaic.subtract(edit self, edges: [u32], supply: fn(Coordinate, Coordinate, Chips)) {
  var next: Size = 0, kept = 0
  for i in 0..@holes.size {
    hole = @holes[i]
    while next < edges.size and edges[next] <= hole.start {
      next += count_up_to(edges[next..], hole.start)
    }

    var has_missing = true
    if next < edges.size and (next & 1 == 1 or edges[next] < Int(hole.start) + blocks.cell_count) {
      edit missing = @missing[hole.slot]
      var cells = blocks.of_edges(hole.turn, hole.start, edges, edit next)
      take_clear(edit missing, edit cells)
      has_missing = blocks.has_any(missing)
      if blocks.has_any(cells) { supply(hole.x, hole.y, cells) }
    }

    @holes[kept] = hole
    kept += Int(has_missing)
  }

  @holes.truncate(kept)
}

// Counts the edges that are at or before an offset, but looks at no more than the first 64.
inline fn count_up_to(edges: [u32], offset: u32) -> Size {
  if edges.size < 64 { return edges.count(edge => edge <= offset) }
  masks.bitmask_x64(k => edges[k] <= offset).count_ones()
}

// Removes the clear cells from the missing ones, and leaves just those that were removed.
inline fn take_clear(edit missing: Chips, edit clear: Chips) {
  claim every k in 0..64 { clear[k] == (old clear)[k] & (old missing)[k] }

  // No cell is lost or made up, and none is both supplied and still missing.
  claim every k in 0..64 {
    clear[k] | missing[k] == (old missing)[k] and clear[k] & missing[k] == 0
  }

  for k in 0..64 {
    clear[k] &= missing[k]
    missing[k] ^= clear[k]
  }
}

// Passes on the cells that no scene supplied, which leaves the mosaic ready for other ground.
pub fn Mosaic.finish(edit self, never_seen: fn(Coordinate, Coordinate, Chips)) {
  for hole in @holes { never_seen(hole.x, hole.y, @missing[hole.slot]) }
  @holes.clear()
  @missing.clear()
}
