// The ground that a customer asks for. Its shapes may overlap, and their shared cells count once.
part proofs/area

import time { Date }
import ./blocks { Chips }
import ./cells { CellRanges }
import ./curve { Square }
import ./grid { Cell, Rect }
import ./mosaic { Mosaic }
import ./outline { Outline }
import ./patch
import ./pbm { Mask }

pub type Shape = rect(Rect) | mask(Mask) | outline(Outline)

pub spec fn Shape.has(self, cell: Cell) -> Bool {
  match self {
    :rect(rect) => rect.has(cell)
    :mask(mask) => mask.has(cell)
    :outline(part) => part.has(cell)
  }
}

pub fn Shape.bounds(self) -> Rect {
  claim every cell: Cell {
    if @has(cell) { result.has(cell) }
  }

  match self {
    :rect(rect) => rect
    :mask(mask) => mask.bounds
    :outline(part) => part.bounds
  }
}

// Whether it may have a cell in a rectangle.
pub inline fn Shape.reaches(self, ground: Rect) -> Bool {
  claim every cell: Cell {
    if @has(cell) and ground.has(cell) { result }
  }

  match self {
    :rect(_) | :mask(_) => @bounds().overlaps(ground)
    :outline(part) => part.reaches(ground)
  }
}

// Whether it plainly has all of a rectangle's cells.
inline fn Shape.covers(self, ground: Rect) -> Bool {
  claim every cell: Cell {
    if result and ground.has(cell) { @has(cell) }
  }

  match self {
    :rect(rect) => rect.contains(ground)
    :mask(_) => false
    :outline(part) => part.covers(ground)
  }
}

// No scene is older than this.
pub const earliest_day = Date { year: 0, month: 1, day: 1 }

// A shape that's asked for, and has no use for a scene from before its first day.
pub data Parcel { shape: Shape, first_day: Date = earliest_day }

// Whether a scene of this date is late enough for some parcel that has the cell.
pub spec fn allows(parcels: [Parcel], date: Date, cell: Cell) -> Bool {
  opaque

  any parcel in parcels { parcel.shape.has(cell) and parcel.first_day <= date }
}

// Some of an area's shapes.
pub data Area { shapes: List<read Shape> }

pub spec fn Area.has(self, cell: Cell) -> Bool {
  any shape in @shapes { shape.has(cell) }
}

pub fn Area.of(parcels: [Parcel]) -> Area {
  claim every cell: Cell {
    result.has(cell) == any parcel in parcels { parcel.shape.has(cell) }
  }

  var area = Area { shapes: [] }
  for parcel in parcels { area.shapes.push(parcel.shape) }
  area
}

// Returns a rectangle around all of the shapes.
pub fn Area.bounds(self) -> Rect {
  require not @shapes.is_empty()
  claim every cell: Cell {
    if @has(cell) { result.has(cell) }
  }

  var bounds = @shapes[0].bounds()
  for done, shape in @shapes {
    invariant every i in 0..done { bounds.contains(@shapes[i].bounds()) }

    bounds = bounds.spanning(shape.bounds())
  }

  bounds
}

// Returns the shapes that reach a square.
fn Area.near(self, square: Square) -> Area {
  claim every cell: Cell {
    if square.has(cell) { result.has(cell) == @has(cell) }
  }

  Area { shapes: @shapes.filter(shape => shape.reaches(square.rect())) }
}

// The tiles to look for its scenes in. Outlines may be in few of those between them, as a long
// diagonal is. Rectangles and masks just go by their bounds, which is quicker if there are many.
pub fn Area.tiles(self) -> CellRanges {
  claim every cell: Cell {
    if @has(cell) { result.holds(curve.number(cell)) }
  }

  var tiles = CellRanges()
  if @shapes.any(shape => shape is :outline(_)) {
    @add_tiles(curve.whole_grid, edit tiles)
  } else {
    around = Shape.rect(@bounds().aligned(1 << patch.tile_level))
    Area { shapes: [around] }.add_tiles(curve.whole_grid, edit tiles)
  }

  tiles
}

fn Area.add_tiles(self, square: Square, edit tiles: CellRanges) {
  proved require square.is_on_curve()
  claim every at: Int {
    if (old tiles).holds(at) { tiles.holds(at) }
  }

  claim every cell: Cell {
    if @has(cell) and square.has(cell) { tiles.holds(curve.number(cell)) }
  }

  if @shapes.is_empty() { return }
  if square.level <= patch.tile_level or @shapes.any(shape => shape.covers(square.rect())) {
    return tiles.push(square.start, square.end())
  }

  for step in 0..4 {
    invariant every cell: Cell {
      if @has(cell) and square.has(cell) and square.step_of(cell) < step {
        tiles.holds(curve.number(cell))
      }
    }

    quarter = square.quarter(step)
    proof curve.quarter_is_on_curve(square, step)
    if @shapes.size > 1 {
      @near(quarter).add_tiles(quarter, edit tiles)
    } else if @shapes[0].reaches(quarter.rect()) {
      @add_tiles(quarter, edit tiles)
    }
  }
}

// If all of the area that's in a square is a rectangle that one shape covers, returns that part.
pub fn Area.sole_rect(self, square: Square) -> Rect? {
  claim if result is some(part) {
    every cell: Cell { part.has(cell) == (@has(cell) and square.has(cell)) }
  }

  part = try @bounds().shared_with(square.rect())
  if @shapes.any(shape => shape.covers(part)) { part } else { none }
}

// Has a mosaic want the area's cells in a square, which comes after all that it wants so far.
pub fn Area.want(self, square: Square, edit wanted: Mosaic) {
  proved require is_next(square, wanted)
  claim wanted.ends_by(end_in_tile(square))
  claim every cell: Cell {
    wanted.lacks(cell) == ((old wanted).lacks(cell) or (square.has(cell) and @has(cell)))
  }

  ground = square.rect()
  if @shapes.any(shape => shape.covers(ground)) { return want_all(square, edit wanted) }

  if square.level == blocks.level { return @want_block(square, edit wanted) }
  for step in 0..4 {
    invariant wanted.ends_by(patch.offset_in_tile(square.start) + (step << (2 * square.level - 2)))
    invariant every cell: Cell {
      wanted.lacks(cell)
        == ((old wanted).lacks(cell)
          or (square.has(cell) and square.step_of(cell) < step and @has(cell)))
    }

    quarter = square.quarter(step)
    proof quarter_in_tile(square, step, quarter)
    if @shapes.size > 1 {
      @near(quarter).want(quarter, edit wanted)
    } else if @shapes.any(shape => shape.reaches(quarter.rect())) {
      @want(quarter, edit wanted)
    }
  }
}

fn want_all(square: Square, edit wanted: Mosaic) {
  proved require is_next(square, wanted)
  claim wanted.ends_by(end_in_tile(square))
  claim every cell: Cell {
    wanted.lacks(cell) == ((old wanted).lacks(cell) or square.has(cell))
  }

  if square.level == blocks.level { return wanted.want(square, blocks.full) }
  for step in 0..4 {
    invariant wanted.ends_by(patch.offset_in_tile(square.start) + (step << (2 * square.level - 2)))
    invariant every cell: Cell {
      wanted.lacks(cell)
        == ((old wanted).lacks(cell) or (square.has(cell) and square.step_of(cell) < step))
    }

    quarter = square.quarter(step)
    proof quarter_in_tile(square, step, quarter)
    want_all(quarter, edit wanted)
  }
}

fn Area.want_block(self, block: Square, edit wanted: Mosaic) {
  proved require is_next(block, wanted) and block.level == blocks.level
  claim wanted.ends_by(end_in_tile(block))
  claim every cell: Cell {
    wanted.lacks(cell) == ((old wanted).lacks(cell) or (block.has(cell) and @has(cell)))
  }

  proof blocks.is_block(block)
  chips = @cells_in(block)
  if blocks.has_any(chips) { wanted.want(block, chips) }
}

simd fn Area.cells_in(self, block: Square) -> Chips {
  claim every cell: Cell {
    if blocks.is_in(block.x, block.y, cell) { blocks.in_chips(result, cell) == @has(cell) }
  }

  var rows = blocks.empty
  for done, shape in @shapes {
    invariant every cell: Cell {
      if blocks.is_in(block.x, block.y, cell) {
        blocks.in_rows(rows, cell) == any i in 0..done { @shapes[i].has(cell) }
      }
    }

    match shape {
      :rect(rect) => blocks.add_rect(edit rows, block, rect)
      :mask(mask) => blocks.add_mask(edit rows, block, mask)
      :outline(part) => part.add_to(edit rows, block)
    }
  }

  blocks.regroup(rows)
}

spec fn is_next(square: Square, wanted: Mosaic) -> Bool {
  square.is_on_curve()
    and blocks.level <= square.level <= patch.tile_level
    and wanted.ends_by(patch.offset_in_tile(square.start))
}

pub spec fn end_in_tile(square: Square) -> Int {
  patch.offset_in_tile(square.start) + (1 << (2 * square.level))
}
