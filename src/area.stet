// The ground that a customer asks for. Its shapes may overlap, and their shared cells count once.
import ./blocks { Chips }
import ./curve { Square }
import ./grid { Cell, Rect }
import ./pbm { Mask }

pub type Shape = rect(Rect) | mask(Mask)

pub spec fn Shape.has(self, cell: Cell) -> Bool {
  match self {
    :rect(rect) => rect.has(cell)
    :mask(mask) => mask.has(cell)
  }
}

pub fn Shape.bounds(self) -> Rect {
  claim every cell: Cell {
    if @has(cell) { result.has(cell) }
  }

  match self {
    :rect(rect) => rect
    :mask(mask) => mask.bounds
  }
}

// Some of an area's shapes.
pub data Area { shapes: List<read Shape> }

pub spec fn Area.has(self, cell: Cell) -> Bool {
  any shape in @shapes { shape.has(cell) }
}

pub fn Area.of(shapes: [Shape]) -> Area {
  claim every cell: Cell {
    result.has(cell) == any shape in shapes { shape.has(cell) }
  }

  var area = Area { shapes: [] }
  for shape in shapes { area.shapes.push(shape) }
  area
}

// Returns a rectangle around all of the shapes.
pub fn Area.bounds(self) -> Rect {
  require not @shapes.is_empty()
  claim every cell: Cell {
    if @has(cell) { result.has(cell) }
  }

  var bounds = @shapes[0].bounds()
  for done, shape in @shapes {
    invariant every i in 0..done { bounds.contains(@shapes[i].bounds()) }

    bounds = bounds.spanning(shape.bounds())
  }

  bounds
}

// Returns the shapes that reach a square.
fn Area.near(self, square: Square) -> Area {
  claim every cell: Cell {
    if square.has(cell) { result.has(cell) == @has(cell) }
  }

  Area { shapes: @shapes.filter(shape => shape.bounds().overlaps(square.rect())) }
}

// If all of the area that's in a square belongs to one of its rectangles, returns that part.
pub fn Area.sole_rect(self, square: Square) -> Rect? {
  claim if result is some(part) {
    every cell: Cell { part.has(cell) == (@has(cell) and square.has(cell)) }
  }

  part = try @bounds().shared_with(square.rect())
  if @shapes.any(shape => shape is :rect(rect) and rect.contains(part)) { part } else { none }
}

// Calls `visit` on each block of a square that has some of the area, in the curve's order.
pub fn Area.each_block(self, square: Square, visit: fn(Square, Chips)) {
  ground = square.rect()
  if @shapes.any(shape => shape is :rect(rect) and rect.contains(ground)) {
    return each_full_block(square, visit)
  }

  if square.level == blocks.level { return @visit_block(square, visit) }
  for step in 0..4 {
    quarter = square.quarter(step)
    if @shapes.size > 1 {
      @near(quarter).each_block(quarter, visit)
    } else if @shapes.any(shape => shape.bounds().overlaps(quarter.rect())) {
      @each_block(quarter, visit)
    }
  }
}

fn each_full_block(square: Square, visit: fn(Square, Chips)) {
  if square.level == blocks.level { return visit(square, blocks.full) }
  for step in 0..4 { each_full_block(square.quarter(step), visit) }
}

fn Area.visit_block(self, block: Square, visit: fn(Square, Chips)) {
  chips = @cells_in(block)
  if blocks.has_any(chips) { visit(block, chips) }
}

simd fn Area.cells_in(self, block: Square) -> Chips {
  claim every cell: Cell {
    if blocks.is_in(block.x, block.y, cell) { blocks.in_chips(result, cell) == @has(cell) }
  }

  var rows = blocks.empty
  for done, shape in @shapes {
    invariant every cell: Cell {
      if blocks.is_in(block.x, block.y, cell) {
        blocks.in_rows(rows, cell) == any i in 0..done { @shapes[i].has(cell) }
      }
    }

    match shape {
      :rect(rect) => blocks.add_rect(edit rows, block, rect)
      :mask(mask) => blocks.add_mask(edit rows, block, mask)
    }
  }

  blocks.regroup(rows)
}
