// Divides a map's ground among its marks, and chooses the cell that each one shows.
import ./grid { Cell, Length, Rect }

// Each mark stands for this many cells across and down, or fewer along the east and south sides.
pub data Lattice { bounds: Rect, width: Length, height: Length }

pub fn Lattice.column_count(self) -> Size { @bounds.width.ceil_div(@width) }
pub fn Lattice.row_count(self) -> Size { @bounds.height.ceil_div(@height) }

// The scene that supplies one of a mark's cells. The mark shows the sample with the lowest `place`.
pub data Sample { mark: Size, place: Size, rank: Size }

// The middle cell comes first. The others go from north to south, and in a row from west to east.
const middle_place = 0
fn place_of(x: Int, y: Int) -> Size { 1 + y * grid.side + x }

// The best sample so far for each mark that has one. Marks are numbered along each row in turn.
pub type Sampler { samples: List<Sample> = [], by_mark: List<u32?> = [] }

pub fn Sampler.new() -> Sampler { Sampler {} }
pub fn Sampler.into_samples(take self) -> List<Sample> { @samples }

// Samples the cells that a scene supplies in a rectangle. `first_in` returns the northernmost of
// those that are in a part of it, and of several the westernmost.
pub fn Sampler.add(
  edit self,
  lattice: Lattice,
  rank: Size,
  rect: Rect,
  has: fn(Int, Int) -> Bool,
  first_in: fn(Rect) -> Cell?,
) {
  Lattice { bounds, width, height } = lattice
  column_count = lattice.column_count()
  @by_mark.grow_to(column_count * lattice.row_count(), none)

  ground = rect.shared_with(bounds) else panic("the map has all of the area")
  (first_column, end_column) =
    ((ground.x - bounds.x) / width, (ground.right() - bounds.x).ceil_div(width))
  for row in (ground.y - bounds.y) / height..(ground.bottom() - bounds.y).ceil_div(height) {
    (top, middle_y, bottom) = span(bounds.y + row * height, height, bounds.bottom())
    for column in first_column..end_column {
      (left, middle_x, right) = span(bounds.x + column * width, width, bounds.right())
      mark = row * column_count + column
      if ground.contains(Rect { x: middle_x, y: middle_y, width: 1, height: 1 })
          and has(middle_x, middle_y) {
        @keep(Sample { mark, place: middle_place, rank })
        continue
      }

      (x, y) = (max(left, ground.x), max(top, ground.y))
      if not @would_show(mark, place_of(x, y)) { continue }
      part = Rect {
        x,
        y,
        width: min(right, ground.right()) - x,
        height: min(bottom, ground.bottom()) - y,
      }

      if first_in(part) is some(cell) {
        @keep(Sample { mark, place: place_of(cell.x, cell.y), rank })
      }
    }
  }
}

// Where a mark's columns or rows start, their middle one, and where they end.
fn span(start: Int, size: Length, limit: Int) -> (Int, Int, Int) {
  end = min(start + size, limit)
  (start, (start + end) / 2, end)
}

fn Sampler.would_show(self, mark: Size, place: Size) -> Bool {
  i = @by_mark[mark] else return true
  place < @samples[i].place
}

fn Sampler.keep(edit self, sample: Sample) {
  if @by_mark[sample.mark] is some(i) {
    if sample.place < @samples[i].place { @samples[i] = sample }
  } else {
    @by_mark[sample.mark] = u32(@samples.size)
    @samples.push(sample)
  }
}
