// Divides a map's ground among its marks, and chooses the cell that each one shows.
import ./blocks { Chips }
import ./grid { Length, Rect }

// Each mark stands for this many cells across and down, or fewer along the east and south sides.
pub data Lattice { bounds: Rect, width: Length, height: Length }

pub fn Lattice.column_count(self) -> Size { @bounds.width.ceil_div(@width) }
pub fn Lattice.row_count(self) -> Size { @bounds.height.ceil_div(@height) }

// The scene that supplies one of a mark's cells. The mark shows the sample with the lowest `place`.
pub data Sample { mark: Size, place: Size, rank: Size }

// The middle cell comes first. The others go from north to south, and in a row from west to east.
const middle_place = 0
fn place_of(x: Int, y: Int) -> Size { 1 + y * grid.side + x }

// The best sample so far for each mark that has one. Marks are numbered along each row in turn.
pub type Sampler { samples: List<Sample> = [], by_mark: List<u32?> = [] }

pub fn Sampler.new() -> Sampler { Sampler {} }
pub fn Sampler.into_samples(take self) -> List<Sample> { @samples }

// Samples the cells that a scene supplies in a rectangle. `cells` says which those are, in each
// block that the rectangle reaches. It has to be full if there's more than one.
pub fn Sampler.add(edit self, lattice: Lattice, rank: Size, rect: Rect, cells: Chips) {
  Lattice { bounds, width, height } = lattice
  column_count = lattice.column_count()
  @by_mark.grow_to(column_count * lattice.row_count(), none)

  ground = rect.shared_with(bounds) else panic("the map has all of the area")
  (first_column, end_column) =
    ((ground.x - bounds.x) / width, (ground.right() - bounds.x).ceil_div(width))
  for row in (ground.y - bounds.y) / height..(ground.bottom() - bounds.y).ceil_div(height) {
    down = span(bounds.y + row * height, height, bounds.bottom(), ground.y, ground.bottom())
    for column in first_column..end_column {
      across = span(bounds.x + column * width, width, bounds.right(), ground.x, ground.right())
      mark = row * column_count + column
      if across.has_middle()
          and down.has_middle()
          and blocks.has(cells, across.middle & 63, down.middle & 63) {
        @keep(Sample { mark, place: middle_place, rank })
      } else if @would_show(mark, place_of(across.start, down.start))
          and first_place(cells, across, down) is some(place) {
        @keep(Sample { mark, place, rank })
      }
    }
  }
}

// The place of the northernmost cell in some columns and rows, and of several the westernmost.
inline fn first_place(cells: Chips, across: Span, down: Span) -> Size? {
  for y in down.start & ~7..down.end by 8 {
    rows = down.bits_from(y, 8)
    var first: Size? = none
    for x in across.start & ~7..min(across.end, across.start + blocks.side) by 8 {
      chip =
        cells[(y & 56) + (x & 56) / 8] & rows & (across.bits_from(x, 1) *% 0x0101_0101_0101_0101)
      if chip == 0 { continue }
      place = place_of(x + chip.trailing_zeros() % 8, y + chip.trailing_zeros() / 8)
      first = min(first else place, place)
    }

    if first is not none { return first }
  }

  none
}

// Those of a mark's columns or rows that are being sampled, and its middle one, which may not be.
data Span { start: Int, end: Int, middle: Int }

inline fn span(start: Int, size: Length, map_end: Int, from: Int, to: Int) -> Span {
  end = min(start + size, map_end)
  Span { start: max(start, from), end: min(end, to), middle: (start + end) / 2 }
}

inline fn Span.has_middle(self) -> Bool { @start <= @middle < @end }

// Which of a chip's eight columns or rows it has, with this many bits for each.
inline fn Span.bits_from(self, first: Int, size: Int) -> u64 {
  (from, to) = (max(@start - first, 0), min(@end - first, 8))
  u64.max_value() >> (64 - size * (to - from)) << (size * from)
}

fn Sampler.would_show(self, mark: Size, place: Size) -> Bool {
  i = @by_mark[mark] else return true
  place < @samples[i].place
}

inline fn Sampler.keep(edit self, sample: Sample) {
  if @by_mark[sample.mark] is some(i) {
    if sample.place < @samples[i].place { @samples[i] = sample }
  } else {
    @by_mark[sample.mark] = u32(@samples.size)
    @samples.push(sample)
  }
}
