// Divides a map's ground among its marks, and chooses the cell that each one shows.
import ./blocks { Chips }
import ./grid { Length, Rect }

// Each mark stands for this many cells across and down, or fewer along the east and south sides.
pub data Lattice { bounds: Rect, width: Length, height: Length }

const max_columns = 72

// The marks of a map of this ground.
pub fn Lattice.over(bounds: Rect) -> Lattice {
  width = max(bounds.width, bounds.height).ceil_div(max_columns)

  // A character is about twice as tall as it's wide.
  Lattice { bounds, width, height: if width == 1 { 1 } else { 2 * width } }
}

pub fn Lattice.column_count(self) -> Size { @bounds.width.ceil_div(@width) }
fn Lattice.mark_count(self) -> Size { @column_count() * @bounds.height.ceil_div(@height) }

// The scene that supplies one of a mark's cells. Marks are numbered along each row in turn, and
// `place` is the cell's place in line to be shown.
pub data Sample { mark: Size, place: Size, rank: Size }

// The middle cell comes first. The others go from north to south, and in a row from west to east.
const middle_place = 0
fn place_of(x: Int, y: Int) -> Size { 1 + y * grid.side + x }

// Says where each mark's best sample so far is in a list, which has to be the same for every call.
// It's apart from the list, since it has room for the whole map and a job reaches only a few marks.
pub type Sampler { by_mark: List<u32?> = [] }

pub fn Sampler.new() -> Sampler { Sampler {} }

// A mark shows the cell with the lowest place.
inline fn Sampler.would_show(self, mark: Size, place: Size, samples: [Sample]) -> Bool {
  best = @by_mark[mark] else return true
  place < samples[best].place
}

inline fn Sampler.offer(edit self, sample: Sample, edit kept: List<Sample>) {
  if not @would_show(sample.mark, sample.place, kept) { return }
  if @by_mark[sample.mark] is some(best) {
    kept[best] = sample
  } else {
    @by_mark[sample.mark] = u32(kept.size)
    kept.push(sample)
  }
}

// Returns each mark's character, which is a space if it has no sample. The samples may be in any
// order, and come from several jobs.
pub fn Lattice.draw(self, samples: [Sample], character_of_rank: fn(Size) -> u8) -> List<u8> {
  var marks = List.filled(@mark_count(), u8(' '))
  var sampler = Sampler { by_mark: List.filled(marks.size, none) }
  for i, sample in samples {
    if not sampler.would_show(sample.mark, sample.place, samples) { continue }
    sampler.by_mark[sample.mark] = u32(i)
    marks[sample.mark] = character_of_rank(sample.rank)
  }

  marks
}

// Samples the cells that a scene supplies in a rectangle, and keeps the best for each mark. `cells`
// says which cells those are, in each block that the rectangle reaches. It has to be full if
// there's more than one.
pub fn Sampler.add(
  edit self,
  lattice: Lattice,
  rank: Size,
  rect: Rect,
  cells: Chips,
  edit kept: List<Sample>,
) {
  Lattice { bounds, width, height } = lattice
  column_count = lattice.column_count()
  @by_mark.grow_to(lattice.mark_count(), none)

  ground = rect.shared_with(bounds) else panic("the map has all of the area")
  (first_column, end_column) =
    ((ground.x - bounds.x) / width, (ground.right() - bounds.x).ceil_div(width))
  for row in (ground.y - bounds.y) / height..(ground.bottom() - bounds.y).ceil_div(height) {
    down = span(bounds.y + row * height, height, bounds.bottom(), ground.y, ground.bottom())
    for column in first_column..end_column {
      across = span(bounds.x + column * width, width, bounds.right(), ground.x, ground.right())
      mark = row * column_count + column
      if across.has_middle()
          and down.has_middle()
          and blocks.has(cells, across.middle & 63, down.middle & 63) {
        @offer(Sample { mark, place: middle_place, rank }, edit kept)
      } else if @would_show(mark, place_of(across.start, down.start), kept)
          and first_place(cells, across, down) is some(place) {
        @offer(Sample { mark, place, rank }, edit kept)
      }
    }
  }
}

// The place of the northernmost cell in some columns and rows, and of several the westernmost.
inline fn first_place(cells: Chips, across: Span, down: Span) -> Size? {
  // Columns only span several blocks if those are full, and then the first has the westernmost
  // cell. A mark can be thousands of blocks wide, so the rest aren't looked at.
  east = min(across.end, across.start + blocks.side)
  for y in down.start & ~7..down.end by 8 {
    rows = down.bits_from(y, 8)
    var first: Size? = none
    for x in across.start & ~7..east by 8 {
      columns = across.bits_from(x, 1) *% 0x0101_0101_0101_0101  // The same in all eight rows.
      chip = blocks.chip_at(cells, x, y) & rows & columns
      if chip == 0 { continue }
      place = place_of(x + chip.trailing_zeros() % 8, y + chip.trailing_zeros() / 8)
      first = min(first else place, place)
    }

    if first is not none { return first }
  }

  none
}

// Those of a mark's columns or rows that are being sampled, and its middle one, which may not be.
data Span { start: Int, end: Int, middle: Int }

inline fn span(start: Int, size: Length, map_end: Int, from: Int, to: Int) -> Span {
  end = min(start + size, map_end)
  Span { start: max(start, from), end: min(end, to), middle: (start + end) / 2 }
}

inline fn Span.has_middle(self) -> Bool { @start <= @middle < @end }

// Which of a chip's eight columns or rows it has, with this many bits for each.
inline fn Span.bits_from(self, first: Int, size: Int) -> u64 {
  (from, to) = (max(@start - first, 0), min(@end - first, 8))
  u64.max_value() >> (64 - size * (to - from)) << (size * from)
}
