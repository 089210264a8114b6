// Keeps what a job gives to each scene, in as much detail as the request prints.
import ./blocks { Chips }
import ./grid { Coordinate, Rect }
import ./ledger { Ledger }
import ./links
import ./sheet { Cuts, Open, Sheet }

// The cells at each of these columns in each of these rows. Both are in order.
pub data Lattice { xs: List<Coordinate>, ys: List<Coordinate> }

// What a request needs besides each scene's count of cells.
pub type Detail = counts | samples(Lattice) | rects

// The scene that supplies a cell of the lattice.
pub data Sample { column: Size, row: Size, rank: Size }

pub data Findings {
  ledger: Ledger = Ledger(),
  samples: List<Sample> = [],
  cuts: Cuts = Cuts {},
  open: List<Open> = [],
}

// Notes a scene as the source of each cell of the lattice that's in a rectangle and passes a test.
fn Findings.sample(edit self, lattice: Lattice, rank: Size, rect: Rect, has: fn(Int, Int) -> Bool) {
  for row in lattice.ys.partition_point(y => y < rect.y)..lattice.ys.size {
    if lattice.ys[row] >= rect.bottom() { return }
    for column in lattice.xs.partition_point(x => x < rect.x)..lattice.xs.size {
      if lattice.xs[column] >= rect.right() { break }
      if has(lattice.xs[column], lattice.ys[row]) { @samples.push(Sample { column, row, rank }) }
    }
  }
}

// What a job has found, and the sheets that it's filling.
pub data Notes { found: Findings = Findings {}, sheets: List<Sheet> = List.filled(4, Sheet()) }

pub spec fn Notes.parts(self) -> [ledger.Part] { @found.ledger.parts }

pub fn sheet_at(x: Coordinate, y: Coordinate) -> Int {
  2 * (y / links.side % 2) + x / links.side % 2
}

pub fn Notes.add(
  edit self,
  detail: Detail,
  rank: Size,
  x: Coordinate,
  y: Coordinate,
  cells: Chips,
) {
  proved require x % blocks.side == 0 and y % blocks.side == 0
  claim ledger.has_gained(@parts(), (old self).parts(), rank, :block(x, y, cells))

  // The cells that are counted are the ones that are cut into rectangles.
  claim if detail is :rects { Sheet.add(rank: rank, x: x, y: y, cells: cells) called }

  @found.ledger.add_block(rank, x, y, cells)
  match detail {
    :counts => {}
    :samples(lattice) => {
      block = Rect { x, y, width: blocks.side, height: blocks.side }
      @found.sample(lattice, rank, block, (column, row) => blocks.has(cells, column - x, row - y))
    }
    :rects => @sheets[sheet_at(x, y)].add(rank, x, y, cells)
  }
}

// Adds all of a rectangle, which is left open and marked with the job's number.
pub fn Notes.add_rect(edit self, detail: Detail, rank: Size, rect: Rect, job: Size) {
  claim ledger.has_gained(@parts(), (old self).parts(), rank, :rect(rect))
  claim if detail is :rects { Cuts.add_lone(rect: rect, rank: rank) called }

  @found.ledger.add_rect(rank, rect)
  match detail {
    :counts => {}
    :samples(lattice) => @found.sample(lattice, rank, rect, (_, _) => true)
    :rects => @found.open.push(@found.cuts.add_lone(rect, rank, job))
  }
}
