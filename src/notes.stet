// Keeps what a job gives to each scene, in as much detail as the request prints.
import ./blocks { Chips }
import ./grid { Coordinate, Rect }
import ./lattice { Lattice, Sample, Sampler }
import ./ledger { Ledger }
import ./links
import ./sheet { Cuts, Open, Sheet }

// What a request needs besides each scene's count of cells.
pub type Detail = counts | samples(Lattice) | rects

pub data Findings {
  ledger: Ledger = Ledger(),
  samples: List<Sample> = [],
  cuts: Cuts = Cuts {},
  open: List<Open> = [],
}

// What a job has found, and the sampler and the sheets that it only needs while it runs.
pub data Notes {
  found: Findings = Findings {},
  sampler: Sampler = Sampler(),
  sheets: List<Sheet> = List.filled(4, Sheet()),
}

pub spec fn Notes.parts(self) -> [ledger.Part] { @found.ledger.parts }

pub fn sheet_at(x: Coordinate, y: Coordinate) -> Int {
  2 * (y / links.side % 2) + x / links.side % 2
}

pub fn Notes.add(
  edit self,
  detail: Detail,
  rank: Size,
  x: Coordinate,
  y: Coordinate,
  cells: Chips,
) {
  proved require x % blocks.side == 0 and y % blocks.side == 0
  claim ledger.has_gained(@parts(), (old self).parts(), rank, :block(x, y, cells))

  // The cells that are counted are the ones that are cut into rectangles.
  claim if detail is :rects { Sheet.add(rank: rank, x: x, y: y, cells: cells) called }

  @found.ledger.add_block(rank, x, y, cells)
  match detail {
    :counts => {}
    :samples(marks) => {
      block = Rect { x, y, width: blocks.side, height: blocks.side }
      @sampler.add(marks, rank, block, cells, edit @found.samples)
    }
    :rects => @sheets[sheet_at(x, y)].add(rank, x, y, cells)
  }
}

// Adds all of a rectangle, which is left open and marked with the job's number.
pub fn Notes.add_rect(edit self, detail: Detail, rank: Size, rect: Rect, job: Size) {
  claim ledger.has_gained(@parts(), (old self).parts(), rank, :rect(rect))
  claim if detail is :rects { Cuts.add_lone(rect: rect, rank: rank) called }

  @found.ledger.add_rect(rank, rect)
  match detail {
    :counts => {}
    :samples(marks) => @sampler.add(marks, rank, rect, blocks.full, edit @found.samples)
    :rects => @found.open.push(@found.cuts.add_lone(rect, rank, job))
  }
}
