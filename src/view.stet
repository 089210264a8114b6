// Assembles the newest clear view of an area from an index.
//
// The area is divided into squares, usually tiles, and each is a job of its own. So squares run
// side by side, a scene is only subtracted from ground that's near it, and no older scene is read
// for a square once that's complete.
import cores
import time { Date }
import ./catalog { Name, Scene, Stored }
import ./cells { Cells }
import ./curve { Square }
import ./grid { Rect }
import ./index
import ./mosaic { Mosaic, Period }
import ./patch

// `bounds` is a rectangle around all of the cells.
pub data Area { cells: Cells, bounds: Rect }

pub data Supply { name: Name, date: Date, cells: Cells }

// The supplies are newest first.
pub type View { pub readonly supplies: List<Supply>, pub readonly missing: Cells }
  // A scene that contributes nothing is never listed.
  claim every supply in @supplies { not supply.cells.is_empty() }

// A patch, with its scene's rank and bounds.
data Layer { rank: Size, bounds: Rect, stored: Stored }

fn Layer.reaches(self, square: Square) -> Bool {
  tile = @stored.patch.tile
  patch.tile_start(tile) < square.end()
    and square.start < patch.tile_end(tile)
    and @bounds.overlaps(square.rect())
}

// A square, and the layers that reach it, newest first.
data Job { square: Square, layers: List<Layer> }

const max_small_layers = 32

// Each subtraction goes through all that's missing in the square. So a square is quartered if it
// has several tiles, or many scenes that each cover only a little of it.
fn Job.is_too_large(self) -> Bool {
  if @square.level > patch.tile_level { return not @layers.is_empty() }
  quarter_size = (@square.end() - @square.start) / 4
  @layers.count(layer => layer.bounds.width * layer.bounds.height < quarter_size) > max_small_layers
}

// Returns jobs that cover the area, in the curve's order.
fn plan(scenes: [Scene], ranked: [Size], area: Area) -> List<Job> {
  var layers = List<Layer>(), jobs = List<Job>()
  for rank, id in ranked {
    bounds = scenes[id].bounds
    for stored in scenes[id].patches { layers.push(Layer { rank, bounds, stored }) }
  }

  divide(Job { square: curve.whole_grid, layers }, area.cells, edit jobs)
  jobs
}

fn divide(take job: Job, area: Cells, edit jobs: List<Job>) {
  if not job.is_too_large() { return jobs.push(job) }
  for step in 0..4 {
    square = job.square.quarter(step)
    if not area.meets(square.start, square.end()) { continue }
    divide(
      Job { square, layers: job.layers.filter(layer => layer.reaches(square)) },
      area,
      edit jobs,
    )
  }
}

fn Job.run(self, area: Cells, ranges: index.Ranges) -> Mosaic {
  // The mosaic accounts for all of the area that's in this square, and nothing else.
  claim if succeeds {
    every cell: Int {
      result.wanted.holds(cell) == (area.holds(cell) and @square.start <= cell < @square.end())
    }
  }

  var pieces = Mosaic(area.within(@square.start, @square.end()))
  for layer in @layers {
    if pieces.missing.is_empty() { break }
    pieces.subtract(layer.rank, ranges.read(layer.stored, pieces.missing))
  }

  pieces
}

// What the jobs have found so far.
data Gathered { by_rank: List<Cells>, missing: Cells }

fn Gathered.add(edit self, pieces: Mosaic) {
  // Each scene gains just its own parts, and just the missing cells become missing.
  claim @by_rank.size == old @by_rank.size
  claim every rank in 0..@by_rank.size {
    every cell: Int {
      @by_rank[rank].holds(cell)
        == ((old @by_rank)[rank].holds(cell)
          or any part in pieces.parts { part.rank == rank and part.cells.holds(cell) })
    }
  }

  claim every cell: Int {
    @missing.holds(cell) == ((old @missing).holds(cell) or pieces.missing.holds(cell))
  }

  for part in pieces.parts {
    invariant @by_rank.size == old @by_rank.size

    @by_rank[part.rank].append(part.cells)
  }

  @missing.append(pieces.missing)
}

fn Gathered.into_view(take self, scenes: [Scene], ranked: [Size]) -> View {
  Gathered { by_rank, missing } = take self
  var supplies = List<Supply>()
  for rank, cells in take by_rank {
    scene = scenes[ranked[rank]]
    if not cells.is_empty() {
      supplies.push(Supply { name: scene.name, date: scene.date, cells })
    }
  }

  View { supplies, missing }
}

pub fn find(folder: Path, area: Area, period: Period) -> View {
  contents = index.read_catalog(folder)
  ranges = index.open_ranges(folder)
  scenes = ranges.scenes_over(contents, area.bounds)
  ranked = mosaic.newest_first(scenes, period)
  gathered = cores.fold(
    plan(scenes, ranked, area),
    :in_order,
    Gathered { by_rank: List.filled(ranked.size, Cells()), missing: Cells() },
    job => job.run(area.cells, ranges),
    (edit gathered, take pieces) => gathered.add(pieces),
  )

  gathered.into_view(scenes, ranked)
}
