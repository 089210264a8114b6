// Assembles the newest clear view of an area from an index.
//
// Each tile is a job of its own. So tiles run side by side, a scene is only subtracted from ground
// that's near it, and no older scene is read for a tile once that's complete.
import cores
import time { Date }
import ./catalog { Name, Scene, Stored }
import ./cells { Cells, Position }
import ./grid { Rect }
import ./index
import ./mosaic { Mosaic, Period }
import ./patch { Tile }

// `bounds` is a rectangle around all of the cells.
pub data Area { cells: Cells, bounds: Rect }

pub data Supply { name: Name, date: Date, cells: Cells }

// The supplies are newest first.
pub type View { pub readonly supplies: List<Supply>, pub readonly missing: Cells }

data Layer { rank: Size, stored: Stored }

// A stretch of the curve, and its patches, newest first. It's either one tile, or has no patches.
data Job { start: Position, end: Position, layers: List<Layer> }

// Returns jobs that cover the whole curve, in order.
fn plan(scenes: [Scene], ranked: [Size], area: Area) -> List<Job> {
  var by_tile = Map<Tile, List<Layer>>()
  for rank, id in ranked {
    if not scenes[id].bounds.overlaps(area.bounds) { continue }
    for stored in scenes[id].patches {
      tile = stored.patch.tile
      if area.cells.meets(patch.tile_start(tile), patch.tile_end(tile)) {
        by_tile.get_or_insert(tile, []).push(Layer { rank, stored })
      }
    }
  }

  var jobs = List<Job>(), planned: Position = 0
  for tile in by_tile.keys().sorted() {
    start = patch.tile_start(tile)
    if planned < start { jobs.push(Job { start: planned, end: start, layers: [] }) }
    planned = patch.tile_end(tile)
    jobs.push(Job { start, end: planned, layers: by_tile[tile] })
  }

  if planned < cells.curve_length {
    jobs.push(Job { start: planned, end: cells.curve_length, layers: [] })
  }

  jobs
}

fn Job.run(self, area: Cells, ranges: index.Ranges) -> Mosaic {
  var pieces = Mosaic(area.within(@start, @end))
  for layer in @layers {
    if pieces.missing.is_empty() { break }
    pieces.subtract(layer.rank, ranges.read(layer.stored, pieces.missing))
  }

  pieces
}

// What the jobs have found so far.
data Gathered { by_rank: List<Cells>, missing: Cells }

fn Gathered.add(edit self, take pieces: Mosaic) {
  for part in pieces.parts { @by_rank[part.rank].append(part.cells) }
  @missing.append(pieces.missing)
}

fn Gathered.into_view(take self, scenes: [Scene], ranked: [Size]) -> View {
  Gathered { by_rank, missing } = take self
  var supplies = List<Supply>()
  for rank, cells in take by_rank {
    scene = scenes[ranked[rank]]
    if not cells.is_empty() {
      supplies.push(Supply { name: scene.name, date: scene.date, cells })
    }
  }

  View { supplies, missing }
}

pub fn find(folder: Path, area: Area, period: Period) -> View {
  scenes = index.read_catalog(folder).scenes
  ranges = index.open_ranges(folder)
  ranked = mosaic.newest_first(scenes, period)
  gathered = cores.fold(
    plan(scenes, ranked, area),
    :in_order,
    Gathered { by_rank: List.filled(ranked.size, Cells()), missing: Cells() },
    job => job.run(area.cells, ranges),
    (edit gathered, take pieces) => gathered.add(pieces),
  )

  gathered.into_view(scenes, ranked)
}
