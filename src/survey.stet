// Works out the view of one square, as one core's job.
//
// A square is quartered until it's small enough for its bits to stay in the core's cache. So a
// scene is only subtracted from ground that's near it, and no older one is read once that's
// complete.
part first_days, proofs/survey

import time { Date }
import ./area { Area, Parcel }
import ./catalog { Stored }
import ./curve { Level, Square }
import ./grid { Cell, Rect }
import ./index
import ./ledger { Ledger, Part }
import ./links
import ./mosaic { CellBits, Mosaic }
import ./notes { Detail, Findings, Notes }
import ./patch
import ./seams
import ./sheet { Cutter }

// Scenes are subtracted from squares of this level, which have four sheets.
pub const mosaic_level = links.level + 1

// A patch, with its scene's rank, date and bounds. The newest scene has rank 0.
pub data Layer { rank: Size, date: Date, bounds: Rect, stored: Stored }

// Whether a cell is in both its tile and its scene's bounds.
spec fn Layer.may_have(self, cell: Cell) -> Bool {
  patch.tile_of(cell) == @stored.patch.tile and @bounds.has(cell)
}

fn Layer.reaches(self, square: Square) -> Bool {
  claim if result { @meets_tile_of(square) }
  claim every cell: Cell {
    if square.is_on_curve() and square.has(cell) and @may_have(cell) { result }
  }

  tile = @stored.patch.tile
  patch.tile_start(tile) < square.end()
    and square.start < patch.tile_end(tile)
    and @bounds.overlaps(square.rect())
}

// How to go about a request. It changes no cell's source.
pub data Tuning {
  tally_level: Level = grid.levels,   // For its ledgers. This one makes the fewest tallies.
  expects_long_search: Bool = false,  // Whether to plan for ground that has every layer read.
}

// Cells that no scene supplies are given `missing_rank`, which comes after every scene's.
// The layers are newest first.
pub data Request {
  ranges: read index.Ranges,
  parcels: [Parcel],
  layers: [Layer],
  detail: read Detail,
  tuning: Tuning,
  missing_rank: Size,
}

// Whether a cell is in the area.
pub spec fn Request.wants(self, cell: Cell) -> Bool {
  any parcel in @parcels { parcel.shape.has(cell) }
}

pub spec fn Request.is_newest_first(self) -> Bool {
  opaque

  (every layer in @layers { layer.rank < @missing_rank }) and every j in 0..@layers.size {
    every i in 0..j {
      @layers[i].rank <= @layers[j].rank and @layers[i].date >= @layers[j].date
    }
  }
}

// Whether a layer has a cell, and isn't too old for it.
pub spec fn Request.can_supply(self, layer: Layer, file: [u8], cell: Cell) -> Bool {
  layer.stored.has(file, cell) and area.allows(@parcels, layer.date, cell)
}

// Whether this is the rank of the newest layer that can supply a cell, or else the one for missing
// cells.
pub spec fn Request.is_source(self, file: [u8], rank: Int, cell: Cell) -> Bool {
  opaque

  (rank == @missing_rank
      or any layer in @layers { layer.rank == rank and @can_supply(layer, file, cell) })
    and every layer in @layers {
      if @can_supply(layer, file, cell) { layer.rank >= rank }
    }
}

// Whether each cell in the parts went to its source, provided that no layer has a cell outside its
// scene's bounds.
pub spec fn Request.has_sources(self, file: [u8], parts: [Part]) -> Bool {
  not @is_in_bounds(file) or every rank: Size {
    every cell: Cell {
      if ledger.gives(parts, rank, cell) { @is_source(file, rank, cell) }
    }
  }
}

pub spec fn Request.is_in_bounds(self, file: [u8]) -> Bool {
  opaque

  every layer in @layers {
    every cell: Cell {
      if layer.stored.has(file, cell) { layer.bounds.has(cell) }
    }
  }
}

// A square, with the positions of the request's parcels and layers that reach it.
pub data Job { square: Square, parcels: List<Size>, layers: List<Size> }

// Whether the job can be surveyed, and has every parcel and layer that it needs.
pub spec fn Job.is_sound(self, request: Request) -> Bool {
  @square.is_on_curve()
    and @square.level >= mosaic_level
    and request.is_newest_first()
    and are_layers_for(@layers, request.layers, @square)
    and every i in 0..request.parcels.size {
      every cell: Cell {
        if @square.has(cell) and request.parcels[i].shape.has(cell) { @parcels.has(i) }
      }
    }
}

// Whether the chosen layers are still in order, and include all that may have a cell of the square.
pub spec fn are_layers_for(chosen: [Size], layers: [Layer], square: Square) -> Bool {
  opaque

  (every i in chosen { i < layers.size and layers[i].meets_tile_of(square) })
    and (every j in 0..chosen.size {
      every i in 0..j { chosen[i] < chosen[j] }
    })
    and every i in 0..layers.size {
      every cell: Cell {
        if square.has(cell) and layers[i].may_have(cell) { chosen.has(i) }
      }
    }
}

// Whether the parts have gained each of the area's cells in a square just once, and no other cell.
pub spec fn has_covered(after: [Part], before: [Part], square: Square, request: Request) -> Bool {
  every cell: Cell {
    ledger.times(after, cell)
      == ledger.times(before, cell) + Int(square.has(cell) and request.wants(cell))
  }
}

// Narrows a job to a square inside its own. Returns none if that has none of the area.
pub fn Job.within(self, square: Square, request: Request) -> Job? {
  proved require @is_sound(request) and square.is_on_curve() and square.level >= mosaic_level
  proved require every cell: Cell {
    if square.has(cell) { @square.has(cell) }
  }

  claim match result {
    some(job) => job.square == square and job.is_sound(request)
    none => every cell: Cell { not (square.has(cell) and request.wants(cell)) }
  }

  parcels = parcels_near(@parcels, request.parcels, square.rect())
  if parcels.is_empty() { return none }
  Job { square, parcels, layers: layers_near(@layers, request.layers, proof_only(@square), square) }
}

// Narrows a job to one of its quarters. Returns none if that has none of the area.
pub fn Job.quarter(self, step: Int, request: Request) -> Job? {
  proved require @is_sound(request) and @square.level > mosaic_level and 0 <= step < 4
  claim match result {
    some(job) => job.is_sound(request) and every cell: Cell {
      job.square.has(cell) == (@square.has(cell) and @square.step_of(cell) == step)
    }
    none => every cell: Cell {
      not (@square.has(cell) and @square.step_of(cell) == step and request.wants(cell))
    }
  }

  square = @square.quarter(step)
  proof curve.quarter_is_on_curve(@square, step)
  @within(square, request)
}

// `chosen` are the layers for a square that's around this one.
fn layers_near(
  chosen: [Size],
  layers: [Layer],
  around: ProofOnly<Square>,
  square: Square,
) -> List<Size> {
  proved require are_layers_for(chosen, layers, around) and square.is_on_curve()
  proved require every cell: Cell {
    if square.has(cell) { around.has(cell) }
  }

  claim are_layers_for(result, layers, square)

  var near = List<Size>()
  for done, i in chosen {
    invariant every kept in near {
      kept < layers.size
        and layers[kept].meets_tile_of(square)
        and (done == chosen.size or kept < chosen[done])
    }

    invariant every k in 0..done {
      every cell: Cell {
        if square.has(cell) and layers[chosen[k]].may_have(cell) { near.has(chosen[k]) }
      }
    }

    if layers[i].reaches(square) { near.push(i) }
  }

  near
}

fn parcels_near(chosen: [Size], parcels: [Parcel], ground: Rect) -> List<Size> {
  claim every i in result { chosen.has(i) }
  claim every i in chosen {
    every cell: Cell {
      if i < parcels.size and parcels[i].shape.has(cell) and ground.has(cell) { result.has(i) }
    }
  }

  chosen.filter(i => parcels[i].shape.reaches(ground))
}

fn area_of(chosen: [Size], parcels: [Parcel]) -> Area {
  claim every cell: Cell {
    result.has(cell) == any i in chosen { i < parcels.size and parcels[i].shape.has(cell) }
  }

  var area = Area { shapes: [] }
  for i in chosen { area.shapes.push(parcels[i].shape) }

  area
}

// If the job's whole answer is one missing rectangle, returns it. Most of a vast area is like that.
pub fn Job.bare_rect(self, request: Request) -> Rect? {
  if @layers.is_empty() { area_of(@parcels, request.parcels).sole_rect(@square) } else { none }
}

// A job's whole result is in `notes.found`. The rest is kept from one square to the next, and is
// dropped when the job ends.
type Surveyor {
  job: Size,
  notes: Notes,
  mosaic: Mosaic = Mosaic(),
  wanted: List<u32> = [],
  reader: patch.Reader = patch.Reader(),
  cutter: Cutter = Cutter(),
}

// Whether the parts have each of the area's cells in a square just once, and no other cell.
pub spec fn has_surveyed(parts: [Part], square: Square, request: Request) -> Bool {
  opaque

  every cell: Cell {
    ledger.times(parts, cell) == Int(square.has(cell) and request.wants(cell))
  }
}

// The rectangles that it leaves open are marked with the job's `number`.
pub fn run(job: Job, number: Size, request: Request) -> Findings {
  proved require job.is_sound(request)
  claim if succeeds { has_surveyed(result.ledger.parts, job.square, request) }
  claim every file: List<u8> {
    if succeeds and request.ranges.holds(file) { request.has_sources(file, result.ledger.parts) }
  }

  blank = Findings { ledger: Ledger(request.tuning.tally_level) }
  var surveyor = Surveyor { job: number, notes: Notes { found: blank } }
  surveyor.visit(job, request)
  var found = take surveyor.notes.found
  found.open.shrink_to_fit()
  found.cuts.runs.shrink_to_fit()
  found
}

fn Surveyor.visit(edit self, job: Job, request: Request) {
  proved require job.is_sound(request) and @mosaic.is_complete()
  claim if succeeds {
    @mosaic.is_complete() and has_covered(@notes.parts(), (old @notes).parts(), job.square, request)
  }

  claim every file: List<u8> {
    if succeeds and request.ranges.holds(file) and request.has_sources(file, (old @notes).parts()) {
      request.has_sources(file, @notes.parts())
    }
  }

  if job.bare_rect(request) is some(rect) {
    proof none_has(job, request)
    return @notes.add_rect(request.detail, request.missing_rank, rect, @job)
  }

  first_open = @notes.found.open.size
  if job.square.level == mosaic_level {
    @assemble(job, request)
  } else {
    for step in 0..4 {
      invariant @mosaic.is_complete()
      invariant every cell: Cell {
        ledger.times(@notes.parts(), cell)
          == ledger.times((old @notes).parts(), cell)
            + Int(job.square.has(cell) and job.square.step_of(cell) < step and request.wants(cell))
      }

      invariant every file: List<u8> {
        if request.ranges.holds(file) and request.has_sources(file, (old @notes).parts()) {
          request.has_sources(file, @notes.parts())
        }
      }

      if job.quarter(step, request) is some(quarter) { @visit(quarter, request) }
    }
  }

  edit found = @notes.found
  seams.join(edit found.open, first_open, job.square.rect(), done => found.cuts.close(done))
}

fn Surveyor.assemble(edit self, job: Job, request: Request) {
  proved require job.is_sound(request)
    and job.square.level == mosaic_level
    and @mosaic.is_complete()
  claim if succeeds {
    @mosaic.is_complete() and has_covered(@notes.parts(), (old @notes).parts(), job.square, request)
  }

  claim every file: List<u8> {
    if succeeds and request.ranges.holds(file) and request.has_sources(file, (old @notes).parts()) {
      request.has_sources(file, @notes.parts())
    }
  }

  area_of(job.parcels, request.parcels).want(job.square, edit @mosaic)
  @fill_mosaic(job, request)

  edit found = @notes.found
  for step in 0..4 {
    square = job.square.quarter(step)
    @cutter.cut(
      edit @notes.sheets[notes.sheet_at(square.x, square.y)],
      square,
      @job,
      edit found.cuts,
      edit found.open,
    )
  }
}

// Gives out all that the mosaic wants, to a scene or as missing. It reads no layer twice.
fn Surveyor.fill_mosaic(edit self, job: Job, request: Request) {
  proved require job.is_sound(request) and job.square.level == mosaic_level
  proved require every cell: Cell {
    if @mosaic.lacks(cell) { job.square.has(cell) and request.wants(cell) }
  }

  claim if succeeds { @mosaic.is_complete() and has_kept_cells(old self, self) }
  claim every file: List<u8> {
    if succeeds and request.ranges.holds(file) and request.has_sources(file, (old @notes).parts()) {
      request.has_sources(file, @notes.parts())
    }
  }

  first_days = job.first_days(request)
  proof {
    days_cover(job, first_days, request)
    none_has(job, request)
  }

  // Every cell can use the layers from the latest first day on, and those usually leave none over.
  latest = first_days.last() else panic("a job has a parcel")
  proof next_day(job, first_days, first_days.size - 1, request)
  layer_count = @subtract_layers(job, 0, latest, request)
  proof rest_are_too_old(job, layer_count, latest, request)
  if first_days.size > 1 and @could_use_more(job, layer_count) {
    @pass_first_days(job, layer_count, first_days, request)
  }

  @mosaic.finish(request.missing_rank, request.detail, edit @notes)
}

// Whether the mosaic still lacks cells, and the job has more layers than these.
fn Surveyor.could_use_more(self, job: Job, layer_count: Size) -> Bool {
  layer_count < job.layers.size and not @mosaic.is_complete()
}

// Subtracts a job's layers, from the one at `start`, until the mosaic is complete or the next is
// from before a day. Returns how many of its layers have then been subtracted in all.
fn Surveyor.subtract_layers(edit self, job: Job, start: Size, day: Date, request: Request) -> Size {
  proved require job.is_sound(request)
    and job.square.level == mosaic_level
    and start <= job.layers.size
  proved require every cell: Cell {
    if @mosaic.lacks(cell) { job.square.has(cell) and request.starts_by(day, cell) }
  }

  claim if succeeds {
    result <= job.layers.size
      and has_kept_cells(old self, self)
      and (@mosaic.is_complete() or job.is_older_at(result, day, request))
  }

  claim every file: List<u8> {
    if succeeds
        and request.ranges.holds(file)
        and (old self).is_right_after(start, job, request, file) {
      @is_right_after(result, job, request, file)
    }
  }

  for layer_count in start..job.layers.size {
    invariant has_kept_cells(old self, self)
    invariant every file: List<u8> {
      if request.ranges.holds(file) and (old self).is_right_after(start, job, request, file) {
        @is_right_after(layer_count, job, request, file)
      }
    }

    proof next_layer(job, layer_count, request)
    layer = request.layers[job.layers[layer_count]]
    if @mosaic.is_complete() or layer.date < day { return layer_count }
    @mosaic.list_wanted(layer.bounds, edit @wanted)
    if @wanted.is_empty() { continue }
    request.ranges.read(layer.stored, @wanted, edit @reader)
    @mosaic.subtract(@reader.found(), layer.rank, request.detail, edit @notes)
  }

  job.layers.size
}
