// Works out the view of one square, as one core's job.
//
// A square is quartered until it's small enough for its bits to stay in the core's cache. So a
// scene is only subtracted from ground that's near it, and no older one is read once that's
// complete.
import ./area { Area, Shape }
import ./catalog { Stored }
import ./curve { Square }
import ./grid { Rect }
import ./index
import ./links
import ./mosaic { Mosaic }
import ./notes { Detail, Findings, Notes }
import ./patch
import ./seams
import ./sheet { Cutter }

// Scenes are subtracted from squares of this level, which have four sheets.
pub const mosaic_level = links.level + 1

// A patch, with its scene's rank and bounds. The newest scene has rank 0.
pub data Layer { rank: Size, bounds: Rect, stored: Stored }

fn Layer.reaches(self, square: Square) -> Bool {
  tile = @stored.patch.tile
  patch.tile_start(tile) < square.end()
    and square.start < patch.tile_end(tile)
    and @bounds.overlaps(square.rect())
}

// Cells that no scene supplies are given `missing_rank`, which comes after every scene's.
// The layers are newest first.
pub data Request {
  ranges: read index.Ranges,
  shapes: [Shape],
  layers: [Layer],
  detail: read Detail,
  missing_rank: Size,
}

// A square, with the positions of the request's shapes and layers that reach it.
pub data Job { square: Square, shapes: List<Size>, layers: List<Size> }

// Narrows a job to a square inside its own. Returns none if that has none of the area.
pub fn Job.within(self, square: Square, request: Request) -> Job? {
  shapes = @shapes.filter(i => request.shapes[i].bounds().overlaps(square.rect()))
  if shapes.is_empty() { return none }
  Job { square, shapes, layers: @layers.filter(i => request.layers[i].reaches(square)) }
}

fn Job.area(self, request: Request) -> Area {
  var area = Area { shapes: [] }
  for i in @shapes { area.shapes.push(request.shapes[i]) }
  area
}

// If the job's whole answer is one missing rectangle, returns it. Most of a vast area is like that.
pub fn Job.bare_rect(self, request: Request) -> Rect? {
  if @layers.is_empty() { @area(request).sole_rect(@square) } else { none }
}

// Everything but `notes.found` is room that's kept from one square to the next.
type Surveyor {
  job: Size,
  notes: Notes = Notes {},
  mosaic: Mosaic = Mosaic(),
  wanted: List<u32> = [],
  reader: patch.Reader = patch.Reader(),
  cutter: Cutter = Cutter(),
}

// The rectangles that it leaves open are marked with the job's `number`.
pub fn run(job: Job, number: Size, request: Request) -> Findings {
  var surveyor = Surveyor { job: number }
  surveyor.visit(job, request)
  var found = take surveyor.notes.found
  found.open.shrink_to_fit()
  found.cuts.runs.shrink_to_fit()
  found
}

fn Surveyor.visit(edit self, job: Job, request: Request) {
  if job.bare_rect(request) is some(rect) {
    return @notes.add_rect(request.detail, request.missing_rank, rect, @job)
  }

  first_open = @notes.found.open.size
  if job.square.level == mosaic_level {
    @assemble(job, request)
  } else {
    for step in 0..4 {
      if job.within(job.square.quarter(step), request) is some(quarter) { @visit(quarter, request) }
    }
  }

  edit found = @notes.found
  seams.join(edit found.open, first_open, job.square.rect(), done => found.cuts.close(done))
}

fn Surveyor.assemble(edit self, job: Job, request: Request) {
  job.area(request).each_block(job.square, (block, cells) => @mosaic.want(block, cells))
  for i in job.layers {
    layer = request.layers[i]
    if @mosaic.is_complete() { break }
    @mosaic.list_wanted(layer.bounds, edit @wanted)
    if @wanted.is_empty() { continue }
    request.ranges.read(layer.stored, @wanted, edit @reader)
    @mosaic.subtract(
      @reader.found(),
      (x, y, cells) => @notes.add(request.detail, layer.rank, x, y, cells),
    )
  }

  @mosaic.finish((x, y, cells) => @notes.add(request.detail, request.missing_rank, x, y, cells))

  edit found = @notes.found
  for step in 0..4 {
    square = job.square.quarter(step)
    @cutter.cut(
      edit @notes.sheets[notes.sheet_at(square.x, square.y)],
      square,
      @job,
      edit found.cuts,
      edit found.open,
    )
  }
}
