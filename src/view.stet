// Assembles the newest clear view of an area from an index. The area is divided into squares, and
// each is a job of its own (survey.stet), so that they can run side by side.
import cores
import time { Date }
import ./area { Area, Shape }
import ./catalog { Name, Scene }
import ./curve { Square }
import ./grid { Cell, Rect }
import ./index
import ./mosaic { Period }
import ./notes { Detail, Findings, Sample }
import ./patch
import ./seams
import ./sheet { Cuts, Open }
import ./survey { Job, Layer, Request }

// A scene that supplies some of the area.
pub data Supply { rank: Size, name: Name, date: Date, count: Int }

// The supplies are newest first. In the samples and the cuts, any other rank means missing.
pub type View {
  pub readonly supplies: List<Supply>,
  pub readonly missing_count: Int,
  pub readonly samples: List<Sample>,
  pub readonly cuts: List<Cuts>,
}
  // A scene that contributes nothing is never listed.
  claim every supply in @supplies { supply.count > 0 }

// Starting the other cores takes about as long as finding this many cells.
const small_area_size = 1 << 22

// Larger jobs have fewer seams between them, but there should be dozens, to keep the cores busy.
fn job_level(bounds: Rect) -> Int {
  ((bounds.width * bounds.height / 64).bit_width() / 2).clamp(survey.mosaic_level, patch.tile_level)
}

// The smallest square that has all of a rectangle and can be surveyed.
fn square_around(rect: Rect) -> Square {
  claim result.is_on_curve() and result.level >= survey.mosaic_level
  claim every cell: Cell {
    if rect.has(cell) { result.has(cell) }
  }

  differing = (rect.x ^ (rect.right() - 1)) | (rect.y ^ (rect.bottom() - 1))
  square = curve.square_at(rect.x, rect.y, max(differing.bit_width(), survey.mosaic_level))
  proof holds_corners(square, rect)
  square
}

proof fn holds_corners(square: Square, rect: Rect) {
  spec (east, south) = (rect.x + rect.width - 1, rect.y + rect.height - 1)

  require square.is_aligned(), square.has(Cell { x: rect.x, y: rect.y })
  require ((rect.x ^ east) | (rect.y ^ south)).bit_width() <= square.level

  claim every cell: Cell {
    if rect.has(cell) { square.has(cell) }
  } by {
    cases square.level
  }

  prove rect.x >> square.level == east >> square.level by { cases square.level }
  prove rect.y >> square.level == south >> square.level by { cases square.level }
}

fn layers_of(scenes: [Scene], ranked: [Size]) -> List<Layer> {
  var layers = List<Layer>()
  for rank, id in ranked {
    for stored in scenes[id].patches {
      layers.push(Layer { rank, bounds: scenes[id].bounds, stored })
    }
  }

  layers
}

fn positions(count: Size) -> List<Size> {
  claim result.size == count and every i in 0..count { result[i] == i }

  List.filled_by(count, i => i)
}

// How many of the jobs' squares a cell is in.
spec fn jobs_at(jobs: [Job], cell: Cell) -> Int { jobs.count(job => job.square.has(cell)) }

// Adds jobs that cover this one's area, in the curve's order.
fn divide(take job: Job, level: Int, request: Request, edit jobs: List<Job>) {
  proved require job.is_sound(request) and level >= survey.mosaic_level
  proved require every each in jobs { each.is_sound(request) }
  claim every each in jobs { each.is_sound(request) }
  claim every cell: Cell {
    if request.wants(cell) {
      jobs_at(jobs, cell) == jobs_at(old jobs, cell) + Int(job.square.has(cell))
    }
  }

  if job.square.level <= level or job.bare_rect(request) is not none { return jobs.push(job) }
  for step in 0..4 {
    invariant every each in jobs { each.is_sound(request) }
    invariant every cell: Cell {
      if request.wants(cell) {
        jobs_at(jobs, cell)
          == jobs_at(old jobs, cell) + Int(job.square.has(cell) and job.square.step_of(cell) < step)
      }
    }

    if job.quarter(step, request) is some(quarter) { divide(quarter, level, request, edit jobs) }
  }
}

// Returns jobs of this level, or larger ones where there are no scenes.
fn plan(square: Square, level: Int, request: Request) -> List<Job> {
  proved require square.is_on_curve() and min(square.level, level) >= survey.mosaic_level
  claim every job in result { job.is_sound(request) }

  // Each of the area's cells in the square is in just one job.
  claim every cell: Cell {
    if request.wants(cell) { jobs_at(result, cell) == Int(square.has(cell)) }
  }

  all = Job {
    square: curve.whole_grid,
    shapes: positions(request.shapes.size),
    layers: positions(request.layers.size),
  }

  proof curve.grid_is_on_curve()
  first = all.within(square, request) else panic("the square is around the shapes")
  var jobs = List<Job>()
  divide(first, level, request, edit jobs)
  jobs
}

// Joins the rectangles that a square's jobs left open. Those jobs are the ones from `next` on.
fn join_jobs(
  square: Square,
  jobs: [Job],
  edit next: Size,
  edit found: [Findings],
  edit open: List<Open>,
) {
  if next == jobs.size or jobs[next].square.start >= square.end() { return }
  if jobs[next].square == square {
    open.append(found[next].open.take())
    next += 1
    return
  }

  first = open.size
  for step in 0..4 {
    join_jobs(square.quarter(step), jobs, edit next, edit found, edit open)
  }

  seams.join(edit open, first, square.rect(), done => found[done.job].cuts.close(done))
}

fn view_of(take found: List<Findings>, scenes: [Scene], ranked: [Size]) -> View {
  var counts = List.filled(ranked.size + 1, 0), samples = List<Sample>(), cuts = List<Cuts>()
  for each in take found {
    for tally in each.ledger.tallies { counts[tally.rank] += tally.count }
    samples.extend(each.samples)
    cuts.push(each.cuts)
  }

  var supplies = List<Supply>()
  for rank, id in ranked {
    if counts[rank] > 0 {
      supplies.push(Supply {
        rank,
        name: scenes[id].name,
        date: scenes[id].date,
        count: counts[rank],
      })
    }
  }

  View { supplies, missing_count: counts[ranked.size], samples, cuts }
}

pub fn find(folder: Path, shapes: [Shape], period: Period, detail: Detail) -> View {
  contents = index.read_catalog(folder)
  ranges = index.open_ranges(folder)
  bounds = Area.of(shapes).bounds()
  scenes = ranges.scenes_over(contents, bounds)
  ranked = mosaic.newest_first(scenes, period)
  layers = layers_of(scenes, ranked)

  request = Request { ranges, shapes, layers, detail, missing_rank: ranked.size }

  square = square_around(bounds)
  is_small = bounds.width * bounds.height < small_area_size
  jobs = plan(square, if is_small { square.level } else { job_level(bounds) }, request)
  var found = if is_small {
    jobs.map(job => survey.run(job, 0, request))
  } else {
    cores.map(positions(jobs.size), i => survey.run(jobs[i], i, request))
  }

  var open = List<Open>(), next: Size = 0
  join_jobs(square, jobs, edit next, edit found, edit open)
  for done in open { found[done.job].cuts.close(done) }
  view_of(found, scenes, ranked)
}
