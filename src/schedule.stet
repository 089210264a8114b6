// Divides a request into squares, each of which is a job of its own (survey.stet). It runs them,
// side by side if that's quicker, and joins their rectangles where they meet.
part proofs/schedule

import cores
import ./area { Area }
import ./curve { Square }
import ./grid { Cell, Rect }
import ./ledger
import ./notes { Findings }
import ./patch
import ./seams
import ./sheet { Open }
import ./survey { Job, Request }

// Returns what each job found, in the curve's order.
pub fn run(request: Request) -> List<Findings> {
  proved require request.is_newest_first()

  // Between them, the jobs give out each of the area's cells just once, and no other cell.
  claim if succeeds {
    every cell: Cell {
      result.sum(each => ledger.times(each.ledger.parts, cell)) == Int(request.wants(cell))
    }
  }

  claim every file: List<u8> {
    if succeeds and request.ranges.holds(file) { have_sources(result, request, file) }
  }

  bounds = Area.of(request.parcels).bounds()
  square = square_around(bounds)
  is_here = is_small(bounds, request)
  jobs = plan(square, if is_here { square.level } else { job_level(bounds) }, request)
  var found = if is_here { run_here(jobs, request) } else { run_on_cores(jobs, request) }
  close_rects(square, jobs, edit found)
  prove every cell: Cell {
    found.sum(each => ledger.times(each.ledger.parts, cell)) == Int(request.wants(cell))
  } by {
    add_up(found, jobs, request, cell)
  }

  found
}

pub spec fn have_sources(found: [Findings], request: Request, file: [u8]) -> Bool {
  every each in found { request.has_sources(file, each.ledger.parts) }
}

// Starting the other cores takes about as long as finding this many cells.
const small_area_size = 1 << 22

// For a long search, the area counts once more for each of this many layers. It may yet stop at the
// first few, so this is a compromise and not a measured cost. A short archive is planned as usual,
// and ten years of daily scenes start the other cores from about 530 by 530 cells.
const long_search_layers = 256

// Whether it's likely to be quicker on one core.
fn is_small(bounds: Rect, request: Request) -> Bool {
  extra = if request.tuning.expects_long_search {
    request.layers.size / long_search_layers
  } else {
    0
  }

  bounds.width * bounds.height < small_area_size / (1 + extra)
}

// Larger jobs have fewer seams between them, but there should be dozens, to keep the cores busy.
fn job_level(bounds: Rect) -> Int {
  ((bounds.width * bounds.height / 64).bit_width() / 2).clamp(survey.mosaic_level, patch.tile_level)
}

// The smallest square that has all of a rectangle and can be surveyed.
fn square_around(rect: Rect) -> Square {
  claim result.is_on_curve() and result.level >= survey.mosaic_level
  claim every cell: Cell {
    if rect.has(cell) { result.has(cell) }
  }

  differing = (rect.x ^ (rect.right() - 1)) | (rect.y ^ (rect.bottom() - 1))
  square = curve.square_at(rect.x, rect.y, max(differing.bit_width(), survey.mosaic_level))
  proof holds_corners(square, rect)
  square
}

fn positions(count: Size) -> List<Size> {
  claim result.size == count and every i in 0..count { result[i] == i }

  List.filled_by(count, i => i)
}

// How many of the jobs' squares a cell is in.
spec fn jobs_at(jobs: [Job], cell: Cell) -> Int { jobs.count(job => job.square.has(cell)) }

// Returns jobs of this level, or larger ones where there are no scenes.
fn plan(square: Square, level: Int, request: Request) -> List<Job> {
  proved require square.is_on_curve() and min(square.level, level) >= survey.mosaic_level
  proved require request.is_newest_first()
  claim every job in result { job.is_sound(request) }

  // Each of the area's cells in the square is in just one job.
  claim every cell: Cell {
    if request.wants(cell) { jobs_at(result, cell) == Int(square.has(cell)) }
  }

  all = Job {
    square: curve.whole_grid,
    parcels: positions(request.parcels.size),
    layers: positions(request.layers.size),
  }

  proof curve.grid_is_on_curve()

  var jobs = List<Job>()
  if all.within(square, request) is some(first) { divide(first, level, request, edit jobs) }
  jobs
}

// Adds jobs that cover this one's area, in the curve's order.
fn divide(take job: Job, level: Int, request: Request, edit jobs: List<Job>) {
  proved require job.is_sound(request) and level >= survey.mosaic_level
  proved require every each in jobs { each.is_sound(request) }
  claim every each in jobs { each.is_sound(request) }
  claim every cell: Cell {
    if request.wants(cell) {
      jobs_at(jobs, cell) == jobs_at(old jobs, cell) + Int(job.square.has(cell))
    }
  }

  if job.square.level <= level or job.bare_rect(request) is not none { return jobs.push(job) }
  for step in 0..4 {
    invariant every cell: Cell {
      if request.wants(cell) {
        jobs_at(jobs, cell)
          == jobs_at(old jobs, cell) + Int(job.square.has(cell) and job.square.step_of(cell) < step)
      }
    }

    if job.quarter(step, request) is some(quarter) { divide(quarter, level, request, edit jobs) }
  }
}

// Whether each job has given out the area's cells in its square once, and no others.
spec fn are_surveyed(found: [Findings], jobs: [Job], request: Request) -> Bool {
  found.size == jobs.size and every i in 0..jobs.size {
    survey.has_surveyed(found[i].ledger.parts, jobs[i].square, request)
  }
}

fn run_here(jobs: [Job], request: Request) -> List<Findings> {
  proved require every job in jobs { job.is_sound(request) }
  claim if succeeds { are_surveyed(result, jobs, request) }
  claim every file: List<u8> {
    if succeeds and request.ranges.holds(file) { have_sources(result, request, file) }
  }

  var found = List<Findings>()
  for i, job in jobs { found.push(survey.run(job, i, request)) }

  found
}

fn run_on_cores(jobs: [Job], request: Request) -> List<Findings> {
  proved require every job in jobs { job.is_sound(request) }
  claim if succeeds { are_surveyed(result, jobs, request) }
  claim every file: List<u8> {
    if succeeds and request.ranges.holds(file) { have_sources(result, request, file) }
  }

  numbers = positions(jobs.size)
  found = cores.map(numbers, i => survey.run(jobs[i], i, request))

  found
}

// Whether each job has the same ledger in both.
spec fn are_alike(found: [Findings], others: [Findings]) -> Bool {
  found.size == others.size and every i in 0..found.size { found[i].ledger == others[i].ledger }
}

fn close_rects(square: Square, jobs: [Job], edit found: [Findings]) {
  claim are_alike(found, old found)

  var open = List<Open>(), next: Size = 0
  join_jobs(square, jobs, edit next, edit found, edit open)
  for done in open { found[done.job].cuts.close(done) }
}

// Joins the rectangles that a square's jobs left open. Those jobs are the ones from `next` on.
fn join_jobs(
  square: Square,
  jobs: [Job],
  edit next: Size,
  edit found: [Findings],
  edit open: List<Open>,
) {
  claim are_alike(found, old found)

  if next == jobs.size or jobs[next].square.start >= square.end() { return }
  if jobs[next].square == square {
    open.append(found[next].open.take())
    next += 1
    return
  }

  first = open.size
  for step in 0..4 {
    join_jobs(square.quarter(step), jobs, edit next, edit found, edit open)
  }

  seams.join(edit open, first, square.rect(), done => found[done.job].cuts.close(done))
}
