// Surveys a square whose parcels have different first days.
//
// The layers are newest first, so a survey goes back in time. When it passes a first day, the cells
// that start on that day can use no more layers, and are given up as missing. The rest carry on.
part of survey

// Carries on from the latest first day to the earliest. The layers before `start` are those from
// the latest day on, which have been subtracted.
fn Surveyor.pass_first_days(
  edit self,
  job: Job,
  start: Size,
  first_days: [Date],
  request: Request,
) {
  proved require job.is_sound(request) and job.square.level == mosaic_level
  proved require are_days_of(first_days, job, request) and first_days.size > 0
  proved require start <= job.layers.size
    and job.is_older_at(start, first_days[first_days.size - 1], request)
  proved require every cell: Cell {
    if @mosaic.lacks(cell) {
      has_early_day(job, first_days, first_days.size, request, cell)
    }
  }

  claim if succeeds { has_kept_cells(old self, self) }

  // Each cell that it gives out goes to its source, and no layer can supply any that's left.
  claim every file: List<u8> {
    if succeeds
        and request.ranges.holds(file)
        and (old self).is_right_after(start, job, request, file) {
      @is_right_after(job.layers.size, job, request, file)
    }
  }

  starting = job.cells_by_day(first_days, request)
  var layer_count = start
  for passed in reverse 1..first_days.size {
    invariant layer_count <= job.layers.size and has_kept_cells(old self, self)
    invariant job.is_older_at(layer_count, first_days[passed - 1], request)
    invariant every cell: Cell {
      if @mosaic.lacks(cell) { has_early_day(job, first_days, passed, request, cell) }
    }

    invariant every file: List<u8> {
      if request.ranges.holds(file) and (old self).is_right_after(start, job, request, file) {
        @is_right_after(layer_count, job, request, file)
      }
    }

    proof {
      none_has(job, request)
      next_day(job, first_days, passed, request)
      next_day(job, first_days, passed - 1, request)
      rest_are_too_old(job, layer_count, first_days[passed], request)
    }

    @mosaic.give_up(starting[passed], request.missing_rank, request.detail, edit @notes)
    layer_count = @subtract_layers(job, layer_count, first_days[passed - 1], request)
    if not @could_use_more(job, layer_count) { return }
  }

  proof {
    days_cover(job, first_days, request)
    next_day(job, first_days, 0, request)
    rest_are_too_old(job, layer_count, first_days[0], request)
  }
}

// Returns the first days that its parcels have, earliest first.
fn Job.first_days(self, request: Request) -> List<Date> {
  claim are_days_of(result, self, request)

  var days = @parcels.map(i => request.parcels[i].first_day)
  days.sort()
  days.dedup()
  days
}

// Returns the cells that start on each of its first days. One that parcels share has the earliest.
fn Job.cells_by_day(self, first_days: [Date], request: Request) -> List<CellBits> {
  proved require @is_sound(request) and @square.level == mosaic_level
  proved require are_days_of(first_days, self, request)
  claim result.size == first_days.size and are_starting(result, self, first_days, request)

  var earlier = CellBits(), starting = List<CellBits>()
  for day_count, first_day in first_days {
    invariant starting.size == day_count and are_starting(starting, self, first_days, request)
    invariant every cell: Cell {
      earlier.has(cell) == has_early_day(self, first_days, day_count, request, cell)
    }

    proof next_day(self, first_days, day_count, request)
    var wanted = Mosaic()
    chosen = @parcels.filter(i => request.parcels[i].first_day == first_day)
    area_of(chosen, request.parcels).want(@square, edit wanted)
    starting.push(earlier.add_all(wanted))
  }

  starting
}
