// Lemmas about going through a job's first days and layers.
part of survey

// Whether one of its parcels with this first day has a cell.
spec fn Job.has_day_at(self, day: Date, request: Request, cell: Cell) -> Bool {
  any i in @parcels {
    i < request.parcels.size
      and request.parcels[i].first_day == day
      and request.parcels[i].shape.has(cell)
  }
}

// Whether the days are in order, and include the first of each of a job's parcels.
spec fn are_days_of(days: [Date], job: Job, request: Request) -> Bool {
  opaque

  (every i in job.parcels {
    i < request.parcels.size and days.has(request.parcels[i].first_day)
  })
    and every j in 0..days.size {
      every i in 0..j { days[i] < days[j] }
    }
}

// Whether a cell is in a job's square, and in a parcel that has one of the first few days.
spec fn has_early_day(
  job: Job,
  days: [Date],
  day_count: Int,
  request: Request,
  cell: Cell,
) -> Bool {
  opaque

  job.square.has(cell)
    and any k in 0..day_count { k < days.size and job.has_day_at(days[k], request, cell) }
}

// Whether this is the earliest day that a cell can have a scene from.
spec fn Request.starts_on(self, day: Date, cell: Cell) -> Bool {
  every date: Date { area.allows(@parcels, date, cell) == (day <= date) }
}

// Whether a cell can have any scene from this day on.
spec fn Request.starts_by(self, day: Date, cell: Cell) -> Bool {
  every date: Date {
    if day <= date { area.allows(@parcels, date, cell) }
  }
}

// Whether each set has the cells that its day is the first to have.
spec fn are_starting(sets: [CellBits], job: Job, days: [Date], request: Request) -> Bool {
  every k in 0..sets.size {
    every cell: Cell {
      sets[k].has(cell)
        == (has_early_day(job, days, k + 1, request, cell)
          and not has_early_day(job, days, k, request, cell))
    }
  }
}

// A cell goes by the first of the days to have it.
proof fn next_day(job: Job, days: [Date], day_count: Int, request: Request) {
  require job.is_sound(request), are_days_of(days, job, request), 0 <= day_count < days.size
  claim every cell: Cell {
    has_early_day(job, days, day_count + 1, request, cell)
      == (has_early_day(job, days, day_count, request, cell)
        or (job.square.has(cell) and job.has_day_at(days[day_count], request, cell)))
  }

  claim every cell: Cell {
    if has_early_day(job, days, day_count + 1, request, cell)
        and not has_early_day(job, days, day_count, request, cell) {
      request.starts_on(days[day_count], cell)
    }
  }

  claim every cell: Cell {
    if has_early_day(job, days, day_count + 1, request, cell) {
      job.square.has(cell) and request.starts_by(days[day_count], cell)
    }
  }
}

// Between them, the days have just the area's cells in the square.
proof fn days_cover(job: Job, days: [Date], request: Request) {
  require job.is_sound(request), are_days_of(days, job, request)
  claim every cell: Cell {
    not has_early_day(job, days, 0, request, cell)
      and has_early_day(job, days, days.size, request, cell)
        == (job.square.has(cell) and request.wants(cell))
  }
}

// Whether its tile and the square share some of the curve.
spec fn Layer.meets_tile_of(self, square: Square) -> Bool {
  patch.tile_start(@stored.patch.tile) < square.start + (1 << (2 * square.level))
    and square.start < patch.tile_end(@stored.patch.tile)
}

// Whether none of a job's first few layers can supply a cell.
spec fn is_past(job: Job, layer_count: Int, request: Request, file: [u8], cell: Cell) -> Bool {
  opaque

  every k in 0..layer_count {
    not (job.layers.get(k) is some(i)
      and request.layers.get(i) is some(layer)
      and request.can_supply(layer, file, cell))
  }
}

// The same, for all that a mosaic lacks.
spec fn is_unseen(
  mosaic: Mosaic,
  job: Job,
  layer_count: Int,
  request: Request,
  file: [u8],
) -> Bool {
  not request.is_in_bounds(file) or every cell: Cell {
    if mosaic.lacks(cell) { is_past(job, layer_count, request, file, cell) }
  }
}

// Whether each cell so far went to its source, and the first few layers can supply no other.
spec fn Surveyor.is_right_after(
  self,
  layer_count: Int,
  job: Job,
  request: Request,
  file: [u8],
) -> Bool {
  request.has_sources(file, @notes.parts()) and is_unseen(@mosaic, job, layer_count, request, file)
}

// The first of a job's layers that can supply a cell is its source.
proof fn next_layer(job: Job, layer_count: Int, request: Request) {
  require job.is_sound(request),
    job.square.level == mosaic_level,
    0 <= layer_count < job.layers.size
  claim job.layers[layer_count] < request.layers.size

  spec layer = request.layers[job.layers[layer_count]]
  claim every cell: Cell {
    if job.square.has(cell) { patch.tile_of(cell) == layer.stored.patch.tile }
  }

  claim every file: List<u8> {
    every cell: Cell {
      is_past(job, layer_count + 1, request, file, cell)
        == (is_past(job, layer_count, request, file, cell)
          and not request.can_supply(layer, file, cell))
    }
  }

  claim every file: List<u8> {
    every cell: Cell {
      if request.is_in_bounds(file) and job.square.has(cell) and layer.stored.has(file, cell) {
        layer.bounds.has(cell)
          and (not is_past(job, layer_count, request, file, cell)
            or not request.can_supply(layer, file, cell)
            or request.is_source(file, layer.rank, cell))
      }
    }
  }
}

// Whether the mosaic has gained no cell, and each that it has lost was given out once.
spec fn has_kept_cells(was: Surveyor, now: Surveyor) -> Bool {
  every cell: Cell {
    (was.mosaic.lacks(cell) or not now.mosaic.lacks(cell))
      and ledger.times(now.notes.parts(), cell) + Int(now.mosaic.lacks(cell))
        == ledger.times(was.notes.parts(), cell) + Int(was.mosaic.lacks(cell))
  }
}

// Whether the layer after the first few is from before a day, if there is one.
spec fn Job.is_older_at(self, layer_count: Int, day: Date, request: Request) -> Bool {
  not (@layers.get(layer_count) is some(i)
    and request.layers.get(i) is some(layer)
    and layer.date >= day)
}

// Once a layer is too old for a cell, so are all those after it.
proof fn rest_are_too_old(job: Job, layer_count: Int, day: Date, request: Request) {
  require job.is_sound(request), 0 <= layer_count <= job.layers.size
  claim every file: List<u8> {
    every cell: Cell {
      if job.is_older_at(layer_count, day, request)
          and request.starts_on(day, cell)
          and is_past(job, layer_count, request, file, cell) {
        is_past(job, job.layers.size, request, file, cell)
      }
    }
  }
}

// A cell that none of a job's layers can supply is missing.
proof fn none_has(job: Job, request: Request) {
  require job.is_sound(request)
  claim every file: List<u8> {
    every cell: Cell {
      if request.is_in_bounds(file)
          and job.square.has(cell)
          and (job.layers.is_empty() or is_past(job, job.layers.size, request, file, cell)) {
        request.is_source(file, request.missing_rank, cell)
      }
    }
  }
}
