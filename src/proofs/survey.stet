// Lemmas about going through a job's layers.
part of survey

// Whether its tile and the square share some of the curve.
spec fn Layer.meets_tile_of(self, square: Square) -> Bool {
  patch.tile_start(@stored.patch.tile) < square.start + (1 << (2 * square.level))
    and square.start < patch.tile_end(@stored.patch.tile)
}

// Whether none of a job's first few layers has a cell.
spec fn is_past(job: Job, done: Int, request: Request, file: [u8], cell: Cell) -> Bool {
  opaque

  every k in 0..done {
    not (job.layers.get(k) is some(i)
      and request.layers.get(i) is some(layer)
      and layer.stored.has(file, cell))
  }
}

// The same, for all that a mosaic lacks.
spec fn is_unseen(mosaic: Mosaic, job: Job, done: Int, request: Request, file: [u8]) -> Bool {
  not request.is_in_bounds(file) or every cell: Cell {
    if mosaic.lacks(cell) { is_past(job, done, request, file, cell) }
  }
}

// The first of a job's layers to have a cell is its source.
proof fn next_layer(job: Job, done: Int, request: Request) {
  require job.is_sound(request), job.square.level == mosaic_level, 0 <= done < job.layers.size
  claim job.layers[done] < request.layers.size

  spec layer = request.layers[job.layers[done]]
  claim every cell: Cell {
    if job.square.has(cell) { patch.tile_of(cell) == layer.stored.patch.tile }
  }

  claim every file: List<u8> {
    every cell: Cell {
      is_past(job, done + 1, request, file, cell)
        == (is_past(job, done, request, file, cell) and not layer.stored.has(file, cell))
    }
  }

  claim every file: List<u8> {
    every cell: Cell {
      if request.is_in_bounds(file) and job.square.has(cell) and layer.stored.has(file, cell) {
        layer.bounds.has(cell)
          and (not is_past(job, done, request, file, cell)
            or request.is_source(file, layer.rank, cell))
      }
    }
  }
}

// A cell that none of a job's layers has is missing.
proof fn none_has(job: Job, request: Request) {
  require job.is_sound(request)
  claim every file: List<u8> {
    every cell: Cell {
      if request.is_in_bounds(file)
          and job.square.has(cell)
          and (job.layers.is_empty() or is_past(job, job.layers.size, request, file, cell)) {
        request.is_source(file, request.missing_rank, cell)
      }
    }
  }
}
