// Lemmas about putting a view together.
part of view

// Whether these are the patches of the first few ranked scenes, in that order.
spec fn are_layers_of(layers: [Layer], scenes: [Scene], ranked: [Size], count: Int) -> Bool {
  count <= ranked.size
    and (every layer in layers {
      layer.rank < count
        and scenes.get(ranked[layer.rank]) is some(scene)
        and layer.date == scene.date
        and layer.bounds == scene.bounds
        and scene.patches.has(layer.stored)
    })
    and (every rank in 0..count {
      scenes.get(ranked[rank]) is some(scene) and every stored in scene.patches {
        any layer in layers { layer.rank == rank and layer.stored == stored }
      }
    })
    and every j in 0..layers.size {
      every i in 0..j { layers[i].rank <= layers[j].rank }
    }
}

// Whether these are the earlier layers, and then the first few patches of a scene.
spec fn has_added(layers: [Layer], earlier: [Layer], rank: Size, scene: Scene, count: Int) -> Bool {
  0 <= count <= scene.patches.size
    and layers.size == earlier.size + count
    and (every i in 0..earlier.size { layers[i] == earlier[i] })
    and every i in earlier.size..layers.size {
      layers[i] == Layer {
        rank,
        date: scene.date,
        bounds: scene.bounds,
        stored: scene.patches[i - earlier.size],
      }
    }
}

// The newest layer that can supply a cell is of the newest scene that can.
proof fn names_sources(
  view: View,
  request: Request,
  scenes: [Scene],
  ranked: [Size],
  period: Period,
  file: [u8],
) {
  require is_ranking(ranked, scenes, period),
    are_layers_of(request.layers, scenes, ranked, ranked.size)
  require request.missing_rank == ranked.size, view.missing_rank == ranked.size
  require every supply in view.supplies { supply.is_of(scenes, ranked) }
  require scenes.all(scene => scene.is_in_bounds(file)), request.has_sources(file, view.parts)
  require has_newest(ranked, scenes, request.parcels, period, file)
  claim view.is_newest_clear(scenes, request.parcels, period, file)
  claim view.has_ranks(scenes, ranked, request.parcels, period, file)

  prove every rank: Size {
    every cell: Cell {
      if ledger.gives(view.parts, rank, cell) {
        view.is_right_for(rank, cell, scenes, request.parcels, period, file)
          and is_rank_for(rank, cell, scenes, ranked, request.parcels, period, file)
      }
    }
  } by {
    if ledger.gives(view.parts, rank, cell) {
      ranks_source(request, scenes, ranked, period, file, rank, cell)
    }
  }
}

proof fn ranks_source(
  request: Request,
  scenes: [Scene],
  ranked: [Size],
  period: Period,
  file: [u8],
  rank: Size,
  cell: Cell,
) {
  require is_ranking(ranked, scenes, period),
    are_layers_of(request.layers, scenes, ranked, ranked.size)
  require request.missing_rank == ranked.size, request.is_source(file, rank, cell)
  require has_newest(ranked, scenes, request.parcels, period, file)
  claim is_rank_for(rank, cell, scenes, ranked, request.parcels, period, file)
}

// Whether this is the rank of the newest scene that can supply a cell, or else the one after the
// last and no scene can.
pub spec fn is_rank_for(
  rank: Size,
  cell: Cell,
  scenes: [Scene],
  ranked: [Size],
  parcels: [Parcel],
  period: Period,
  file: [u8],
) -> Bool {
  if rank == ranked.size {
    every scene in scenes { not can_supply(scene, parcels, period, file, cell) }
  } else {
    rank < ranked.size and is_newest_clear(scenes, ranked[rank], parcels, period, file, cell)
  }
}

pub spec fn View.has_ranks(
  self,
  scenes: [Scene],
  ranked: [Size],
  parcels: [Parcel],
  period: Period,
  file: [u8],
) -> Bool {
  every rank: Size {
    every cell: Cell {
      if ledger.gives(@parts, rank, cell) {
        is_rank_for(rank, cell, scenes, ranked, parcels, period, file)
      }
    }
  }
}

// Whether these are some of the period's scenes, newest first.
pub spec fn is_ranking(ranked: [Size], scenes: [Scene], period: Period) -> Bool {
  (every id in ranked { id < scenes.size and period.has(scenes[id].date) })
    and every j in 0..ranked.size {
      every i in 0..j { mosaic.is_newer(scenes, ranked[i], ranked[j]) }
    }
}

// Whether a scene is left out of the ranking only if a newer one can supply each cell that it can.
pub spec fn has_newest(
  ranked: [Size],
  scenes: [Scene],
  parcels: [Parcel],
  period: Period,
  file: [u8],
) -> Bool {
  opaque

  every cell: Cell {
    every id in 0..scenes.size {
      if can_supply(scenes[id], parcels, period, file, cell) {
        any other in ranked {
          other < scenes.size
            and can_supply(scenes[other], parcels, period, file, cell)
            and (other == id or mosaic.is_newer(scenes, other, id))
        }
      }
    }
  }
}

pub proof fn all_have_newest(ranked: [Size], scenes: [Scene], parcels: [Parcel], period: Period) {
  require every id in 0..scenes.size { ranked.has(id) == period.has(scenes[id].date) }
  claim every file: List<u8> { has_newest(ranked, scenes, parcels, period, file) }
}

// A scene that counts as newer is from no earlier a date.
pub proof fn newer_is_later(scenes: [Scene], a: Int, b: Int) {
  require mosaic.is_newer(scenes, a, b)
  claim scenes[a].date >= scenes[b].date
}

// No view of a field lists a picture from before it was sown.
pub proof fn none_is_too_old(
  view: View,
  scenes: [Scene],
  field: [Parcel],
  period: Period,
  file: [u8],
  sown: Date,
) {
  require view.is_newest_clear(scenes, field, period, file)
  require every parcel in field { parcel.first_day == sown }
  claim every supply in view.supplies { supply.date >= sown }
}

// Fields together give a cell to a scene just when one of them would alone. So a customer who
// orders from the totals lacks no picture that a field needs, and pays for none that no field does.
pub proof fn totals_follow_fields(
  scenes: [Scene],
  field: [Parcel],
  others: [Parcel],
  period: Period,
  file: [u8],
  id: Int,
  cell: Cell,
) {
  claim is_newest_clear(scenes, id, field + others, period, file, cell)
    == (is_newest_clear(scenes, id, field, period, file, cell)
      or is_newest_clear(scenes, id, others, period, file, cell))
}
