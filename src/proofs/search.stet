// Why the newest layer that has a cell is of the newest scene that does.
part of search

// Whether these are some of the period's scenes, newest first.
pub spec fn is_ranking(ranked: [Size], scenes: [Scene], period: Period) -> Bool {
  (every id in ranked { id < scenes.size and period.has(scenes[id].date) })
    and every j in 0..ranked.size {
      every i in 0..j { mosaic.is_newer(scenes, ranked[i], ranked[j]) }
    }
}

// Whether a scene is left out of the ranking only if a newer one can supply each cell that it can.
pub spec fn has_newest(
  ranked: [Size],
  scenes: [Scene],
  parcels: [Parcel],
  period: Period,
  file: [u8],
) -> Bool {
  opaque

  every cell: Cell {
    every id in 0..scenes.size {
      if view.can_supply(scenes[id], parcels, period, file, cell) {
        any other in ranked {
          other < scenes.size
            and view.can_supply(scenes[other], parcels, period, file, cell)
            and (other == id or mosaic.is_newer(scenes, other, id))
        }
      }
    }
  }
}

proof fn all_have_newest(ranked: [Size], scenes: [Scene], parcels: [Parcel], period: Period) {
  require every id in 0..scenes.size { ranked.has(id) == period.has(scenes[id].date) }
  claim every file: List<u8> { has_newest(ranked, scenes, parcels, period, file) }
}

// Whether these are the patches of the first few ranked scenes, in that order.
spec fn are_layers_of(layers: [Layer], scenes: [Scene], ranked: [Size], count: Int) -> Bool {
  count <= ranked.size
    and (every layer in layers {
      layer.rank < count
        and scenes.get(ranked[layer.rank]) is some(scene)
        and layer.date == scene.date
        and layer.bounds == scene.bounds
        and scene.patches.has(layer.stored)
    })
    and (every rank in 0..count {
      scenes.get(ranked[rank]) is some(scene) and every stored in scene.patches {
        any layer in layers { layer.rank == rank and layer.stored == stored }
      }
    })
    and every j in 0..layers.size {
      every i in 0..j { layers[i].rank <= layers[j].rank }
    }
}

// Whether these are the earlier layers, and then the first few patches of a scene.
spec fn has_added(layers: [Layer], earlier: [Layer], rank: Size, scene: Scene, count: Int) -> Bool {
  0 <= count <= scene.patches.size
    and layers.size == earlier.size + count
    and (every i in 0..earlier.size { layers[i] == earlier[i] })
    and every i in earlier.size..layers.size {
      layers[i] == Layer {
        rank,
        date: scene.date,
        bounds: scene.bounds,
        stored: scene.patches[i - earlier.size],
      }
    }
}

// The newest layer that can supply a cell is of the newest scene that can.
proof fn names_sources(
  found: View,
  request: Request,
  scenes: [Scene],
  ranked: [Size],
  period: Period,
  file: [u8],
) {
  require is_ranking(ranked, scenes, period),
    are_layers_of(request.layers, scenes, ranked, ranked.size)
  require request.missing_rank == ranked.size, found.missing_rank == ranked.size
  require every supply in found.supplies { supply.is_of(scenes, ranked) }
  require scenes.all(scene => scene.is_in_bounds(file)), request.has_sources(file, found.parts)
  require has_newest(ranked, scenes, request.parcels, period, file)
  claim found.is_newest_clear(scenes, request.parcels, period, file)
  claim found.has_ranks(scenes, ranked, request.parcels, period, file)

  prove every rank: Size {
    every cell: Cell {
      if ledger.gives(found.parts, rank, cell) {
        found.is_right_for(rank, cell, scenes, request.parcels, period, file)
          and view.is_rank_for(rank, cell, scenes, ranked, request.parcels, period, file)
      }
    }
  } by {
    if ledger.gives(found.parts, rank, cell) {
      ranks_source(request, scenes, ranked, period, file, rank, cell)
    }
  }
}

proof fn ranks_source(
  request: Request,
  scenes: [Scene],
  ranked: [Size],
  period: Period,
  file: [u8],
  rank: Size,
  cell: Cell,
) {
  require is_ranking(ranked, scenes, period),
    are_layers_of(request.layers, scenes, ranked, ranked.size)
  require request.missing_rank == ranked.size, request.is_source(file, rank, cell)
  require has_newest(ranked, scenes, request.parcels, period, file)
  claim view.is_rank_for(rank, cell, scenes, ranked, request.parcels, period, file)
}
