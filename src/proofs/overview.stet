// Why a field needs no scenes but those that supplied the ground near it.
part of overview

// Whether each of the first few tallies is in a district, and within its bounds.
spec fn are_districts_of(districts: [District], tallies: [Tally], count: Int) -> Bool {
  count <= tallies.size
    and (every district in districts {
      district.start <= district.end <= tallies.size
        and every i in district.start..district.end { district.bounds.contains(tallies[i].bounds) }
    })
    and every i in 0..count {
      any district in districts { district.start <= i < district.end }
    }
}

// Whether the ranks include that of a tally, if it's a scene's and has a cell of the parcels.
spec fn Overview.has_source(self, ranks: Set<Size>, parcels: [Parcel], i: Int) -> Bool {
  tally = @whole.view.tallies.get(i) else return true
  tally.rank >= @whole.ranked.size or ranks.has(tally.rank) or every cell: Cell {
    not (tally.bounds.has(cell) and any parcel in parcels { parcel.shape.has(cell) })
  }
}

// Whether it has each scene that has a tally over one of the parcels' cells.
spec fn Overview.is_shortlist(self, ids: [Size], parcels: [Parcel]) -> Bool {
  every parcel in parcels {
    every rank in 0..@whole.ranked.size {
      every cell: Cell {
        if parcel.shape.has(cell) and ledger.locates(@whole.view.tallies, rank, cell) {
          ids.has(@whole.ranked[rank])
        }
      }
    }
  }
}

// Whether some parcels have no cell that the others don't, nor any from an earlier day.
pub spec fn are_among(parcels: [Parcel], all: [Parcel]) -> Bool {
  every date: Date {
    every cell: Cell {
      if area.allows(parcels, date, cell) { area.allows(all, date, cell) }
    }
  }
}

// If any scene can supply a field's cell, then so can the one that supplied it in the overview.
proof fn is_enough(overview: Overview, ids: [Size], parcels: [Parcel], file: [u8]) {
  spec (scenes, period) = (overview.whole.scenes, overview.whole.period)

  require overview.whole.is_right(file),
    overview.is_shortlist(ids, parcels),
    are_among(parcels, overview.whole.parcels)

  claim search.has_newest(ids, scenes, parcels, period, file)

  prove every cell: Cell {
    every id in 0..scenes.size {
      if view.can_supply(scenes[id], parcels, period, file, cell) {
        any other in ids {
          other < scenes.size
            and view.can_supply(scenes[other], parcels, period, file, cell)
            and (other == id or mosaic.is_newer(scenes, other, id))
        }
      }
    }
  } by {
    if view.can_supply(scenes[id], parcels, period, file, cell) {
      has_source_of(overview, ids, parcels, file, id, cell)
    }
  }
}

proof fn has_source_of(
  overview: Overview,
  ids: [Size],
  parcels: [Parcel],
  file: [u8],
  id: Int,
  cell: Cell,
) {
  spec (scenes, period) = (overview.whole.scenes, overview.whole.period)

  require overview.whole.is_right(file),
    overview.is_shortlist(ids, parcels),
    are_among(parcels, overview.whole.parcels)
  require 0 <= id < scenes.size, view.can_supply(scenes[id], parcels, period, file, cell)

  claim any other in ids {
    other < scenes.size
      and view.can_supply(scenes[other], parcels, period, file, cell)
      and (other == id or mosaic.is_newer(scenes, other, id))
  }

  prove view.can_supply(scenes[id], overview.whole.parcels, period, file, cell)
  prove ledger.times(overview.whole.view.parts, cell) == 1
  prove any rank: Size { ledger.gives(overview.whole.view.parts, rank, cell) }
  prove every other in 0..scenes.size {
    if mosaic.is_newer(scenes, other, id) { scenes[other].date >= scenes[id].date }
  } by {
    view.newer_is_later(scenes, other, id)
  }
}
