// The view of many fields together, from which each one's own is found quickly.
//
// A cell that's never clear keeps a search going to the oldest scene. So the archive is searched
// just once, for all of the fields. A cell's source in a field is either its source there or none,
// and so a field only reads the scenes that supplied some ground near it.
part proofs/overview

import time { Date }
import ./area { Area, Parcel }
import ./catalog { Catalog }
import ./grid { Cell, Rect }
import ./index { Ranges }
import ./ledger { Tally }
import ./mosaic { Period }
import ./notes { Detail }
import ./search { Search }
import ./survey { Tuning }
import ./view { View }

// Each tally keeps to a square of 256 by 256 cells, so that it says where its scene is of use.
const tuning = Tuning { tally_level: 8, expects_long_search: true }

// Some tallies that come one after another, and so are near each other.
data District { start: Size, end: Size, bounds: Rect }

fn districts_of(tallies: [Tally]) -> List<District> {
  claim are_districts_of(result, tallies, tallies.size)

  // A search goes through all of the districts, and then through the tallies of a few.
  size = tallies.size.isqrt()
  var districts = List<District>()
  for i, tally in tallies {
    // Each tally so far is within a district.
    invariant are_districts_of(districts, tallies, i)
    invariant (districts.last()?.end else 0) == i

    if edit districts.last() is some(last) and i - last.start < size {
      last.end = i + 1
      last.bounds = last.bounds.spanning(tally.bounds)
    } else {
      districts.push(District { start: i, end: i + 1, bounds: tally.bounds })
    }
  }

  districts
}

pub type Overview { pub readonly whole: Search, districts: List<District> }
  claim are_districts_of(@districts, @whole.view.tallies, @whole.view.tallies.size)

pub fn Overview.of(
  contents: Catalog,
  ranges: Ranges,
  parcels: [Parcel],
  period: Period,
) -> Overview {
  claim never uses files except [files.read]
  claim if succeeds {
    result.whole.parcels == parcels and result.whole.period == period
  }

  claim every file: List<u8> {
    if succeeds
        and ranges.holds(file)
        and result.whole.scenes.all(scene => scene.is_in_bounds(file)) {
      result.whole.is_right(file)
    }
  }

  whole = search.run(contents, ranges, parcels, period, :counts, tuning)
  Overview { districts: districts_of(whole.view.tallies), whole }
}

// Returns the positions of the scenes that some of its parcels need, newest first.
fn Overview.shortlist(self, parcels: [Parcel]) -> List<Size> {
  claim search.is_ranking(result, @whole.scenes, @whole.period) and @is_shortlist(result, parcels)

  bounds = Area.of(parcels).bounds()
  var ranks = Set<Size>()
  for done, district in @districts {
    // No tally so far has been passed over if it has a cell of the parcels.
    invariant every d in 0..done {
      every i in @districts[d].start..@districts[d].end { @has_source(ranks, parcels, i) }
    }

    invariant every rank: Size { not ranks.has(rank) or rank < @whole.ranked.size }

    if not district.bounds.overlaps(bounds) { continue }
    if not parcels.any(parcel => parcel.shape.reaches(district.bounds)) { continue }
    for i in district.start..district.end {
      invariant every d in 0..done {
        every k in @districts[d].start..@districts[d].end { @has_source(ranks, parcels, k) }
      }

      invariant every k in district.start..i { @has_source(ranks, parcels, k) }
      invariant every rank: Size { not ranks.has(rank) or rank < @whole.ranked.size }

      tally = @whole.view.tallies[i]
      if tally.rank < @whole.ranked.size and tally.bounds.overlaps(bounds) { ranks.add(tally.rank) }
    }
  }

  prove every i in 0..@whole.view.tallies.size { @has_source(ranks, parcels, i) }
  ids = ranks.keys().sorted().map(rank => @whole.ranked[rank])
  prove every rank in 0..@whole.ranked.size { not ranks.has(rank) or ids.has(@whole.ranked[rank]) }
  ids
}

// Returns the view of some of its parcels.
pub fn Overview.find(self, ranges: Ranges, parcels: [Parcel], detail: Detail) -> View {
  proved require are_among(parcels, @whole.parcels)
  claim never uses files except [files.read]
  claim if succeeds { result.adds_up_to(parcels) }

  // It's right for all of the scenes, though it reads only a few.
  claim every file: List<u8> {
    if succeeds and ranges.holds(file) and @whole.is_right(file) {
      result.is_newest_clear(@whole.scenes, parcels, @whole.period, file)
    }
  }

  shortlist = @shortlist(parcels)
  prove every file: List<u8> {
    if @whole.is_right(file) {
      search.has_newest(shortlist, @whole.scenes, parcels, @whole.period, file)
    }
  } by {
    is_enough(self, shortlist, parcels, file)
  }

  search.view_from(ranges, @whole.scenes, shortlist, parcels, @whole.period, detail)
}
