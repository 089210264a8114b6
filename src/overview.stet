// The view of many fields together, from which each one's own is found quickly.
//
// A cell that's never clear keeps a search going to the oldest scene. So the archive is searched
// just once, for all of the fields. A cell's source in a field is either its source there or none,
// and so a field only reads the scenes that supplied some ground near it.
import ./area { Area, Parcel, Shape }
import ./catalog { Catalog, Scene }
import ./grid { Cell, Rect }
import ./index { Ranges }
import ./ledger { Tally }
import ./mosaic { Period }
import ./notes { Detail }
import ./view { View }

// Some tallies that come one after another, and so are near each other.
data District { start: Size, end: Size, bounds: Rect }

fn districts_of(tallies: [Tally]) -> List<District> {
  // A search goes through all of the districts, and then through the tallies of a few.
  size = tallies.size.isqrt()
  var districts = List<District>()
  for i, tally in tallies {
    if edit districts.last() is some(last) and i - last.start < size {
      last.end = i + 1
      last.bounds = last.bounds.spanning(tally.bounds)
    } else {
      districts.push(District { start: i, end: i + 1, bounds: tally.bounds })
    }
  }

  districts
}

pub type Overview {
  pub readonly whole: View,
  scenes: List<Scene>,
  ranked: List<Size>,
  period: Period,
  districts: List<District>,
}

pub fn Overview.of(
  contents: Catalog,
  ranges: Ranges,
  parcels: [Parcel],
  period: Period,
) -> Overview {
  area = Area.of(parcels)
  scenes = ranges.scenes_over(contents, area.bounds(), area.tiles())
  ranked = mosaic.newest_first(scenes, period)
  whole = view.view_from(ranges, scenes, ranked, parcels, period, :places)
  Overview { districts: districts_of(whole.tallies), whole, scenes, ranked, period }
}

// Adds the ranks of the scenes that may supply some of a shape.
fn Overview.add_sources(self, shape: Shape, edit ranks: Set<Size>) {
  bounds = shape.bounds()
  for district in @districts {
    if not district.bounds.overlaps(bounds) or not shape.reaches(district.bounds) { continue }
    for tally in @whole.tallies[district.start..district.end] {
      if tally.rank < @ranked.size and tally.bounds.overlaps(bounds) { ranks.add(tally.rank) }
    }
  }
}

// Returns the positions of the scenes that some of its parcels need, newest first.
fn Overview.shortlist(self, parcels: [Parcel]) -> List<Size> {
  var ranks = Set<Size>()
  for parcel in parcels { @add_sources(parcel.shape, edit ranks) }
  ranks.keys().sorted().map(rank => @ranked[rank])
}

// Returns the view of some of its parcels.
pub fn Overview.find(self, ranges: Ranges, parcels: [Parcel], detail: Detail) -> View {
  view.view_from(ranges, @scenes, @shortlist(parcels), parcels, @period, detail)
}
