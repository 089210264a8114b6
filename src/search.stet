// Looks an area's scenes up in an index, ranks them, and finds its view.
part proofs/search

import ./area { Area, Parcel }
import ./catalog { Catalog, Scene }
import ./curve
import ./grid { Cell }
import ./index { Ranges }
import ./ledger
import ./mosaic { Period }
import ./notes { Detail }
import ./schedule
import ./survey { Layer, Request, Tuning }
import ./view { View }

// A view, with what was asked for and the scenes that it was chosen from. Those are in the order
// that they were added, and `ranked` has the positions of the ones in the period, newest first.
pub type Search {
  pub readonly parcels: ProofOnly<List<Parcel>>,
  pub readonly period: Period,
  pub readonly scenes: List<Scene>,
  pub readonly ranked: List<Size>,
  pub readonly view: View,
}
  claim is_ranking(@ranked, @scenes, @period)
  claim @view.adds_up_to(@parcels)

// Whether its scenes keep to their bounds and each cell went to the right one, if these are the
// bytes of the file of ranges.
pub spec fn Search.is_right(self, file: [u8]) -> Bool {
  @scenes.all(scene => scene.is_in_bounds(file))
    and @view.is_newest_clear(@scenes, @parcels, @period, file)
    and @view.has_ranks(@scenes, @ranked, @parcels, @period, file)
}

// A cell that's in several parcels goes by the earliest of their first days.
pub fn run(
  contents: Catalog,
  ranges: Ranges,
  parcels: [Parcel],
  period: Period,
  detail: Detail,
  tuning: Tuning = Tuning {},
) -> Search {
  claim never uses files except [files.read]
  claim if succeeds { result.parcels == parcels and result.period == period }

  // It asks the index for all of the area, and is right for the scenes that it's given.
  claim if succeeds {
    any Ranges.scenes_over(_, _, ground, tiles) returned given {
      result.scenes == given and every cell: Cell {
        if parcels.any(parcel => parcel.shape.has(cell)) {
          ground.has(cell) and tiles.holds(curve.number(cell))
        }
      }
    }
  }

  claim every file: List<u8> {
    if succeeds and ranges.holds(file) and result.scenes.all(scene => scene.is_in_bounds(file)) {
      result.is_right(file)
    }
  }

  area = Area.of(parcels)
  scenes = ranges.scenes_over(contents, area.bounds(), area.tiles())
  ranked = mosaic.newest_first(scenes, period)
  proof all_have_newest(ranked, scenes, parcels, period)
  found = view_from(ranges, scenes, ranked, parcels, period, detail, tuning)
  Search { parcels: proof_only(parcels), period, scenes, ranked, view: found }
}

pub fn Search.into_view(take self) -> View {
  claim identical(result, @view)

  @view
}

// The scenes are in the order that they were added, and only the ranked ones are read.
pub fn view_from(
  ranges: Ranges,
  scenes: [Scene],
  ranked: [Size],
  parcels: [Parcel],
  period: Period,
  detail: Detail,
  tuning: Tuning = Tuning {},
) -> View {
  // A sheet needs each scene's blocks together, so rectangles are only cut for one first day.
  require detail is not :rects or parcels.all(parcel => parcel.first_day == parcels[0].first_day)
  proved require is_ranking(ranked, scenes, period)
  claim never uses files except [files.read]
  claim if succeeds { result.adds_up_to(parcels) }
  claim every file: List<u8> {
    if succeeds
        and ranges.holds(file)
        and scenes.all(scene => scene.is_in_bounds(file))
        and has_newest(ranked, scenes, parcels, period, file) {
      result.is_newest_clear(scenes, parcels, period, file)
        and result.has_ranks(scenes, ranked, parcels, period, file)
    }
  }

  layers = layers_of(scenes, ranked)
  request = Request { ranges, parcels, layers, detail, tuning, missing_rank: ranked.size }
  found = schedule.run(request)
  spec surveyed = found
  gathered = View.gather(found, scenes, ranked)
  prove every file: List<u8> {
    if schedule.have_sources(surveyed, request, file)
        and scenes.all(scene => scene.is_in_bounds(file))
        and has_newest(ranked, scenes, parcels, period, file) {
      gathered.is_newest_clear(scenes, parcels, period, file)
        and gathered.has_ranks(scenes, ranked, parcels, period, file)
    }
  } by {
    names_sources(gathered, request, scenes, ranked, period, file)
  }

  gathered
}

fn layers_of(scenes: [Scene], ranked: [Size]) -> List<Layer> {
  claim are_layers_of(result, scenes, ranked, ranked.size)

  var layers = List<Layer>()
  for rank, id in ranked {
    // Each scene so far has a layer for each of its patches.
    invariant are_layers_of(layers, scenes, ranked, rank)

    spec earlier = layers
    for done, stored in scenes[id].patches {
      invariant has_added(layers, earlier, rank, scenes[id], done)

      layers.push(Layer { rank, date: scenes[id].date, bounds: scenes[id].bounds, stored })
    }
  }

  layers
}
