// The newest clear view of an area: the rules that it has to meet, and what it holds.
part proofs/view

import time { Date }
import ./area { Parcel }
import ./catalog { Name, Scene }
import ./grid { Cell }
import ./lattice { Sample }
import ./ledger { Ledger, Part, Tally }
import ./mosaic { Period }
import ./notes { Findings }
import ./sheet { Cuts }

// Whether a scene saw a cell clearly, in the period and not before the cell's first day.
pub spec fn can_supply(
  scene: Scene,
  parcels: [Parcel],
  period: Period,
  file: [u8],
  cell: Cell,
) -> Bool {
  period.has(scene.date) and area.allows(parcels, scene.date, cell) and scene.saw(file, cell)
}

// The main rule: whether a scene is the newest of those that can supply a cell.
pub spec fn is_newest_clear(
  scenes: [Scene],
  id: Int,
  parcels: [Parcel],
  period: Period,
  file: [u8],
  cell: Cell,
) -> Bool {
  0 <= id < scenes.size
    and can_supply(scenes[id], parcels, period, file, cell)
    and every other in 0..scenes.size {
      if other != id and can_supply(scenes[other], parcels, period, file, cell) {
        mosaic.is_newer(scenes, id, other)
      }
    }
}

// A scene that supplies some of the area.
pub data Supply { rank: Size, name: Name, date: Date, count: Int }

// The tallies, the samples, the cuts and the parts name a scene by its rank. That's its place among
// the scenes that were searched, and the newest has rank 0.
pub type View {
  pub readonly supplies: List<Supply>,
  pub readonly missing_rank: Size,
  pub readonly missing_count: Int,
  pub readonly tallies: List<Tally>,
  pub readonly samples: List<Sample>,
  pub readonly cuts: List<Cuts>,
  pub readonly parts: ProofOnly<List<Part>>,
}
  // A scene that contributes nothing is never listed.
  claim every supply in @supplies { supply.count > 0 }
  claim every supply in @supplies {
    any cell: Cell { ledger.gives(@parts, supply.rank, cell) }
  }

  // A scene's count is that of the cells that it was given.
  claim every supply in @supplies { supply.count == ledger.total(@parts, supply.rank) }

  claim @missing_count == ledger.total(@parts, @missing_rank)

  claim ledger.are_located(@parts, @tallies)

  // Every cell that was given is under one of the headings.
  claim every rank: Size {
    every cell: Cell {
      if ledger.gives(@parts, rank, cell) {
        rank == @missing_rank or any supply in @supplies { supply.rank == rank }
      }
    }
  }

  // The supplies are newest first, and none is listed twice.
  claim every supply in @supplies { supply.rank < @missing_rank }
  claim every j in 0..@supplies.size {
    every i in 0..j { @supplies[i].rank < @supplies[j].rank }
  }

pub fn View.cell_count(self) -> Int { @missing_count + @supplies.sum(supply => supply.count) }

// Whether each cell of the area is given just once, to a scene or as missing, and no other cell is.
pub spec fn View.adds_up_to(self, parcels: [Parcel]) -> Bool {
  every cell: Cell {
    ledger.times(@parts, cell) == Int(any parcel in parcels { parcel.shape.has(cell) })
  }
}

// The main rule as a customer sees it: each cell is under the name and date of the newest scene
// that can supply it, or else is missing and no scene can.
pub spec fn View.is_newest_clear(
  self,
  scenes: [Scene],
  parcels: [Parcel],
  period: Period,
  file: [u8],
) -> Bool {
  every rank: Size {
    every cell: Cell {
      if ledger.gives(@parts, rank, cell) {
        @is_right_for(rank, cell, scenes, parcels, period, file)
      }
    }
  }
}

pub spec fn View.is_right_for(
  self,
  rank: Int,
  cell: Cell,
  scenes: [Scene],
  parcels: [Parcel],
  period: Period,
  file: [u8],
) -> Bool {
  if rank == @missing_rank {
    return every scene in scenes { not can_supply(scene, parcels, period, file, cell) }
  }

  any supply in @supplies {
    supply.rank == rank and any id in 0..scenes.size {
      is_newest_clear(scenes, id, parcels, period, file, cell)
        and supply.name == scenes[id].name
        and supply.date == scenes[id].date
    }
  }
}

// The main rule again, by rank. An overview chooses a field's scenes by the ranks in its tallies,
// so its proof has to know which scene a rank is. A name can't say that, since no claim makes names
// unique. Nor can this replace the rule by name, since it says nothing of the headings.
pub spec fn View.has_ranks(
  self,
  scenes: [Scene],
  ranked: [Size],
  parcels: [Parcel],
  period: Period,
  file: [u8],
) -> Bool {
  every rank: Size {
    every cell: Cell {
      if ledger.gives(@parts, rank, cell) {
        is_rank_for(rank, cell, scenes, ranked, parcels, period, file)
      }
    }
  }
}

// Whether this is the rank of the newest scene that can supply a cell, or else the one after the
// last and no scene can.
pub spec fn is_rank_for(
  rank: Size,
  cell: Cell,
  scenes: [Scene],
  ranked: [Size],
  parcels: [Parcel],
  period: Period,
  file: [u8],
) -> Bool {
  if rank == ranked.size {
    every scene in scenes { not can_supply(scene, parcels, period, file, cell) }
  } else {
    rank < ranked.size and is_newest_clear(scenes, ranked[rank], parcels, period, file, cell)
  }
}

// The count of cells for each rank, over the jobs so far.
type Counts { by_rank: List<Int>, parts: ProofOnly<List<Part>> = proof_only([]) }
  claim every rank: Size { (@by_rank.get(rank) else 0) == ledger.total(@parts, rank) }
  claim every rank: Size { ledger.is_counted(@parts, rank) }

fn Counts.add(edit self, given: Ledger) {
  claim @parts == old @parts + given.parts and @by_rank.size == old @by_rank.size

  proof ledger.joins(@parts, given.parts)
  for done, tally in given.tallies {
    invariant every rank: Size {
      (@by_rank.get(rank) else 0)
        == ledger.total(@parts, rank) + ledger.tallied(given.tallies[..done], rank)
    }

    @by_rank[tally.rank] += tally.count
  }

  @parts = proof_only(@parts + given.parts)
}

// Whether a supply has the name and date of the scene with its rank.
pub spec fn Supply.is_of(self, scenes: [Scene], ranked: [Size]) -> Bool {
  ranked.get(@rank) is some(id)
    and scenes.get(id) is some(scene)
    and @name == scene.name
    and @date == scene.date
}

// Puts the jobs' findings together. `ranked` has the position in `scenes` of each rank's scene.
pub fn View.gather(take found: List<Findings>, scenes: [Scene], ranked: [Size]) -> View {
  // Gathering loses no cell, and moves none to another scene.
  claim every cell: Cell {
    ledger.times(result.parts, cell) == found.sum(each => ledger.times(each.ledger.parts, cell))
  }

  claim every rank: Size {
    every cell: Cell {
      ledger.gives(result.parts, rank, cell)
        == any each in found { ledger.gives(each.ledger.parts, rank, cell) }
    }
  }

  claim result.missing_rank == ranked.size
  claim every supply in result.supplies { supply.is_of(scenes, ranked) }

  var counts = Counts { by_rank: List.filled(ranked.size + 1, 0) }
  var tallies = List<Tally>(), samples = List<Sample>(), cuts = List<Cuts>()
  for each in take found {
    proof ledger.joins(counts.parts, each.ledger.parts)
    counts.add(each.ledger)
    tallies.extend(each.ledger.tallies)
    samples.extend(each.samples)
    cuts.push(each.cuts)
  }

  supplies = supplies_of(counts.by_rank, scenes, ranked)
  View {
    supplies,
    missing_rank: ranked.size,
    missing_count: counts.by_rank[ranked.size],
    tallies,
    samples,
    cuts,
    parts: counts.parts,
  }
}

fn supplies_of(counts: [Int], scenes: [Scene], ranked: [Size]) -> List<Supply> {
  claim every supply in result {
    supply.is_of(scenes, ranked) and counts.get(supply.rank) == supply.count and supply.count > 0
  }

  claim every rank in 0..ranked.size {
    if (counts.get(rank) else 0) > 0 {
      any supply in result { supply.rank == rank }
    }
  }

  claim every j in 0..result.size {
    every i in 0..j { result[i].rank < result[j].rank }
  }

  var supplies = List<Supply>()
  for rank, id in ranked {
    if counts[rank] > 0 {
      supplies.push(Supply {
        rank,
        name: scenes[id].name,
        date: scenes[id].date,
        count: counts[rank],
      })
    }
  }

  supplies
}
