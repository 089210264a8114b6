// The rules of a request: which scenes count, in what order, and what each one supplies.
import time { Date }
import ./catalog { Scene }
import ./cells { Cells }

// Both days are included. An end that's none is open.
pub data Period { from: Date? = none, to: Date? = none }

pub fn Period.has(self, date: Date) -> Bool {
  claim result
    == not ((@from is some(first) and date < first) or (@to is some(last) and date > last))

  (@from else date) <= date and date <= (@to else date)
}

// Returns the positions of the scenes in the period. Of two with the same date, the one that was
// added later counts as newer.
pub fn newest_first(scenes: [Scene], period: Period) -> List<Size> {
  claim every id in result { id < scenes.size }
  claim every id in 0..scenes.size { result.has(id) == period.has(scenes[id].date) }
  claim every j in 0..result.size {
    every i in 0..j { is_newer(scenes, result[i], result[j]) }
  }

  var ids = List<Size>()
  for id in reverse 0..scenes.size {
    invariant every j in 0..ids.size {
      every i in 0..j { ids[i] > ids[j] }
    }

    if period.has(scenes[id].date) { ids.push(id) }
  }

  ids.sort_by_int(id => -scenes[id].date.day_number())
  ids
}

spec fn is_newer(scenes: [Scene], a: Int, b: Int) -> Bool {
  0 <= a < scenes.size
    and 0 <= b < scenes.size
    and (scenes[a].date.day_number() > scenes[b].date.day_number()
      or (scenes[a].date.day_number() == scenes[b].date.day_number() and a > b))
}

// The cells that a scene supplies. The newest scene has rank 0.
pub data Part { rank: Size, cells: Cells }

// Some wanted ground, from which scenes are subtracted one at a time.
pub type Mosaic {
  pub readonly parts: List<Part>,
  pub readonly missing: Cells,
  pub readonly wanted: ProofOnly<Cells>,
}
  // The parts and the missing cells add up to just what's wanted.
  claim every cell: Int {
    @wanted.holds(cell) == (@missing.holds(cell) or any part in @parts { part.cells.holds(cell) })
  }

  // No cell is in two of them.
  claim every part in @parts {
    every cell: Int { not (part.cells.holds(cell) and @missing.holds(cell)) }
  }
  claim every j in 0..@parts.size {
    every i in 0..j {
      every cell: Int {
        not (@parts[i].cells.holds(cell) and @parts[j].cells.holds(cell))
      }
    }
  }

  // A scene that supplies nothing has no part.
  claim every part in @parts { not part.cells.is_empty() }

pub fn Mosaic.new(take wanted: Cells) -> Mosaic {
  claim result.wanted == old wanted and result.missing == old wanted and result.parts.is_empty()

  Mosaic { parts: [], wanted: proof_only(wanted), missing: wanted }
}

// Gives a scene all of its clear cells that are still missing.
pub fn Mosaic.subtract(edit self, rank: Size, clear: Cells) {
  claim @wanted == old @wanted
  claim every cell: Int {
    @missing.holds(cell) == ((old @missing).holds(cell) and not clear.holds(cell))
  }

  // The scenes that came earlier keep their cells. With the type's claims, this means that the new
  // part has just the cells that are no longer missing.
  claim @parts == old @parts
    or (@parts.size == old @parts.size + 1
      and @parts[..old @parts.size] == old @parts
      and @parts[old @parts.size].rank == rank)

  if clear.is_empty() { return }
  (supplied, missing) = @missing.split(clear)
  if supplied.is_empty() { return }
  @parts.push(Part { rank, cells: supplied })
  @missing = missing
}
