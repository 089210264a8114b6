// The rules of a request: which scenes count, in what order, and what each one supplies.
import time { Date }
import ./catalog { Scene }
import ./cells { Cells }

// Both days are included. An end that's none is open.
pub data Period { from: Date? = none, to: Date? = none }

pub fn Period.has(self, date: Date) -> Bool {
  (@from else date) <= date and date <= (@to else date)
}

// Returns the positions of the scenes in the period. Of two with the same date, the one that was
// added later counts as newer.
pub fn newest_first(scenes: [Scene], period: Period) -> List<Size> {
  var ids = List<Size>()
  for id in reverse 0..scenes.size {
    if period.has(scenes[id].date) { ids.push(id) }
  }

  ids.sort_by_int(id => -scenes[id].date.day_number())
  ids
}

// The cells that a scene supplies. The newest scene has rank 0.
pub data Part { rank: Size, cells: Cells }

// Some wanted ground, from which scenes are subtracted one at a time.
pub type Mosaic { pub readonly parts: List<Part>, pub readonly missing: Cells }

pub fn Mosaic.new(take wanted: Cells) -> Mosaic { Mosaic { parts: [], missing: wanted } }

// Gives a scene all of its clear cells that are still missing.
pub fn Mosaic.subtract(edit self, rank: Size, clear: Cells) {
  if clear.is_empty() { return }
  (supplied, missing) = @missing.split(clear)
  if supplied.is_empty() { return }
  @parts.push(Part { rank, cells: supplied })
  @missing = missing
}
