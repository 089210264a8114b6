// Prints a view for the customer. It has a section for each scene, and then one for what's missing.
import cores
import io
import ./lattice { Lattice }
import ./listing { Listing }
import ./sheet { Run }
import ./view { View }

// A view that needs nothing more from the index. Parts take less memory before they're text.
pub type Report { pub readonly cell_count: Int, body: Body }
type Body = text(Text) | parts(View)

pub fn Report.print(self) {
  match @body {
    :text(text) => io.write_stdout(text)
    :parts(found) => print_parts(found)
  }
}

// The section that has the cells of a rank.
fn section_of(found: View, rank: Size) -> Size {
  claim every i in 0..found.supplies.size {
    if found.supplies[i].rank == rank { result == i }
  }

  claim if rank == found.missing_rank { result == found.supplies.size }

  found.supplies.partition_point(supply => supply.rank < rank)
}

pub fn cells(count: Int) -> Text { "{count} {if count == 1 { "cell" } else { "cells" }}" }

fn add_heading(edit text: Text, found: View, section: Size) {
  var count = found.missing_count
  if found.supplies.get(section) is some(supply) {
    text.add("{supply.date} {supply.name}")
    count = supply.count
  } else {
    text.add("missing")
  }

  text.add(": {cells(count)}\n")
}

fn heading(found: View, section: Size) -> Text {
  var text = ""
  add_heading(edit text, found, section)
  text
}

pub fn totals(found: View) -> Report {
  var text = ""
  for section in 0..=found.supplies.size { add_heading(edit text, found, section) }
  Report { cell_count: found.cell_count(), body: :text(text) }
}

// The totals of an area that has no cells.
pub fn of_nothing() -> Report { Report { cell_count: 0, body: :text("missing: 0 cells\n") } }

// Text is made in batches of about this many lines, which stay in a core's cache.
const batch_lines = 8192

// Returns where each batch of runs starts and ends.
fn batches_of(runs: [read Run]) -> List<(Size, Size)> {
  var batches = List<(Size, Size)>(), start: Size = 0, lines = 0
  for i, run in runs {
    lines += run.rects.size
    if i == runs.size - 1 or (lines >= batch_lines and not listing.are_level(run, runs[i + 1])) {
      batches.push((start, i + 1))
      (start, lines) = (i + 1, 0)
    }
  }

  batches
}

// How many cells the rectangles of one rank have.
spec fn area_of(runs: [read Run], rank: Int) -> Int {
  runs.sum(run => if run.rank == rank { run.cell_count } else { 0 })
}

// Whether each heading's rectangles have just as many cells as it says.
spec fn are_counted(found: View, runs: [read Run]) -> Bool {
  opaque

  area_of(runs, found.missing_rank) == found.missing_count
    and every supply in found.supplies { area_of(runs, supply.rank) == supply.count }
}

// Cutting cells into rectangles isn't proved, so this checks that it has lost none and added none.
fn check_counts(found: View, runs: [read Run]) {
  claim are_counted(found, runs)

  var by_rank = List.filled(found.missing_rank + 1, 0)
  for i, run in runs {
    invariant every rank in 0..by_rank.size { by_rank[rank] == area_of(runs[..i], rank) }

    by_rank[run.rank] += run.cell_count
  }

  is_right = by_rank[found.missing_rank] == found.missing_count
    and found.supplies.all(supply => by_rank[supply.rank] == supply.count)
    and by_rank.sum() == found.cell_count()
  if not is_right {
    panic("the rectangles don't have the cells that were counted")
  }
}

fn text_of(found: View, runs: [read Run], start: Size, end: Size) -> List<u8> {
  proved require are_counted(found, runs)

  var text = Listing(runs[start..end].sum(run => run.rects.size)), first = start
  for i in start..end {
    if i + 2 < end { listing.prefetch(runs[i + 2]) }
    rank = runs[i].rank
    if i == 0 or runs[i - 1].rank != rank { text.add(heading(found, section_of(found, rank))) }
    if i == end - 1 or not listing.are_level(runs[i], runs[i + 1]) {
      text.add_rects(runs[first..i + 1])
      first = i + 1
    }
  }

  text.into_bytes()
}

pub fn parts(take found: View) -> Report {
  Report { cell_count: found.cell_count(), body: :parts(found) }
}

fn print_parts(found: View) {
  runs = listing.in_order(found.cuts)
  check_counts(found, runs)
  batches = batches_of(runs)
  if batches.size == 1 {
    io.write_stdout(text_of(found, runs, 0, runs.size))
  } else {
    cores.fold(
      batches,
      :in_order,
      (),
      ((start, end)) => text_of(found, runs, start, end),
      (edit _, take text) => io.write_stdout(text),
    )
  }

  // A section's heading comes with its first rectangle, and only this one can have none.
  if found.missing_count == 0 { io.write_stdout(heading(found, found.supplies.size)) }
}

const scene_marks = "ABCDEFGHIJKLMNOPQRSTUVWXYZabcdefghijklmnopqrstuvwxyz0123456789"

// Scenes that come after the letters and digits share "+".
fn mark_of(found: View, section: Size) -> u8 {
  if section == found.supplies.size { '.' } else { scene_marks.get(section) else '+' }
}

// Draws the view with a mark for each scene, and then the totals as its key.
pub fn map(found: View, lattice: Lattice) -> Report {
  marks = lattice.draw(found.samples, rank => mark_of(found, section_of(found, rank)))
  var text = ""
  for row in marks.chunks(lattice.column_count()) { text.add("{row.trim_end().utf8_lossy()}\n") }

  text.add("\n")
  if lattice.width > 1 {
    text.add("Each mark shows one of {lattice.width}x{lattice.height} cells.\n")
  }

  for section in 0..=found.supplies.size {
    text.add("{Char(mark_of(found, section))} ")
    add_heading(edit text, found, section)
  }

  Report { cell_count: found.cell_count(), body: :text(text) }
}
