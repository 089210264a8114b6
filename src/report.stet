// Writes a view out for the customer.
import parallel
import ./cells { Cells }
import ./rects
import ./view { View }

// A scene's cells, or the missing ones.
data Section { title: Text, cells: read Cells }

fn sections_of(found: View) -> List<Section> {
  var sections = List<Section>()
  for supply in found.supplies {
    sections.push(Section { title: "{supply.date} {supply.name}", cells: supply.cells })
  }

  sections.push(Section { title: "missing", cells: found.missing })
  sections
}

fn Section.heading(self) -> Text {
  count = @cells.count()
  "{@title}: {count} {if count == 1 { "cell" } else { "cells" }}\n"
}

pub fn totals<E>(found: View, print: fn([u8]) fails E) {
  for section in sections_of(found) { print(section.heading()) }
}

pub fn parts<E>(found: View, print: fn([u8]) fails E) {
  // Working in batches keeps the cores busy without holding all of the text.
  for batch in sections_of(found).chunks(16) {
    for text in parallel.map(batch, section => section.with_rects()) { print(text) }
  }
}

fn Section.with_rects(self) -> Text {
  var text = @heading()
  for rect in rects.of(@cells) { text.add("  {rect.x},{rect.y},{rect.width}x{rect.height}\n") }
  text
}
