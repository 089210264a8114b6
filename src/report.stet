// Writes a view out for the customer.
import parallel
import ./cells { Cells }
import ./curve
import ./grid { Rect }
import ./rects
import ./view { View }

// A scene's cells, or the missing ones.
data Section { title: Text, cells: read Cells }

fn sections_of(found: View) -> List<Section> {
  var sections = List<Section>()
  for supply in found.supplies {
    sections.push(Section { title: "{supply.date} {supply.name}", cells: supply.cells })
  }

  sections.push(Section { title: "missing", cells: found.missing })
  sections
}

fn Section.heading(self) -> Text {
  count = @cells.count()
  "{@title}: {count} {if count == 1 { "cell" } else { "cells" }}\n"
}

pub fn totals<E>(found: View, print: fn([u8]) fails E) {
  for section in sections_of(found) { print(section.heading()) }
}

pub fn parts<E>(found: View, print: fn([u8]) fails E) {
  // Working in batches keeps the cores busy without holding all of the text.
  for batch in sections_of(found).chunks(16) {
    for text in parallel.map(batch, section => section.with_rects()) { print(text) }
  }
}

fn Section.with_rects(self) -> Text {
  var text = @heading()
  for rect in rects.of(@cells) { text.add("  {rect.x},{rect.y},{rect.width}x{rect.height}\n") }
  text
}

const map_columns = 72
const scene_marks = "ABCDEFGHIJKLMNOPQRSTUVWXYZabcdefghijklmnopqrstuvwxyz0123456789"

// The last section has the missing cells. Scenes that come after the letters and digits share "+".
fn mark_of(section: Int, section_count: Int) -> Char {
  if section == section_count - 1 { '.' } else { Char(scene_marks.get(section) else '+') }
}

// Draws the view with a mark for each scene, and then the totals as its key.
pub fn map<E>(found: View, bounds: Rect, print: fn([u8]) fails E) {
  sections = sections_of(found)
  width = max(bounds.width, bounds.height).ceil_div(map_columns)

  // A character is about twice as tall as it's wide.
  height = if width == 1 { 1 } else { 2 * width }
  for top in bounds.y..bounds.bottom() by height {
    var line = ""
    for left in bounds.x..bounds.right() by width {
      x = (left + min(left + width, bounds.right())) / 2
      y = (top + min(top + height, bounds.bottom())) / 2
      cell = curve.number_of(x, y)
      section = sections.find_where(section => section.cells.meets(cell, cell + 1))
      line.push_char(if section is some(i) { mark_of(i, sections.size) } else { ' ' })
    }

    print("{line.trim_end()}\n")
  }

  print("\n")
  if width > 1 {
    print("Each mark shows the middle one of {width}x{height} cells.\n")
  }

  for i, section in sections { print("{mark_of(i, sections.size)} {section.heading()}") }
}
