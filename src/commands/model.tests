// What a view and a map have to be, a cell at a time, and how to read them back from the output.
import ../grid { Rect }
import ../plain { SmallRect }

// With so few days, scenes often share one, or fall on the end of a date range.
pub type Day = Int where 1 <= it <= 4
pub type Quarters = Int where 0 <= it <= 4
pub data Shot { spot: SmallRect, day: Day, clear_quarters: Quarters }
pub type Shots = List<Shot> where 1 <= it.size <= 8
pub type Ground = Set<(Int, Int)>

pub fn shot_name(position: Int) -> Text { "s{position.zero_pad(3)}" }

// The spec, a cell at a time. It returns the title that the cell should be printed under.
pub fn expected_source(
  cell: (Int, Int),
  shots: [Shot],
  clear: [Ground],
  from: Day,
  to: Day,
) -> Text {
  var source = "missing", newest_day = 0
  for i, shot in shots {
    if from <= shot.day <= to and clear[i].has(cell) and shot.day >= newest_day {
      (source, newest_day) = ("2026-06-0{shot.day} {shot_name(i)}", shot.day)
    }
  }

  source
}

// The cell that each mark has to show, by its column and row.
fn shown_cells(cells: [(Int, Int)], bounds: Rect) -> Map<(Int, Int), (Int, Int)> {
  width = (max(bounds.width, bounds.height) + 71) / 72
  height = if width == 1 { 1 } else { 2 * width }
  var shown = Map<(Int, Int), (Int, Int)>()
  for (x, y) in cells.sorted_by(cell => (cell.1, cell.0)) {
    (column, row) = ((x - bounds.x) / width, (y - bounds.y) / height)
    (left, top) = (bounds.x + column * width, bounds.y + row * height)
    is_middle = x == left + min(width, bounds.right() - left) / 2
      and y == top + min(height, bounds.bottom() - top) / 2
    if is_middle or not shown.has((column, row)) { shown[(column, row)] = (x, y) }
  }

  shown
}

pub fn cells_text(count: Int) -> Text { "{count} {if count == 1 { "cell" } else { "cells" }}" }

// The totals of some cells, given the title that each is under.
pub fn totals_of(sources: Map<(Int, Int), Text>) -> Text {
  var counts = Map<Text, Int>(), text = "{cells_text(sources.size)}\n"
  for _, title in sources { counts.increment(title) }
  missing = counts.swap_remove("missing") else 0
  for entry in reverse counts.entry_list().sorted_by(entry => entry.key[..]) {
    text.add("{entry.key}: {cells_text(entry.value)}\n")
  }

  text + "missing: {cells_text(missing)}\n"
}

// Returns the title that each cell is printed under, after checking the counts and the order.
pub fn printed_sources(output: Str) -> Map<(Int, Int), Text> {
  var sources = Map<(Int, Int), Text>(), titles = List<Text>(), uncounted = 0
  for line in output.lines() {
    if line.cut(':') is (title, some(count)) {
      expect uncounted == 0
      uncounted = count.trim().cut(' ').0.to_int() else panic("no count in {line}")
      expect uncounted > 0 or title == "missing"
      titles.push(title)
      continue
    }

    numbers = line.trim().replace("x", ",").split(',').filter_map(number => number.to_int())
    [left, top, width, height] = numbers else panic("no rectangle in {line}")
    for y in top..top + height {
      for x in left..left + width {
        expect not sources.has((x, y))
        sources[(x, y)] = titles[titles.size - 1]
        uncounted -= 1
      }
    }
  }

  expect uncounted == 0 and titles.pop() == "missing"
  for i in 1..titles.size { expect titles[i - 1] > titles[i] }
  sources
}

// `areas` are the bounds of the area's shapes.
pub fn expect_map(output: Str, headings: [Str], areas: [Rect], sources: Map<(Int, Int), Text>) {
  (picture, some(below)) = output.cut_last_text("\n\n") else panic("no key in {output}")
  var bounds = areas[0]
  for area in areas { bounds = bounds.spanning(area) }
  key = below.lines()[Int(max(bounds.width, bounds.height) > 72)..]
  expect key.map(line => line[2..]) == headings
  marks = Map.of(key, line => ("{line[2..].cut(':').0}", line[0]))

  var drawn = Map<(Int, Int), u8>()
  for row, line in picture.lines() {
    for column, mark in line.bytes {
      if mark != ' ' { drawn[(column, row)] = mark }
    }
  }

  shown = shown_cells(sources.keys(), bounds)
  expect drawn == Map.of_pairs(shown.map((place, cell) => (place, marks[sources[cell]])))
}
