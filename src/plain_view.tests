// The plain way to answer a request, which subtracts whole lists of ranges from each other.
import ./cells { CellRanges, Range }
import ./plain { from_bits }
import ./plain_rects

fn count(set: CellRanges) -> Int { set.ranges.sum(range => range.end - range.start) }

// Returns the cells that are in any of the sets.
pub fn union(take sets: List<CellRanges>) -> CellRanges {
  if sets.size == 1 { return sets.remove(0) }

  var ranges = List<Range>(), all = CellRanges()
  for set in take sets { ranges.extend(set.ranges) }
  ranges.sort_by_int(range => range.start)
  for range in ranges {
    if range.end > all.end() { all.push(max(range.start, all.end()), range.end) }
  }

  all
}

// Returns the cells that are also in `other`, and those that aren't.
pub fn split(whole: CellRanges, other: CellRanges) -> (CellRanges, CellRanges) {
  var inside = CellRanges(), outside = CellRanges(), next = 0
  for range in whole.ranges {
    var at = range.start
    while at < range.end {
      while next < other.ranges.size and other.ranges[next].end <= at { next += 1 }

      if next == other.ranges.size or other.ranges[next].start >= range.end {
        outside.push(at, range.end)
        break
      }

      overlap = other.ranges[next]
      if at < overlap.start { outside.push(at, overlap.start) }
      end = min(overlap.end, range.end)
      inside.push(max(at, overlap.start), end)
      at = end
    }
  }

  (inside, outside)
}

fn section(title: Str, set: CellRanges) -> Text {
  var text = "{title}: {count(set)} {if count(set) == 1 { "cell" } else { "cells" }}\n"
  for rect in plain_rects.of(set) { text.add("  {rect}\n") }
  text
}

// What `find` has to print for an area, given each scene's title and clear cells, newest first.
pub fn parts(area: CellRanges, scenes: [(Text, CellRanges)]) -> Text {
  var missing = area, text = ""
  for (title, clear) in scenes {
    (supplied, rest) = split(missing, clear)
    if count(supplied) > 0 { text.add(section(title, supplied)) }
    missing = rest
  }

  text + section("missing", missing)
}

test "the count is the number of cells" (bits: u16) {
  expect count(from_bits(bits)) == bits.count_ones()
}

test "every pair of small sets splits as their bits do" {
  for a in 0..128 {
    for b in 0..128 {
      (left, right) = (u16(a), u16(b))
      expect split(from_bits(left), from_bits(right))
        == (from_bits(left & right), from_bits(left & ~right))
    }
  }
}

test "the whole curve can be split" {
  var all = CellRanges()
  all.push(0, cells.curve_length)
  (inside, outside) = split(all, from_bits(0b110))
  expect count(inside) == 2 and count(outside) == cells.curve_length - 2
}

test "a union has the cells of each set" (sets: List<u16>) {
  var all = u16(0)
  for bits in sets { all |= bits }
  expect union(sets.map(from_bits)) == from_bits(all)
}
