// Joins rectangles where sheets meet, by the same rule as inside a sheet (links.stet).
import ./grid { Rect }
import ./sheet { Open }

// Joins the rectangles from `first` on, which are those left open by a square's quarters. Those
// that don't touch its edge can't grow any more, so they're removed and passed to `close`.
pub fn join(edit open: List<Open>, first: Size, square: Rect, close: fn(Open)) {
  (middle_x, middle_y) = (square.x + square.width / 2, square.y + square.height / 2)
  join_over(edit open, first, middle_x, rect => Spans {
    over: (rect.x, rect.right()),
    along: (rect.y, rect.bottom()),
  })

  join_over(edit open, first, middle_y, rect => Spans {
    over: (rect.y, rect.bottom()),
    along: (rect.x, rect.right()),
  })

  var kept = first
  for i in first..open.size {
    each = open[i]
    if touches_edge(each.rect, square) {
      open[kept] = each
      kept += 1
    } else {
      close(each)
    }
  }

  open.truncate(kept)
}

// Where a rectangle starts and ends, both in the direction that crosses a seam and along it.
data Spans { over: (Int, Int), along: (Int, Int) }

// Of two that are joined, the west or north one takes in the other.
inline fn join_over(edit open: List<Open>, first: Size, seam: Int, spans_of: fn(Rect) -> Spans) {
  var starting = Map<Int, Int>(), ending = List<Int>(), taken = List<Int>()
  for i in first..open.size {
    spans = spans_of(open[i].rect)
    if spans.over.0 == seam { starting[spans.along.0] = i }
    if spans.over.1 == seam { ending.push(i) }
  }

  for i in ending {
    along = spans_of(open[i].rect).along
    j = starting.get(along.0) else continue
    if open[j].rank == open[i].rank and spans_of(open[j].rect).along == along {
      open[i].rect = open[i].rect.spanning(open[j].rect)
      taken.push(j)
    }
  }

  taken.sort()
  for j in reverse taken { open.swap_remove(j) }
}

fn touches_edge(rect: Rect, outer: Rect) -> Bool {
  rect.x == outer.x
    or rect.y == outer.y
    or rect.right() == outer.right()
    or rect.bottom() == outer.bottom()
}
