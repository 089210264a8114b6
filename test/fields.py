#!/usr/bin/env python3
"""Runs the built program on many fields and first days, a county, and diagonals across the grid."""
import collections
import datetime
import glob
import math
import random

from program import run

GRID = 1 << 24
random.seed(1)


def find_fields(rings, show="totals", days=None):
    """Returns what's printed for each field, and for them all. Corners are in hundredths."""
    with open("fields.txt", "w") as file:
        for i, ring in enumerate(rings):
            corners = ", ".join(f"{x / 100:.2f} {y / 100:.2f}" for x, y in ring + ring[:1])
            ending = f" FROM {days[i]}" if days else ""
            file.write(f"f{i}: POLYGON (({corners})){ending}\n")
    output = run("find", "index", "--fields", "fields.txt", "--show", show)
    each, together = output.split("all fields: ")
    return [text.split(": ", 1)[1][:-1] for text in each.split("field f")[1:]], together


def count_in(report):
    return int(report.split()[0])


def sum_of(reports):
    """Adds up the totals of fields that share no cell. No two scenes have the same date."""
    counts = collections.Counter()
    for report in reports:
        for line in report.splitlines()[1:]:
            title, count = line.split(": ")
            counts[title] += count_in(count)
    total, missing = sum(counts.values()), counts.pop("missing")
    rows = sorted(counts.items(), reverse=True) + [("missing", missing)]
    return f"{total} cells\n" + "".join(f"{title}: {n} cell{'s' * (n != 1)}\n" for title, n in rows)


def spans_of(ring):
    """Returns a y, a first x and an end x for each run of a ring's cells."""
    crossings = collections.defaultdict(list)
    for edge in zip(ring, ring[1:] + ring[:1]):
        (x0, y0), (x1, y1) = sorted(edge, key=lambda corner: corner[1])
        for y in range((y0 + 49) // 100, (y1 + 49) // 100):
            scaled = (x0 - 50) * (y1 - y0) + (100 * y + 50 - y0) * (x1 - x0)
            crossings[y].append(-(-scaled // (100 * (y1 - y0))))
    rows = [(y, sorted(xs)) for y, xs in crossings.items()]
    return [(y, x, end) for y, xs in rows for x, end in zip(xs[::2], xs[1::2]) if x < end]


def write_mask(path, spans):
    ys, xs, ends = zip(*spans)
    left, top = min(xs), min(ys)
    width, height = max(ends) - left, max(ys) + 1 - top
    stride = (width + 7) // 8
    rows = [0] * height
    for y, x, end in spans:
        rows[y - top] |= ((1 << (end - x)) - 1) << (left + 8 * stride - end)
    with open(path, "wb") as file:
        file.write(b"P4 # origin: %d,%d\n%d %d\n" % (left, top, width, height))
        file.writelines(row.to_bytes(stride, "big") for row in rows)


def county(side, corner_count):
    def corner(angle):
        radius = side * (45 + 4 * math.sin(7 * angle)) + random.randrange(3000)
        return round(50 * side + radius * math.cos(angle)), round(50 * side + radius * math.sin(angle))

    return [corner(2 * math.pi * i / corner_count) for i in range(corner_count)]


def square(i, j, side):
    """Returns a ring, in steps of 100 cells."""
    return [(10000 * (i + x), 10000 * (j + y)) for x, y in [(0, 0), (side, 0), (side, side), (0, side)]]


def post(i):
    return 20000 * i + (50 * random.randrange(-80, 81) if 0 < i < 100 else 0)


run("generate", "in", "0,0,9000x9000", "--from", "2026-01-01", "--count", "300")
run("add", "index", *sorted(glob.glob("in/*.pbm")))

# 10,000 tilted fields that divide a square have each of its cells once.
posts = {(i, j): (post(i), post(j)) for i in range(101) for j in range(101)}
tilted = [
    [posts[i, j], posts[i + 1, j], posts[i + 1, j + 1], posts[i, j + 1]][::random.choice([1, -1])]
    for i in range(100) for j in range(100)
]
each, together = find_fields(tilted)
assert len(each) == 10000 and sum(map(count_in, each)) == 20000**2
assert together == f"{20000**2} cells\n" + run("find", "index", "0,0,20000x20000", "--show", "totals")

# With 200 first days between them, their totals are those of their own views.
season = [datetime.date(2026, 1, 1) + datetime.timedelta(50 + i) for i in range(200)]
days = random.choices(season, k=10000)
each, together = find_fields(tilted, days=days)
assert together == sum_of(each)
assert all(line >= str(day) for report, day in zip(each, days) for line in report.splitlines()[1:-1])

# Where 10,000 fields overlap, each piece of ground goes by the earliest of its fields' days.
places = [(i, j) for i in range(100) for j in range(100)]
_, together = find_fields([square(i, j, 2) for i, j in places], days=days)
pieces = collections.defaultdict(list)
for (i, j), day in zip(places, days):
    for piece in [(i, j), (i + 1, j), (i, j + 1), (i + 1, j + 1)]:
        pieces[piece].append(day)
each, _ = find_fields([square(i, j, 1) for i, j in pieces], days=list(map(min, pieces.values())))
assert together == sum_of(each)

# This is large enough to be divided into jobs, and reaches ground that has no scene.
ring = county(14000, 5000)
write_mask("county.pbm", spans_of(ring))
for show in ["parts", "totals", "map"]:
    [report], _ = find_fields([ring], show)
    assert report.split("\n", 1)[1] == run("find", "index", "--mask", "county.pbm", "--show", show), show
    for day in ["2026-10-01", "2027-01-01"]:
        [report], _ = find_fields([ring], show, [day])
        by_mask = run("find", "index", "--mask", "county.pbm", "--show", show, "--from", day)
        assert report.split("\n", 1)[1] == by_mask, (show, day)

ring = county(41000, 100000)
[report], together = find_fields([ring])
assert report == together and count_in(report) == sum(end - x for _, x, end in spans_of(ring))

# A pipeline, and the rest of the grid on each side of it.
far = 100 * GRID
each, together = find_fields([
    [(0, 0), (200, 0), (far, far - 200), (far, far)],
    [(200, 0), (far, 0), (far, far - 200)],
    [(0, 0), (0, far), (far, far)],
])
assert list(map(count_in, each)) == [2 * GRID - 1, (GRID - 1) * (GRID - 2) // 2, GRID * (GRID - 1) // 2]
assert together == f"{GRID**2} cells\n" + run("find", "index", f"0,0,{GRID}x{GRID}", "--show", "totals")

# Its map has a mark wherever it passes, though it misses the middle of every one.
[report], _ = find_fields([[(0, 0), (200, 0), (far, far - 200), (far, far)]], "map")
rows = report.split("\n\n")[0].splitlines()[1:]
drawn = {(column, row) for row, line in enumerate(rows) for column, mark in enumerate(line) if mark != " "}
width = -(-GRID // 72)
ends = [y for start in range(0, GRID, width) for y in (start, min(start + width, GRID) - 1)]
assert drawn == {(x // width, y // (2 * width)) for y in ends for x in (y, y + 1) if x < GRID}
