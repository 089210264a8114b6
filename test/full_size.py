#!/usr/bin/env python3
"""Runs the built program on full-size scenes, and on the largest areas that the grid allows.

The expected view is worked out with no curve at all, from a big integer for each row of cells.
"""
import glob
import os

from program import run

GRID = 1 << 24


def read_scene(path, right):
    """Returns a generated scene's title and rows. In a row, cell x is bit right - 1 - x."""
    with open(path, "rb") as file:
        _, origin, date, size, body = file.read().split(b"\n", 4)
    x, y = map(int, origin.split()[-1].split(b","))
    width, height = map(int, size.split())
    stride = (width + 7) // 8
    rows = {}
    for row in range(height):
        bits = int.from_bytes(body[row * stride:(row + 1) * stride], "big") >> (8 * stride - width)
        shift = right - x - width
        rows[y + row] = bits << shift if shift >= 0 else bits >> -shift
    return f"{date.split()[-1].decode()} {os.path.basename(path)[:-4]}", rows


def expected_view(paths, left, top, width, height):
    missing = [(1 << width) - 1] * height
    view = []
    for title, rows in sorted((read_scene(path, left + width) for path in paths), reverse=True):
        supplied = [missing[row] & rows.get(top + row, 0) for row in range(height)]
        missing = [wanted ^ given for wanted, given in zip(missing, supplied)]
        if any(supplied):
            view.append((title, supplied))
    return view + [("missing", missing)]


def printed_view(output, left, top, width, height):
    sections = []
    for line in output.splitlines():
        if line.startswith(" "):
            sections[-1][2].append(tuple(map(int, line.replace("x", ",").split(","))))
        else:
            title, count = line.split(": ")
            sections.append((title, int(count.split()[0]), []))

    view = []
    for title, count, rects in sections:
        # A rectangle flips its columns at its top, and again below its bottom.
        rows = [0] * (height + 1)
        for x, y, w, h in rects:
            assert top <= y and left <= x
            columns = ((1 << w) - 1) << (left + width - x - w)
            rows[y - top] ^= columns
            rows[y - top + h] ^= columns
        for row in range(height):
            rows[row + 1] ^= rows[row]

        # Rectangles that overlapped would cancel out, and these would differ.
        assert count == sum(w * h for _, _, w, h in rects) == sum(bin(r).count("1") for r in rows)
        view.append((title, rows[:height]))
    return view


def counts(*arguments):
    return [int(line.split()[-2]) for line in run("find", *arguments, "--show", "totals").splitlines()]


# These are the size of Sentinel-2's scenes, and lie across the middle of the grid, where the curve
# makes its longest jump.
run("generate", "in", "8384000,8384000,9000x9000", "--from", "2026-06-01", "--count", "6", "--size", "10980")
scenes = sorted(glob.glob("in/*.pbm"))
run("add", "index", *scenes[3:])
run("add", "index", *scenes[:3])
for area in [(8383001, 8384003, 10001, 9002), (8388500, 8388550, 200, 150), (8388607, 8380000, 1, 20000)]:
    output = run("find", "index", "{},{},{}x{}".format(*area))
    assert printed_view(output, *area) == expected_view(scenes, *area), area

# A scene's own mask, asked for as an area on its own day, is all supplied by that scene.
clear = int(run("list", "index").splitlines()[3].split(", ")[1].split()[0])
assert counts("--mask", scenes[0], "index", "--to", "2026-06-01") == [clear, 0]

# The largest area, and the one with the most ranges.
assert sum(counts("index", f"0,0,{GRID}x{GRID}")) == GRID**2
assert sum(counts("index", f"1,1,{GRID - 2}x{GRID - 2}")) == (GRID - 2) ** 2

# A scene that's as wide as the grid.
with open("strip.pbm", "wb") as strip:
    strip.write(b"P4 # origin: 0,%d\n# date: 2026-07-01\n%d 1\n" % (GRID - 1, GRID) + b"\xf0" * (GRID // 8))
run("add", "index", "strip.pbm")
assert counts("index", f"0,{GRID - 1},{GRID}x1") == [GRID // 2, GRID // 2]
