#!/usr/bin/env python3
"""Runs the built program on many fields in ten years of scenes, where some ground is never clear.

Such ground keeps a search going to the oldest scene. That's fine once, but not for every field.
"""
import datetime
import glob
import os
import random
import resource

from program import run

SIDE = 2048
SIZE = SIDE * SIDE // 8
FIRST_DAY = datetime.date(2017, 1, 1)
random.seed(1)


def find(*arguments):
    """Returns the totals, and the processor time that they took, which other work hardly changes."""
    before = resource.getrusage(resource.RUSAGE_CHILDREN)
    output = run("find", *arguments, "--show", "totals")
    after = resource.getrusage(resource.RUSAGE_CHILDREN)
    return output, after.ru_utime + after.ru_stime - before.ru_utime - before.ru_stime


def add_archive(index, rows_on):
    for year in range(10):
        for day in range(365):
            date = FIRST_DAY + datetime.timedelta(365 * year + day)
            with open(f"in/{date}.pbm", "wb") as file:
                file.write(f"P4 # origin: 0,0\n# date: {date}\n{SIDE} {SIDE}\n".encode())
                file.write(rows_on(365 * year + day))
        paths = sorted(glob.glob("in/2*.pbm"))
        run("add", index, *paths)
        for path in paths:
            os.remove(path)


def write_fields(path, count, side, day_count):
    """Returns each field's rectangle and first day."""
    squares = []
    with open(path, "w") as file:
        for i in range(count * count):
            x, y = i % count * side, i // count * side
            ring = f"{x} {y}, {x + side} {y}, {x + side} {y + side}, {x} {y + side}, {x} {y}"
            day = FIRST_DAY + datetime.timedelta(59 + random.randrange(day_count)) if day_count else None
            file.write(f"f{i}: POLYGON (({ring})){f' FROM {day}' if day else ''}\n")
            squares.append((f"{x},{y},{side}x{side}", day or FIRST_DAY))
    return squares


run("generate", "in", "0,0,1x1", "--from", "2017-01-01", "--count", "20", "--size", str(SIDE))
add_archive("clear", lambda _: b"\xff" * SIZE)

# A lake has all but the western 512 columns.
land = (b"\xff" * 64 + b"\0" * 192) * SIDE
add_archive("lake", lambda _: land)


# Every scene has a few cells of the lake, so none can be left out altogether.
def with_reeds(_):
    rows = bytearray(land)
    for _ in range(3):
        rows[random.randrange(SIZE)] |= 1
    return rows


add_archive("reeds", with_reeds)

# Under clouds, one cell in every 16 by 16 is never clear.
dry = int.from_bytes((b"\x7f\xff" * (SIDE // 16) + b"\xff" * (15 * SIDE // 8)) * (SIDE // 16), "big")
skies = []
for path in sorted(glob.glob("in/sat*.pbm")):
    with open(path, "rb") as file:
        skies.append((int.from_bytes(file.read()[-SIZE:], "big") & dry).to_bytes(SIZE, "big"))
add_archive("ponds", lambda day: skies[day % len(skies)])

for count, side, day_count in [(100, 20, 0), (100, 20, 200), (316, 6, 0)]:
    squares = write_fields("fields.txt", count, side, day_count)
    _, when_clear = find("clear", "--fields", "fields.txt")
    for index in ["lake", "reeds", "ponds"]:
        ground, as_one = find(index, f"0,0,{count * side}x{count * side}")
        output, seconds = find(index, "--fields", "fields.txt")

        # A search of the archive for each field takes dozens of times as long as these two.
        assert seconds < 1 + 4 * (when_clear + as_one), (index, count, day_count, seconds, when_clear, as_one)

        views = [text.split("\n", 1)[1] + "\n" for text in output[:-1].split("\n\n")]
        assert len(views) == len(squares) + 1 and (day_count or views[-1] == ground)
        for i in random.sample(range(len(squares)), 20):
            rect, day = squares[i]
            assert views[i] == find(index, rect, "--from", str(day))[0], (index, rect, day)
