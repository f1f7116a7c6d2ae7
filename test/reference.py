#!/usr/bin/env python3
"""Judges the built program, $PROGRAM, with code that has nothing in common with it.

The format here is written from the comment at the top of src/binary.stet, and the arithmetic is
Python's fractions. So a slip that the program makes alike in writing and reading shows here.
It runs in an empty folder.
"""
import itertools
import math
import os
import random
import struct
import subprocess
import zlib
from collections import namedtuple
from fractions import Fraction
from pathlib import Path

Axis = namedtuple("Axis", "name places ticks essential")
Table = namedtuple("Table", "name places tolerance axes values")
File = namedtuple("File", "is_thinned axes tables")


def encode(file):
    def name(text):
        return bytes([len(text.encode())]) + text.encode()

    out = b"AERO" + struct.pack("<BBII", 1, file.is_thinned, len(file.axes), len(file.tables))
    for axis in file.axes:
        count = len(axis.ticks)
        marks = sum(1 << i for i, tick in enumerate(axis.ticks) if tick in axis.essential)
        out += name(axis.name) + struct.pack(f"<BI{count}i", axis.places, count, *axis.ticks)
        out += marks.to_bytes((count + 7) // 8, "little")
    for table in file.tables:
        out += name(table.name)
        out += struct.pack("<BIB", table.places, table.tolerance, len(table.axes))
        out += struct.pack(f"<{len(table.axes)}I{len(table.values)}i", *table.axes, *table.values)
    return out + struct.pack("<I", zlib.crc32(out))


def decode(data):
    at = 0

    def take(form):
        nonlocal at
        fields = struct.unpack_from("<" + form, data, at)
        at += struct.calcsize("<" + form)
        return fields

    def take_name():
        return take(f"{take('B')[0]}s")[0].decode()

    _, _, is_thinned, axis_count, table_count = take("4sBBII")
    file = File(is_thinned, [], [])
    for _ in range(axis_count):
        name, (places, count) = take_name(), take("BI")
        ticks = take(f"{count}i")
        marks = int.from_bytes(take(f"{(count + 7) // 8}s")[0], "little")
        essential = {tick for i, tick in enumerate(ticks) if marks >> i & 1}
        file.axes.append(Axis(name, places, ticks, essential))
    for _ in range(table_count):
        name, (places, tolerance, count) = take_name(), take("BIB")
        axes = take(f"{count}I")
        values = take(f"{math.prod(len(file.axes[axis].ticks) for axis in axes)}i")
        file.tables.append(Table(name, places, tolerance, axes, values))
    assert encode(file) == data, "the header, the padding, the checksum or the size is wrong"
    return file


def grid(file, table):
    """Maps each grid point to its value, in the order that they're stored."""
    points = itertools.product(*(file.axes[axis].ticks for axis in table.axes))
    return dict(zip(points, table.values))


def interpolate(axes, values, point):
    def neighbors(axis, x):
        low = max(tick for tick in axis.ticks if tick <= x)
        high = min(tick for tick in axis.ticks if tick >= x)
        part = Fraction(x - low, high - low or 1)
        return [(low, 1 - part), (high, part)]

    corners = itertools.product(*map(neighbors, axes, point))
    return sum(
        values[tuple(tick for tick, _ in corner)] * math.prod(weight for _, weight in corner)
        for corner in corners
    )


def draw_file(rng):
    axes = []
    for name in ["speed", "α", "flap", "speed"]:
        span = rng.choice([25, 3000, 2**31])
        ticks = sorted(rng.sample(range(-span, span), rng.choice([1, 2, 5, 9, 17])))
        axes.append(Axis(name, rng.randrange(10), ticks, {t for t in ticks if rng.random() < 0.1}))

    tables = []
    for i in range(rng.randint(1, 5)):
        used = rng.sample([rng.choice([0, 3]), 1, 2], rng.choice([1, 1, 2, 2, 3]))
        scale = rng.choice([1, 1, 1000, 2_000_000])
        bends = [rng.randint(-1, 1) for _ in used]
        values = [
            scale * (rng.randint(-1, 1) + sum(bend * n * n for bend, n in zip(bends, lines)))
            for lines in itertools.product(*(range(len(axes[axis].ticks)) for axis in used))
        ]
        tolerance = scale * rng.choice([0, 2, 5, 40, 2000])
        tables.append(Table(f"t{i}", rng.randrange(10), tolerance, used, values))
    return File(0, axes, tables)


def check_table(original, thinned, at, section, count):
    before, after = original.tables[at], thinned.tables[at]
    assert before[:3] == after[:3] and len(before.axes) == len(after.axes)
    old_axes = [original.axes[axis] for axis in before.axes]
    new_axes = [thinned.axes[axis] for axis in after.axes]
    for old, new in zip(old_axes, new_axes):
        assert (new.name, new.places, new.essential) == (old.name, old.places, old.essential)
        assert (new.ticks[0], new.ticks[-1]) == (old.ticks[0], old.ticks[-1])

    was, now = grid(original, before), grid(thinned, after)
    assert now.items() <= was.items(), "a kept point is new, or has changed"
    errors = {point: interpolate(new_axes, now, point) - value for point, value in was.items()}
    assert max(map(abs, errors.values())) <= before.tolerance

    def row(point):
        error, unit = errors[point], Fraction(1, 10**before.places)
        shown = Fraction(math.ceil(abs(error) * 1000), 1000) * (1 if error > 0 else -1)
        place = [Fraction(x, 10**axis.places) for x, axis in zip(point, old_axes)]
        percent = math.ceil(100 * abs(error) / before.tolerance)
        return place + [was[point] * unit, (was[point] + shown) * unit, shown * unit, percent]

    worst = sorted((point for point in was if errors[point]), key=lambda point: -abs(errors[point]))
    lines = section.splitlines()
    printed = [list(map(Fraction, line[:-1].split())) for line in lines if line.endswith("%")]
    assert lines[0].startswith(f"{before.name}: {len(now)} of {len(was)} values kept")
    assert printed == [row(point) for point in worst[:count]], section


def check(original, count):
    given = encode(original)
    Path("in").write_bytes(given)
    command = [os.environ["PROGRAM"], "thin", "in", "out", "--worst", str(count)]
    report = subprocess.run(command, stdout=subprocess.PIPE, check=True).stdout.decode()

    written = Path("out").read_bytes()
    thinned = decode(written)
    assert Path("in").read_bytes() == given
    assert thinned.is_thinned == 1 and len(written) <= len(given)

    size_line, *sections = report.split("\n\n")
    assert size_line == f"Wrote {len(written)} bytes, down from {len(given)}."
    assert len(sections) == len(thinned.tables) == len(original.tables)
    for at, section in enumerate(sections):
        check_table(original, thinned, at, section, count)


# The two errors here differ by less than the report shows.
check(File(0, [Axis("x", 0, [0, 1, 2, 3000], set())], [Table("t", 0, 5, [0], [0, -1, -1, 1])]), 1)

for seed in range(100):
    rng = random.Random(seed)
    try:
        check(draw_file(rng), rng.choice([1, 3, 50]))
    except Exception:
        print(f"The file drawn from seed {seed} failed.")
        raise
