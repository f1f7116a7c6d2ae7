#!/usr/bin/env python3
"""Judges the built program, $PROGRAM, with code that has nothing in common with it.

The format here is written from the comment at the top of src/binary.stet, and the arithmetic is
Python's fractions. So a slip that the program makes alike in writing and reading shows here.
It runs in an empty folder.
"""
import functools
import itertools
import math
import os
import random
import re
import struct
import subprocess
import zlib
from collections import namedtuple
from decimal import Decimal
from fractions import Fraction
from pathlib import Path

Axis = namedtuple("Axis", "name places ticks essential")
Table = namedtuple("Table", "name places tolerance axes values")
File = namedtuple("File", "is_thinned axes tables")


def encode(file):
    def name(text):
        return bytes([len(text.encode())]) + text.encode()

    out = b"AERO" + struct.pack("<BBII", 1, file.is_thinned, len(file.axes), len(file.tables))
    for axis in file.axes:
        count = len(axis.ticks)
        marks = sum(1 << i for i, tick in enumerate(axis.ticks) if tick in axis.essential)
        out += name(axis.name) + struct.pack(f"<BI{count}i", axis.places, count, *axis.ticks)
        out += marks.to_bytes((count + 7) // 8, "little")
    for table in file.tables:
        out += name(table.name)
        out += struct.pack("<BIB", table.places, table.tolerance, len(table.axes))
        out += struct.pack(f"<{len(table.axes)}I{len(table.values)}i", *table.axes, *table.values)
    return out + struct.pack("<I", zlib.crc32(out))


def decode(data):
    at = 0

    def take(form):
        nonlocal at
        fields = struct.unpack_from("<" + form, data, at)
        at += struct.calcsize("<" + form)
        return fields

    def take_name():
        return take(f"{take('B')[0]}s")[0].decode()

    _, _, is_thinned, axis_count, table_count = take("4sBBII")
    file = File(is_thinned, [], [])
    for _ in range(axis_count):
        name, (places, count) = take_name(), take("BI")
        ticks = take(f"{count}i")
        marks = int.from_bytes(take(f"{(count + 7) // 8}s")[0], "little")
        essential = {tick for i, tick in enumerate(ticks) if marks >> i & 1}
        file.axes.append(Axis(name, places, ticks, essential))
    for _ in range(table_count):
        name, (places, tolerance, count) = take_name(), take("BIB")
        axes = take(f"{count}I")
        values = take(f"{math.prod(len(file.axes[axis].ticks) for axis in axes)}i")
        file.tables.append(Table(name, places, tolerance, axes, values))
    assert encode(file) == data, "the header, the padding, the checksum or the size is wrong"
    return file


def grid(file, table):
    """Maps each grid point to its value, in the order that they're stored."""
    points = itertools.product(*(file.axes[axis].ticks for axis in table.axes))
    return dict(zip(points, table.values))


def interpolate(axes, values, point):
    def neighbors(axis, x):
        low = max(tick for tick in axis.ticks if tick <= x)
        high = min(tick for tick in axis.ticks if tick >= x)
        part = Fraction(x - low, high - low or 1)
        return [(low, 1 - part), (high, part)]

    corners = itertools.product(*map(neighbors, axes, point))
    return sum(
        values[tuple(tick for tick, _ in corner)] * math.prod(weight for _, weight in corner)
        for corner in corners
    )


def draw_file(rng):
    axes = []
    for name in ["speed", "α", "flap", "speed"]:
        span = rng.choice([25, 3000, 2**31])
        ticks = sorted(rng.sample(range(-span, span), rng.choice([1, 2, 5, 9, 17])))
        axes.append(Axis(name, rng.randrange(10), ticks, {t for t in ticks if rng.random() < 0.1}))

    tables = []
    for i in range(rng.randint(1, 5)):
        used = rng.sample([rng.choice([0, 3]), 1, 2], rng.choice([1, 1, 2, 2, 3]))
        scale = rng.choice([1, 1, 1000, 2_000_000])
        bends = [rng.randint(-1, 1) for _ in used]
        values = [
            scale * (rng.randint(-1, 1) + sum(bend * n * n for bend, n in zip(bends, lines)))
            for lines in itertools.product(*(range(len(axes[axis].ticks)) for axis in used))
        ]
        tolerance = scale * rng.choice([0, 1, 2, 5, 40, 2000])
        tables.append(Table(f"t{i}", rng.randrange(10), tolerance, used, values))
    return File(0, axes, tables)


def at_level(file, level, held):
    def scale(table):
        scaled = min(table.tolerance * level // 100, 2**32 - 1)
        return table._replace(tolerance=scaled or 1) if table.tolerance else table

    return file._replace(tables=[t if t.name in held else scale(t) for t in file.tables])


def show_tolerance(table):
    return f"{Decimal(table.tolerance).scaleb(-table.places):f}"


def check_table(original, thinned, at, section, count, tolerance):
    before, after = original.tables[at], thinned.tables[at]
    assert (*before[:2], tolerance) == after[:3] and len(before.axes) == len(after.axes)
    old_axes = [original.axes[axis] for axis in before.axes]
    new_axes = [thinned.axes[axis] for axis in after.axes]
    for old, new in zip(old_axes, new_axes):
        assert (new.name, new.places, new.essential) == (old.name, old.places, old.essential)
        assert (new.ticks[0], new.ticks[-1]) == (old.ticks[0], old.ticks[-1])

    was, now = grid(original, before), grid(thinned, after)
    assert now.items() <= was.items(), "a kept point is new, or has changed"
    errors = {point: interpolate(new_axes, now, point) - value for point, value in was.items()}
    assert max(map(abs, errors.values())) <= tolerance

    def row(point):
        error, step = errors[point], Fraction(1, 10**before.places)
        shown = Fraction(math.ceil(abs(error) * 1000), 1000) * (1 if error > 0 else -1)
        place = [Fraction(x, 10**axis.places) for x, axis in zip(point, old_axes)]
        percent = math.ceil(100 * abs(error) / tolerance)
        return place + [was[point] * step, (was[point] + shown) * step, shown * step, percent]

    worst = sorted((point for point in was if errors[point]), key=lambda point: -abs(errors[point]))
    lines = section.splitlines()
    printed = [list(map(Fraction, line[:-1].split())) for line in lines if line.endswith("%")]
    assert printed == [row(point) for point in worst[:count]], section

    heading = f"{before.name}: {len(now)} of {len(was)} values kept"
    heading += f", tolerance {show_tolerance(after)}"
    if tolerance < before.tolerance:
        heading += f", tightened from {show_tolerance(before)}"
    if tolerance > before.tolerance:
        heading += f", loosened from {show_tolerance(before)}"
        over = sum(abs(error) > before.tolerance for error in errors.values())
        over_line = lines.pop(1 + len(new_axes))
        assert over_line == f"  Over the original tolerance: {over} of {len(was)} points"
    assert lines[0] == heading and not any("Over the" in line for line in lines), section


def thin(*words):
    command = [os.environ["PROGRAM"], "thin", *map(str, words)]
    return subprocess.run(command, capture_output=True, encoding="utf-8")


def check(original, count):
    Path("in").write_bytes(encode(original))
    check_success(thin("in", "out", "--worst", count), original, original, count, "")


def check_success(run, original, scaled, count, fit_line):
    assert run.returncode == 0, run.stderr
    given, written = encode(original), Path("out").read_bytes()
    thinned = decode(written)
    assert Path("in").read_bytes() == given
    assert thinned.is_thinned == 1 and len(written) <= len(given)

    top, *sections = run.stdout.split("\n\n")
    assert top == f"Wrote {len(written)} bytes, down from {len(given)}.{fit_line}"
    assert len(sections) == len(thinned.tables) == len(original.tables)
    for at, section in enumerate(sections):
        check_table(original, thinned, at, section, count, scaled.tables[at].tolerance)


def check_fit(original, rng):
    """Judges a run with --fit by plain runs on scaled inputs. Returns which way it ended."""
    held = [table.name for table in original.tables if rng.random() < 0.25]
    up_to, count = rng.choice([100, 101, 700, 10000]), rng.choice([0, 3])

    @functools.cache
    def plain(level):
        Path("scaled").write_bytes(encode(at_level(original, level, held)))
        thin("scaled", "plain").check_returncode()
        return Path("plain").read_bytes()

    room = len(plain(rng.choice([0, 30, 100, 500, 10000, 10000]))) + rng.choice([-1, 0, 0, 5])

    def fits(level):
        return len(plain(level)) <= room

    def fit(ceiling):
        holds = [word for name in held for word in ["--hold", name]]
        return thin("in", "out", "--worst", count, "--fit", room, "--up-to", ceiling, *holds)

    Path("in").write_bytes(encode(original))
    old = encode(File(1, [], []))
    Path("out").write_bytes(old)
    run = fit(up_to)
    # Each of these is tried only if none before it fits.
    allowed = [100, *range(50, 100), up_to, *range(up_to - 50, up_to)]
    enough = next(filter(fits, allowed), None)
    if enough is not None:
        assert run.returncode == 0, run.stderr
        level = int(re.search(r"at (\d+)% of the tolerances", run.stdout)[1])
        assert level <= enough and (level <= 100) == (enough <= 100)
        assert fits(level) and (level == 0 or not fits(level - 1))
        assert Path("out").read_bytes() == plain(level)
        spare = room - len(plain(level))
        line = f"\nFits in {room} bytes with {spare} to spare, at {level}% of the tolerances."
        check_success(run, original, at_level(original, level, held), count, line)
        assert fit(up_to).stdout == run.stdout
        return "tightest" if level == 0 else "tightened" if level <= 100 else "loosened"

    assert (run.returncode, run.stdout, Path("out").read_bytes()) == (4, "", old)
    if not fits(10000):
        assert run.stderr == f"thinner: in: needs {len(plain(10000))} bytes even at 10000%\n"
        return "never fits"

    level = int(re.search(r"would fit at (\d+)%", run.stderr)[1])
    message = f"needs {len(plain(up_to))} bytes at {up_to}%, but would fit at {level}%"
    assert run.stderr == f"thinner: in: {message}\n"
    assert level > up_to and fits(level) and not fits(level - 1)
    assert fit(level).returncode == 0
    return "would fit"


# The two errors here differ by less than the report shows.
check(File(0, [Axis("x", 0, [0, 1, 2, 3000], set())], [Table("t", 0, 5, [0], [0, -1, -1, 1])]), 1)

endings = set()
for seed in range(100):
    rng = random.Random(seed)
    try:
        drawn = draw_file(rng)
        check(drawn, rng.choice([1, 3, 50]))
        endings.add(check_fit(drawn, rng))
    except Exception:
        print(f"The file drawn from seed {seed} failed.")
        raise

assert endings == {"tightest", "tightened", "loosened", "would fit", "never fits"}, endings
