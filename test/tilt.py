#!/usr/bin/env python3
"""Has the built program encode large and awkward meshes with a limit on tilt, and measures the
tilts again from the printed text, with exact decimals."""
import math
import random
import re

from support import meshes
from support.checks import check_round_trip
from support.meshes import cross
from support.program import encode


def length(vector):
    return math.sqrt(sum(x * x for x in vector))


def sides_of(mesh):
    """Yields the three sides of each triangle, as exact vectors."""
    positions = mesh.exact_positions()
    for triangle in mesh.triangles:
        corners = [positions[vertex] for vertex in triangle]
        yield [[b - a for a, b in zip(corners[k - 1], corners[k])] for k in range(3)]


def check(name, original, tolerance, limit, max_bits_per_vertex):
    """No triangle tilts more than the limit unless it's too thin, and the report is true. Returns
    the panel file."""
    encoded = encode(original, tolerance, limit)
    decoded = check_round_trip(name, original, encoded, tolerance, max_bits_per_vertex)
    tilts, thin = {}, []
    for number, (was, now) in enumerate(zip(sides_of(original), sides_of(decoded)), 1):
        before, after = cross(*was[:2]), cross(*now[:2])
        height = length(before) / max(map(length, was)) if any(before) else 0
        if height * math.sin(math.radians(limit)) < float(tolerance) / 1000:
            thin.append(number)
        else:
            along = sum(a * b for a, b in zip(before, after))
            angle = math.degrees(math.atan2(length(cross(before, after)), along))
            tilts[number] = angle if any(after) else 90

    worst, report = max(tilts.values()), encoded.report
    assert worst <= limit, (name, worst)
    printed, number = re.search(r"smooth coder (\S+) degrees at triangle (\d+)", report).groups()
    assert 0.999 * worst <= float(printed) <= worst, (name, worst, report)
    assert math.isclose(tilts[int(number)], worst, rel_tol=1e-6), (name, report)
    counted = re.findall(r"too thin: (\S+) triangles?, starting at triangle (\d+)", report)
    assert counted == ([(f"{len(thin):,}", str(thin[0]))] if thin else []), (name, report)
    return encoded.panel


def check_sample():
    for limit, max_bytes in ((0.1, 10_000), (5, 6_500)):
        assert len(check("fender", meshes.fender(), "0.2", limit, 8)) < max_bytes, limit


def door(rng, columns, hem):
    """A crowned skin that turns through a 2 mm fillet into a flange. With `hem`, the fillet's first
    strip is between two creases."""
    turns = [k * math.pi / 16 for k in range(9)]
    profile = [(10 * row - 400, 0) for row in range(40)]
    profile += [(2 * math.sin(t), 2 * math.cos(t) - 2) for t in turns]
    profile += [(2, -7), (2, -12)]
    xs = [10 * (column + 0.4 * rng.random()) for column in range(columns)]
    positions = [(x, y, z - (x - 500) ** 2 / 9000 - y * y / 7000) for y, z in profile for x in xs]
    cells = [at for at in range(len(positions) - columns) if (at + 1) % columns]
    triangles = [(at, at + 1, at + columns + 1) for at in cells]
    triangles += [(at, at + columns + 1, at + columns) for at in cells]
    creases = [(at, at + 1) for at in cells if hem and at // columns in (40, 41)]
    return meshes.from_numbers(positions, triangles, creases)


def check_doors():
    rng = random.Random(1)
    for hem in (False, True):
        original = door(rng, 100, hem)
        for limit in (0.01, 0.1, 1, 45):
            check(("door", hem, limit), original, "0.2", limit, 50)


def cones(count, blades):
    """A stack of like fans, each of which hangs from the last by one vertex. The top one ends in
    a ribbon of slivers, which has a crease at its far end."""
    turns = [6 * i / blades for i in range(blades)]
    positions, triangles = [], []
    for level in range(count):
        hub = len(positions)
        positions.append((0.3, 0.1, level + 1))
        positions += [(math.cos(t), math.sin(t), level + t * t / 80) for t in turns]
        triangles += [(hub, hub + i, hub + i + 1) for i in range(1, blades)]
        if level > 0:
            triangles.append((hub - 1, hub, hub + 1))
    first = len(positions) - 1
    positions += [(2 + i % 2, i * 0.000288, 0) for i in range(8)]
    triangles += [(i, i + 1, i + 2) for i in range(first, len(positions) - 2)]
    return meshes.from_numbers(positions, triangles, [(len(positions) - 2, len(positions) - 1)])


def check_cones():
    """What the finest step loses at each hub adds up along the stack, and could tilt slivers."""
    report = encode(cones(30, 8100), "0.01", 1).report
    assert float(re.search(r"smooth coder (\S+) degrees", report)[1]) <= 1


check_sample()
check("loose", meshes.loose(meshes.fender()), "0.2", 0.1, 1)
check("scan", meshes.scan(150, 150), "0.02", 0.01, 100)
check("fan", meshes.fan(30_000), "0.0001", 0.05, 20)
check_doors()
check_cones()
