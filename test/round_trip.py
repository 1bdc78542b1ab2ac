#!/usr/bin/env python3
"""Runs large and awkward meshes through the built program, and checks what comes back in exact
decimal arithmetic."""
import math

from support import meshes
from support.checks import check_round_trip
from support.program import decode, encode, run


def check(name, original, tolerance, max_bits_per_vertex):
    check_round_trip(name, original, encode(original, tolerance), tolerance, max_bits_per_vertex)


def broom(blades, length):
    """A fan with a long ribbon for a handle, which has a crease at its far end."""
    positions = [(0, 0, 1)] + [
        (math.cos(6 * i / blades), math.sin(6 * i / blades), 0) for i in range(blades)
    ]
    positions += [(1 + i / 10, i % 2, 0) for i in range(length)]
    triangles = [(0, i, i + 1) for i in range(1, blades)]
    triangles += [(i, i + 1, i + 2) for i in range(blades, len(positions) - 2)]
    return meshes.from_numbers(positions, triangles, [(len(positions) - 2, len(positions) - 1)])


def check_files_match_pipes():
    """The other checks read OBJ text from standard output, and a file gets the same."""
    fender = meshes.fender()
    assert run("sample -o out.obj").files["out.obj"].decode() == fender.text()
    panel = encode(fender, "0.2").panel
    saved = run("decode in.sbp -o out.obj", {"in.sbp": panel}).files["out.obj"]
    assert saved.decode() == decode(panel)


check_files_match_pipes()
check("scan", meshes.scan(150, 150), "0.02", 80)
check("fan", meshes.fan(30_000), "0.0001", 2.3)

# A ribbon this long wanders so far that the tightest tolerance stores it without loss. That takes
# about 31 bits for each coordinate, and 30 more for each vertex's share of the shuffled triangles.
check("strip", meshes.scan(20_000, 2), "0.000025", 123)

# Even the finest step rounds this hub's offset, and the ribbon magnifies that many times over.
check("broom", broom(50_000, 50_000), "0.001", 40)
