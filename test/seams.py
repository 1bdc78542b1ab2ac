#!/usr/bin/env python3
"""Has the built program encode a fender that's cut into patches or loose triangles, and compares
what comes back with the same mesh welded beforehand."""
import random

from support import meshes
from support.checks import check_round_trip
from support.program import decode, encode


def check(name, whole, patch_size, tolerance, max_bytes_per_copy):
    """Each vertex decodes to just where it does in the welded mesh, and the copies add little."""
    welded = meshes.in_patches(whole, len(whole.triangles))
    welded_panel = encode(welded, tolerance).panel
    expected = dict(zip(welded.positions, meshes.parse(decode(welded_panel)).positions))

    original = meshes.in_patches(whole, patch_size)
    encoded = encode(original, tolerance)
    decoded = check_round_trip(name, original, encoded, tolerance, 80)
    assert decoded.positions == [expected[was] for was in original.positions], name
    copy_count = len(original.positions) - len(expected)
    assert len(encoded.panel) - len(welded_panel) < max_bytes_per_copy * copy_count, name


def fender_in_blocks():
    """Lists the fender's 80 rows of 320 triangles as 16 blocks of 1,600, one after another."""
    fender = meshes.fender()
    order = sorted(range(len(fender.triangles)), key=lambda at: (at // 320 // 20, at % 320 // 80))
    return fender._replace(triangles=[fender.triangles[at] for at in order])


def shuffled_fender():
    """An STL file's triangles may be in any order."""
    fender = meshes.fender()
    random.Random(1).shuffle(fender.triangles)
    return fender


check("loose", meshes.fender(), 1, "0.2", 1)
check("patches", fender_in_blocks(), 1600, "0.1", 1.5)
check("shuffled", shuffled_fender(), 1, "0.2", 1)
