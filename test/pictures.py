#!/usr/bin/env python3
"""Has the built program draw large meshes, and checks the pictures and the time that they take."""
import math
import os
import struct
import zlib
from collections import Counter

from support import meshes
from support.checks import check_round_trip
from support.program import encode


def read_picture(png):
    """Returns each line of pixels."""
    width, height = struct.unpack(">II", png[16:24])
    pixels = zlib.decompress(png[41:-16])
    return [pixels[y * (width + 1) + 1 : (y + 1) * (width + 1)] for y in range(height)]


def check_stripes(name, original):
    """The coder's stripes are far closer to the original's than plain rounding's are, over the
    whole picture and in its worst tile of 32 by 32 pixels. Returns the report."""
    encoded = encode(original, "0.1", with_picture=True)
    check_round_trip(name, original, encoded, "0.1", 2)

    lines = read_picture(encoded.picture)
    third, heading_height = len(lines[0]) // 3, 42
    plain, smooth = Counter(), Counter()
    for y, row in enumerate(lines[heading_height:], heading_height):
        for x in range(third):
            tile = (x // 32, y // 32)
            plain[tile] += abs(row[x] - row[x + third])
            smooth[tile] += abs(row[x] - row[x + 2 * third])
    assert 0 < 10 * sum(smooth.values()) < sum(plain.values()), name
    assert 5 * max(smooth.values()) < max(plain.values()), name
    return encoded.report


def pair_of(panel):
    """A panel that's moved 750 along z, and its mirror image."""
    count = len(panel.positions)
    positions = [(float(x), float(y), float(z) + 750) for x, y, z in panel.positions]
    return meshes.from_numbers(
        positions + [(x, y, -z) for x, y, z in positions],
        panel.triangles + [(a + count, c + count, b + count) for a, b, c in panel.triangles],
        panel.creases + [(a + count, b + count) for a, b in panel.creases],
    )


def check_pair():
    """A left and right pair is seen from both ends."""
    report = check_stripes("pair", pair_of(meshes.fender(224)))
    assert report.endswith("\npicture: from +z, then from -z\n"), report


def check_sample():
    """The sample's picture is the one that earlier builds drew."""
    encoded = encode(meshes.fender(), "0.2", with_picture=True)
    assert "picture" not in encoded.report
    assert zlib.crc32(b"".join(read_picture(encoded.picture))) == 0x557D8AF7


def slivers(count, degrees):
    """A square that's cut into strips, which run right across it at an angle."""
    cos, sin = math.cos(math.radians(degrees)), math.sin(math.radians(degrees))
    ends = [(100 * (i % 2), 100 * i / count) for i in range(count + 2)]
    positions = [(x * cos - y * sin, x * sin + y * cos, 0) for x, y in ends]
    return meshes.from_numbers(positions, [(i, i + 1 + i % 2, i + 2 - i % 2) for i in range(count)])


def cost(mesh):
    """Returns the processor time that it takes to encode and draw a mesh."""
    before = os.times().children_user
    encode(mesh, "0.01", with_picture=True)
    return os.times().children_user - before


def check_cost():
    """Thin triangles take no more than a few times as long as a fender, which has far more."""
    limit = 4 * cost(meshes.fender(224))
    assert cost(meshes.fan(30_000)) < limit, "fan"
    for degrees in (0, 20, 45, 90, 150):
        assert cost(slivers(6_000, degrees)) < limit, ("slivers", degrees)


check_stripes("fender", meshes.fender(224))
check_pair()
check_sample()
check_cost()
