"""What has to hold of any mesh that's encoded, whatever else a script is looking at."""
import re
from decimal import Decimal

from . import meshes
from .program import decode


def check_round_trip(name, original, encoded, tolerance, max_bits_per_vertex):
    """The mesh comes back within the tolerance, with as many precise vertices as the report has
    anchors. Returns the decoded mesh."""
    decoded = meshes.parse(decode(encoded.panel))
    assert decoded.triangles == original.triangles and decoded.creases == original.creases, name
    assert len(decoded.positions) == len(original.positions), name
    precise_count = 0
    for was, now in zip(original.exact_positions(), decoded.exact_positions()):
        squared_error = sum((a - b) ** 2 for a, b in zip(was, now))
        assert squared_error <= Decimal(tolerance) ** 2, (name, was, now)
        precise_count += squared_error <= (Decimal(tolerance) / 10_000) ** 2
    anchor_count = int(re.search(r"([0-9,]+) anchor", encoded.report)[1].replace(",", ""))
    assert precise_count >= anchor_count > 0, (name, precise_count, anchor_count)
    assert 8 * len(encoded.panel) <= max_bits_per_vertex * len(original.positions), name
    return decoded
