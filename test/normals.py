#!/usr/bin/env python3
"""Has the built program decode large and awkward meshes with normals, and works each normal out
again from the printed text, in exact decimal arithmetic."""
import math
import random
from collections import defaultdict

from support import meshes
from support.program import decode, encode


def facing(a, b, c):
    return meshes.cross([q - p for p, q in zip(a, b)], [q - p for p, q in zip(a, c)])


def printed(vector):
    """Returns the words of a normal, or None if the vector comes to nothing."""
    if not any(vector):
        return None
    length = sum(x * x for x in vector).sqrt()
    words = [f"{x / length:.6f}".rstrip("0").rstrip(".") for x in vector]
    return " ".join("0" if word == "-0" else word for word in words)


def corner_normals(original, decoded):
    """Yields the normal of each corner in turn. Copies go by the original's text."""
    firsts = {}
    places = [
        firsts.setdefault(tuple(map(float, words)), at)
        for at, words in enumerate(original.positions)
    ]
    points = decoded.exact_positions()
    faces = [[places[vertex] for vertex in triangle] for triangle in decoded.triangles]
    creases = {frozenset(places[vertex] for vertex in crease) for crease in decoded.creases}
    facings = [facing(*(points[place] for place in face)) for face in faces]

    along = defaultdict(list)
    for at, face in enumerate(faces):
        for k in range(3 * (len(set(face)) == 3)):
            along[face[k - 1], face[k]].append(at)

    smoothed = {}
    for at, face in enumerate(faces):
        for place in face:
            if (at, place) not in smoothed:
                fan, unvisited = {at}, [at] * (len(set(face)) == 3)
                while unvisited:
                    for other in faces[unvisited.pop()]:
                        out, back = along[place, other], along[other, place]
                        if len(out) == len(back) == 1 and {place, other} not in creases:
                            unvisited += {*out, *back} - fan
                            fan.update(out + back)
                normal = printed([sum(facings[member][k] for member in fan) for k in range(3)])
                smoothed.update({(member, place): normal for member in fan})
            yield smoothed[at, place] or printed(facings[at]) or "0 0 1"


def check(name, original, tolerance):
    """The text with normals is the text without them, plus just the model's normals."""
    panel = encode(original, tolerance).panel
    plain = meshes.parse(decode(panel))

    numbers, normals, faces = {}, corner_normals(original, plain), ""
    for triangle in plain.triangles:
        named = [numbers.setdefault(next(normals), len(numbers) + 1) for _ in triangle]
        faces += "f %s %s %s\n" % tuple(f"{v + 1}//{n}" for v, n in zip(triangle, named))
    vertices = meshes.Mesh(plain.positions, [], []).text()
    creases = meshes.Mesh([], [], plain.creases).text()
    listed = "".join(f"vn {normal}\n" for normal in numbers)
    assert decode(panel, "--normals") == vertices + listed + faces + creases, name

    for normal in numbers:
        assert abs(math.hypot(*map(float, normal.split())) - 1) < 0.87e-6, (name, normal)


def tangle(rng, reach, size, exponent):
    """Random triangles, with some vertices copied and some triangles listed again back to front."""
    positions = [
        tuple(f"{reach + rng.uniform(-size, size):.4f}e{exponent}" for _ in range(3))
        for _ in range(90)
    ]
    triangles = [tuple(rng.choices(range(100), k=3)) for _ in range(1500)]
    triangles += [triangle[::-1] for triangle in triangles[:300]]
    return meshes.Mesh(positions + positions[:10], triangles, [])


def check_tangles():
    """Floats would lose these normals' last decimals, and leave something of sums that cancel."""
    rng = random.Random(1)
    for exponent in (-30, 0, 29):
        for reach, size in ((999_999_000, 3), (0, 999_999_000)):
            check(("tangle", exponent, reach), tangle(rng, reach, size, exponent), f"1e{exponent}")


check("fender", meshes.fender(), "0.2")
check("loose", meshes.loose(meshes.fender()._replace(creases=[])), "0.2")
check("fan", meshes.fan(30_000, number_format="%s"), "0.0001")
check_tangles()
