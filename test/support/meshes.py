"""Meshes as OBJ text, and the large and awkward ones that the scripts use."""
import math
import random
from decimal import Decimal, getcontext
from typing import NamedTuple

from .program import run

getcontext().prec = 100  # This is enough for the scripts' sums and products to be exact.


class Mesh(NamedTuple):
    """Each coordinate is kept as the word that's written. Vertices are numbered from 0."""

    positions: list
    triangles: list
    creases: list

    def text(self):
        lines = ["v %s %s %s\n" % position for position in self.positions]
        lines += [f"f {a + 1} {b + 1} {c + 1}\n" for a, b, c in self.triangles]
        lines += [f"l {a + 1} {b + 1}\n" for a, b in self.creases]
        return "".join(lines)

    def exact_positions(self):
        return [[Decimal(word) for word in position] for position in self.positions]


def parse(text):
    """Reads text that's laid out just as the program writes it without normals."""
    lines = {"v": [], "f": [], "l": []}
    for line in text.splitlines():
        keyword, *words = line.split()
        lines[keyword].append(tuple(words if keyword == "v" else (int(word) - 1 for word in words)))
    mesh = Mesh(lines["v"], lines["f"], lines["l"])
    assert mesh.text() == text
    return mesh


def from_numbers(positions, triangles, creases=(), number_format="%.6f"):
    words = [tuple(number_format % x for x in position) for position in positions]
    return Mesh(words, triangles, list(creases))


def cross(a, b):
    return [a[k - 2] * b[k - 1] - a[k - 1] * b[k - 2] for k in range(3)]


def fender(rows=80):
    """The program's sample, whose rows each have four times that many triangles."""
    return parse(run(f"sample --rows {rows} -o /dev/stdout").stdout)


def fan(blades, number_format="%.6f"):
    rim = [(math.cos(6 * i / blades), math.sin(6 * i / blades), 0) for i in range(blades + 1)]
    triangles = [(0, i + 1, i + 2) for i in range(blades)]
    return from_numbers([(0, 0, 1)] + rim, triangles, number_format=number_format)


def scan(columns, rows):
    """An unevenly spaced sheet with holes, whose triangles are in no order."""
    rng, positions, triangles = random.Random(1), [], []
    for row in range(rows):
        for column in range(columns):
            x, y = column + 0.4 * rng.random(), row + 0.4 * rng.random()
            here, above = len(positions), len(positions) + columns
            positions.append((x, y, 20 * math.sin(x / 40) * math.cos(y / 50)))
            if row + 1 < rows and column + 1 < columns:
                triangles.append((here, here + 1, above))
                if rng.random() < 0.9:
                    triangles.append((above + 1, above, here + 1))
    rng.shuffle(triangles)
    return from_numbers(positions, triangles)


def in_patches(whole, patch_size):
    """Gives each run of that many triangles its own vertices, and marks each crease on just one of
    those patches."""
    numbers, triangles, sides = {}, [], {}
    for at, triangle in enumerate(whole.triangles):
        own = [numbers.setdefault((at // patch_size, vertex), len(numbers)) for vertex in triangle]
        triangles.append(tuple(own))
        for k in range(3):
            sides[frozenset((triangle[k - 1], triangle[k]))] = tuple(sorted((own[k - 1], own[k])))
    positions = [whole.positions[vertex] for _, vertex in numbers]
    return Mesh(positions, triangles, [sides[frozenset(crease)] for crease in whole.creases])


def loose(whole):
    """Gives each triangle its own vertices, as an STL file does."""
    return in_patches(whole, 1)
