#!/usr/bin/env python3
"""Has the built program decode large and awkward meshes with normals, and works each normal out
again from the printed text, in exact decimal arithmetic."""
import math
import os
import random
import subprocess
from collections import defaultdict
from decimal import Decimal, getcontext
from pathlib import Path

getcontext().prec = 100
random.seed(1)


def run(arguments):
    """Returns what the program printed on standard output."""
    done = subprocess.run([os.environ["PROGRAM"], *arguments.split()], capture_output=True)
    assert done.returncode == 0, done
    return done.stdout.decode()


def read_lines(text, keyword):
    return [line.split()[1:] for line in text.splitlines() if line.startswith(keyword + " ")]


def obj_text(positions, triangles):
    lines = ["v %s %s %s\n" % tuple(position) for position in positions]
    return "".join(lines + [f"f {a + 1} {b + 1} {c + 1}\n" for a, b, c in triangles])


def facing(a, b, c):
    u, v = [q - p for p, q in zip(a, b)], [q - p for p, q in zip(a, c)]
    return [u[k - 2] * v[k - 1] - u[k - 1] * v[k - 2] for k in range(3)]


def printed(vector):
    """Returns the words of a normal, or None if the vector comes to nothing."""
    if not any(vector):
        return None
    length = sum(x * x for x in vector).sqrt()
    words = [f"{x / length:.6f}".rstrip("0").rstrip(".") for x in vector]
    return " ".join("0" if word == "-0" else word for word in words)


def corner_normals(original, decoded):
    """Yields the normal of each corner in turn. Copies go by the original's text."""
    firsts = {}
    places = [
        firsts.setdefault(tuple(map(float, words)), at)
        for at, words in enumerate(read_lines(original, "v"))
    ]
    points = [[Decimal(x) for x in words] for words in read_lines(decoded, "v")]
    faces = [[places[int(v) - 1] for v in words] for words in read_lines(decoded, "f")]
    creases = {frozenset(places[int(v) - 1] for v in words) for words in read_lines(decoded, "l")}
    facings = [facing(*(points[place] for place in face)) for face in faces]

    along = defaultdict(list)
    for at, face in enumerate(faces):
        for k in range(3 * (len(set(face)) == 3)):
            along[face[k - 1], face[k]].append(at)

    smoothed = {}
    for at, face in enumerate(faces):
        for place in face:
            if (at, place) not in smoothed:
                fan, unvisited = {at}, [at] * (len(set(face)) == 3)
                while unvisited:
                    for other in faces[unvisited.pop()]:
                        out, back = along[place, other], along[other, place]
                        if len(out) == len(back) == 1 and {place, other} not in creases:
                            unvisited += {*out, *back} - fan
                            fan.update(out + back)
                normal = printed([sum(facings[member][k] for member in fan) for k in range(3)])
                smoothed.update({(member, place): normal for member in fan})
            yield smoothed[at, place] or printed(facings[at]) or "0 0 1"


def check(name, original, tolerance):
    """The text with normals is the text without them, plus just the model's normals."""
    Path("in.obj").write_text(original)
    run(f"encode in.obj -t {tolerance} -o coded.sbp")
    plain = run("decode coded.sbp -o /dev/stdout")

    numbers, normals, faces = {}, corner_normals(original, plain), []
    for face in read_lines(plain, "f"):
        faces.append([f"{v}//{numbers.setdefault(next(normals), len(numbers) + 1)}" for v in face])
    expected = [["v", *words] for words in read_lines(plain, "v")]
    expected += [["vn", normal] for normal in numbers] + [["f", *face] for face in faces]
    expected += [["l", *words] for words in read_lines(plain, "l")]
    text = run("decode --normals coded.sbp -o /dev/stdout")
    assert text == "".join(" ".join(words) + "\n" for words in expected), name

    for words in read_lines(text, "vn"):
        assert abs(math.hypot(*map(float, words)) - 1) < 0.87e-6, (name, words)


fender = run("sample -o /dev/stdout")
check("fender", fender, "0.2")

vertices = read_lines(fender, "v")
loose = [vertices[int(v) - 1] for face in read_lines(fender, "f") for v in face]
check("loose", obj_text(loose, [range(at, at + 3) for at in range(0, len(loose), 3)]), "0.2")

blades = 30_000
rim = [(math.cos(6 * i / blades), math.sin(6 * i / blades), 0) for i in range(blades + 1)]
check("fan", obj_text([(0, 0, 1)] + rim, [(0, i + 1, i + 2) for i in range(blades)]), "0.0001")

# Floats would lose these normals' last decimals, and leave something of the sums that cancel.
for exponent in (-30, 0, 29):
    for reach, size in ((999_999_000, 3), (0, 999_999_000)):
        positions = [
            [f"{reach + random.uniform(-size, size):.4f}e{exponent}" for _ in range(3)]
            for _ in range(90)
        ]
        positions += positions[:10]
        triangles = [random.choices(range(100), k=3) for _ in range(1500)]
        triangles += [triangle[::-1] for triangle in triangles[:300]]
        check(("tangle", exponent, reach), obj_text(positions, triangles), f"1e{exponent}")
