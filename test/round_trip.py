#!/usr/bin/env python3
"""Runs large and awkward meshes through the built program, and checks what comes back in exact
decimal arithmetic."""
import math
import os
import random
import re
import struct
import subprocess
import zlib
from collections import Counter
from decimal import Decimal, getcontext
from pathlib import Path

getcontext().prec = 100
random.seed(1)


def run(arguments):
    """Returns what the program printed on standard error."""
    done = subprocess.run([os.environ["PROGRAM"], *arguments.split()], capture_output=True)
    assert done.returncode == 0, done
    return done.stderr.decode()


def read_obj(name):
    lines = {"v": [], "f": [], "l": []}
    for line in Path(name).read_text().splitlines():
        keyword, *words = line.split()
        lines[keyword].append(words)
    return lines


def write_obj(name, positions, triangles):
    with open(name, "w") as file:
        file.writelines("v %.6f %.6f %.6f\n" % position for position in positions)
        file.writelines(f"f {a + 1} {b + 1} {c + 1}\n" for a, b, c in triangles)


def write_scan(name, columns, rows):
    """An unevenly spaced sheet with holes, whose triangles are in no order."""
    positions, triangles = [], []
    for row in range(rows):
        for column in range(columns):
            x, y = column + 0.4 * random.random(), row + 0.4 * random.random()
            here, above = len(positions), len(positions) + columns
            positions.append((x, y, 20 * math.sin(x / 40) * math.cos(y / 50)))
            if row + 1 < rows and column + 1 < columns:
                triangles.append((here, here + 1, above))
                if random.random() < 0.9:
                    triangles.append((above + 1, above, here + 1))
    random.shuffle(triangles)
    write_obj(name, positions, triangles)


def write_fan(name, blades):
    rim = [(math.cos(6 * i / blades), math.sin(6 * i / blades), 0) for i in range(blades + 1)]
    write_obj(name, [(0, 0, 1)] + rim, [(0, i + 1, i + 2) for i in range(blades)])


def write_slivers(name, count, degrees):
    """A square that's cut into strips, which run right across it at an angle."""
    cos, sin = math.cos(math.radians(degrees)), math.sin(math.radians(degrees))
    ends = [(100 * (i % 2), 100 * i / count) for i in range(count + 2)]
    positions = [(x * cos - y * sin, x * sin + y * cos, 0) for x, y in ends]
    write_obj(name, positions, [(i, i + 1 + i % 2, i + 2 - i % 2) for i in range(count)])


def write_broom(name, blades, length):
    """A fan with a long ribbon for a handle, which has a crease at its far end."""
    positions = [(0, 0, 1)] + [
        (math.cos(6 * i / blades), math.sin(6 * i / blades), 0) for i in range(blades)
    ]
    positions += [(1 + i / 10, i % 2, 0) for i in range(length)]
    triangles = [(0, i, i + 1) for i in range(1, blades)]
    triangles += [(i, i + 1, i + 2) for i in range(blades, len(positions) - 2)]
    write_obj(name, positions, triangles)
    with open(name, "a") as file:
        file.write(f"l {len(positions) - 1} {len(positions)}\n")


def write_cones(name, count, blades):
    """A stack of like fans, each of which hangs from the last by one vertex. The top one ends in
    a ribbon of slivers, which has a crease at its far end."""
    turns = [6 * i / blades for i in range(blades)]
    positions, triangles = [], []
    for level in range(count):
        hub = len(positions)
        positions.append((0.3, 0.1, level + 1))
        positions += [(math.cos(t), math.sin(t), level + t * t / 80) for t in turns]
        triangles += [(hub, hub + i, hub + i + 1) for i in range(1, blades)]
        if level > 0:
            triangles.append((hub - 1, hub, hub + 1))
    first = len(positions) - 1
    positions += [(2 + i % 2, i * 0.000288, 0) for i in range(8)]
    triangles += [(i, i + 1, i + 2) for i in range(first, len(positions) - 2)]
    write_obj(name, positions, triangles)
    with open(name, "a") as file:
        file.write(f"l {len(positions) - 1} {len(positions)}\n")


def write_door(name, columns, hem):
    """A crowned skin that turns through a 2 mm fillet into a flange. With `hem`, the fillet's first
    strip is between two creases."""
    profile = [(10 * row - 400, 0) for row in range(40)]
    profile += [(2 * math.sin(k * math.pi / 16), 2 * math.cos(k * math.pi / 16) - 2) for k in range(9)]
    profile += [(2, -7), (2, -12)]
    xs = [10 * (column + 0.4 * random.random()) for column in range(columns)]
    positions = [(x, y, z - (x - 500) ** 2 / 9000 - y * y / 7000) for y, z in profile for x in xs]
    cells = [at for at in range(len(positions) - columns) if (at + 1) % columns]
    triangles = [(at, at + 1, at + columns + 1) for at in cells]
    triangles += [(at, at + columns + 1, at + columns) for at in cells]
    write_obj(name, positions, triangles)
    with open(name, "a") as file:
        file.writelines(f"l {at + 1} {at + 2}\n" for at in cells if hem and at // columns in (40, 41))


def write_patches(name, whole, patch_of):
    """Cuts a mesh into patches that each have their own vertices, and marks each crease on just one.
    `patch_of` is given a triangle's number. Also writes that mesh welded, as welded.obj."""
    for path, patch in ((name, patch_of), ("welded.obj", lambda _: 0)):
        numbers, faces, sides = {}, [], {}
        for at, face in enumerate(whole["f"]):
            own = [numbers.setdefault((patch(at), vertex), len(numbers) + 1) for vertex in face]
            faces.append(own)
            for k in range(3):
                sides[frozenset((face[k - 1], face[k]))] = sorted((own[k - 1], own[k]))
        with open(path, "w") as file:
            file.writelines("v %s %s %s\n" % tuple(whole["v"][int(v) - 1]) for _, v in numbers)
            file.writelines("f %d %d %d\n" % tuple(face) for face in faces)
            file.writelines("l %d %d\n" % tuple(sides[frozenset(ends)]) for ends in whole["l"])


def write_pair(name, panel):
    """A panel that's moved 750 along z, and its mirror image."""
    count = len(panel["v"])
    positions = [(float(x), float(y), float(z) + 750) for x, y, z in panel["v"]]
    triangles = [[int(vertex) - 1 for vertex in face] for face in panel["f"]]
    positions += [(x, y, -z) for x, y, z in positions]
    triangles += [(a + count, c + count, b + count) for a, b, c in triangles]
    write_obj(name, positions, triangles)
    with open(name, "a") as file:
        for first in (0, count):
            file.writelines(f"l {int(a) + first} {int(b) + first}\n" for a, b in panel["l"])


def check_round_trip(name, tolerance, max_bits_per_vertex, options=""):
    summary = run(f"encode {name} -t {tolerance} -o coded.sbp {options}")
    run("decode coded.sbp -o decoded.obj")
    original, decoded = read_obj(name), read_obj("decoded.obj")
    assert decoded["f"] == original["f"] and decoded["l"] == original["l"], name
    assert len(decoded["v"]) == len(original["v"]), name
    precise_count = 0
    for was, now in zip(original["v"], decoded["v"]):
        squared_error = sum((Decimal(a) - Decimal(b)) ** 2 for a, b in zip(was, now))
        assert squared_error <= Decimal(tolerance) ** 2, (name, was, now)
        precise_count += squared_error <= (Decimal(tolerance) / 10_000) ** 2
    anchor_count = int(re.search(r"([0-9,]+) anchor", summary)[1].replace(",", ""))
    assert precise_count >= anchor_count > 0, (name, precise_count, anchor_count)
    assert 8 * os.path.getsize("coded.sbp") <= max_bits_per_vertex * len(original["v"]), name
    return summary


def cross(a, b):
    return [a[k - 2] * b[k - 1] - a[k - 1] * b[k - 2] for k in range(3)]


def length(vector):
    return math.sqrt(sum(x * x for x in vector))


def read_sides(name):
    """Returns the three sides of each triangle, as exact vectors."""
    lines = read_obj(name)
    positions = [[Decimal(x) for x in words] for words in lines["v"]]
    for face in lines["f"]:
        corners = [positions[int(vertex) - 1] for vertex in face]
        yield [[b - a for a, b in zip(corners[k - 1], corners[k])] for k in range(3)]


def check_tilt(name, tolerance, limit, max_bits_per_vertex):
    """No triangle tilts more than the limit unless it's too thin, and the report is true."""
    summary = check_round_trip(name, tolerance, max_bits_per_vertex, f"--max-tilt {limit}")
    tilts, thin = {}, []
    for number, (was, now) in enumerate(zip(read_sides(name), read_sides("decoded.obj")), 1):
        before, after = cross(*was[:2]), cross(*now[:2])
        height = length(before) / max(map(length, was)) if any(before) else 0
        if height * math.sin(math.radians(limit)) < float(tolerance) / 1000:
            thin.append(number)
        else:
            along = sum(a * b for a, b in zip(before, after))
            angle = math.degrees(math.atan2(length(cross(before, after)), along))
            tilts[number] = angle if any(after) else 90

    worst = max(tilts.values())
    assert worst <= limit, (name, worst)
    printed, number = re.search(r"smooth coder (\S+) degrees at triangle (\d+)", summary).groups()
    assert 0.999 * worst <= float(printed) <= worst, (name, worst, summary)
    assert math.isclose(tilts[int(number)], worst, rel_tol=1e-6), (name, summary)
    counted = re.findall(r"too thin: (\S+) triangles?, starting at triangle (\d+)", summary)
    assert counted == ([(f"{len(thin):,}", str(thin[0]))] if thin else []), (name, summary)


def check_seams(name, tolerance, max_bytes_per_copy):
    """Each vertex decodes to just where it does in welded.obj, and the copies add little."""
    run(f"encode welded.obj -t {tolerance} -o welded.sbp")
    run("decode welded.sbp -o decoded.obj")
    expected = dict(zip(map(tuple, read_obj("welded.obj")["v"]), read_obj("decoded.obj")["v"]))
    check_round_trip(name, tolerance, 80)
    positions = read_obj(name)["v"]
    assert read_obj("decoded.obj")["v"] == [expected[tuple(was)] for was in positions], name
    extra_size = os.path.getsize("coded.sbp") - os.path.getsize("welded.sbp")
    assert extra_size < max_bytes_per_copy * (len(positions) - len(expected)), name


def read_picture(name):
    """Returns each line of pixels."""
    png = Path(name).read_bytes()
    width, height = struct.unpack(">II", png[16:24])
    pixels = zlib.decompress(png[41:-16])
    return [pixels[y * (width + 1) + 1 : (y + 1) * (width + 1)] for y in range(height)]


def check_picture(name):
    """The coder's stripes are far closer to the original's than plain rounding's are, over the
    whole picture and in its worst tile of 32 by 32 pixels."""
    lines = read_picture(name)
    third, heading_height = len(lines[0]) // 3, 42
    plain, smooth = Counter(), Counter()
    for y, row in enumerate(lines[heading_height:], heading_height):
        for x in range(third):
            tile = (x // 32, y // 32)
            plain[tile] += abs(row[x] - row[x + third])
            smooth[tile] += abs(row[x] - row[x + 2 * third])
    assert 0 < 10 * sum(smooth.values()) < sum(plain.values())
    assert 5 * max(smooth.values()) < max(plain.values())


def picture_cost(name):
    """Returns the processor time that it takes to encode and draw a mesh."""
    before = os.times().children_user
    run(f"encode {name} -t 0.01 -o coded.sbp --picture timed.png")
    return os.times().children_user - before


def check_picture_cost(name):
    """A mesh takes no more than a few times as long as the fender, which has far more triangles."""
    assert picture_cost(name) < 4 * fender_cost, name


run("sample --rows 224 -o fender.obj")
check_round_trip("fender.obj", "0.1", 2, "--picture fender.png")
check_picture("fender.png")
fender_cost = picture_cost("fender.obj")

write_pair("pair.obj", read_obj("fender.obj"))
summary = check_round_trip("pair.obj", "0.1", 2, "--picture pair.png")
assert summary.endswith("\npicture: from +z, then from -z\n"), summary
check_picture("pair.png")

write_scan("scan.obj", 150, 150)
check_round_trip("scan.obj", "0.02", 80)

# A ribbon this long wanders so far that the tightest tolerance stores it without loss. That takes
# about 31 bits for each coordinate, and 30 more for each vertex's share of the shuffled triangles.
write_scan("strip.obj", 20_000, 2)
check_round_trip("strip.obj", "0.000025", 123)

write_fan("fan.obj", 30_000)
check_round_trip("fan.obj", "0.0001", 2.3)
check_picture_cost("fan.obj")

for degrees in (0, 20, 45, 90, 150):
    write_slivers(f"slivers{degrees}.obj", 6_000, degrees)
    check_picture_cost(f"slivers{degrees}.obj")

# Even the finest step rounds this hub's offset, and the ribbon magnifies that many times over.
write_broom("broom.obj", 50_000, 50_000)
check_round_trip("broom.obj", "0.001", 40)

run("sample -o whole.obj")
whole = read_obj("whole.obj")

# This is the picture that earlier builds drew.
assert "picture" not in run("encode whole.obj -t 0.2 -o coded.sbp -p whole.png")
assert zlib.crc32(b"".join(read_picture("whole.png"))) == 0x557D8AF7

write_patches("loose.obj", whole, lambda at: at)
check_seams("loose.obj", "0.2", 1)

# This lists the fender's 80 rows of 320 triangles as 16 patches, one after another.
order = sorted(range(len(whole["f"])), key=lambda at: (at // 320 // 20, at % 320 // 80))
whole["f"] = [whole["f"][at] for at in order]
write_patches("patches.obj", whole, lambda at: at // 1600)
check_seams("patches.obj", "0.1", 1.5)

# An STL file's triangles may be in any order.
random.shuffle(whole["f"])
write_patches("shuffled.obj", whole, lambda at: at)
check_seams("shuffled.obj", "0.2", 1)

for limit, max_bytes in ((0.1, 10_000), (5, 6_500)):
    check_tilt("whole.obj", "0.2", limit, 8)
    assert os.path.getsize("coded.sbp") < max_bytes, limit

check_tilt("loose.obj", "0.2", 0.1, 1)
check_tilt("scan.obj", "0.02", 0.01, 100)
check_tilt("fan.obj", "0.0001", 0.05, 20)
for hem in (False, True):
    write_door("door.obj", 100, hem)
    for limit in (0.01, 0.1, 1, 45):
        check_tilt("door.obj", "0.2", limit, 50)

# What the finest step loses at each hub adds up along the stack, and would tilt the slivers.
write_cones("cones.obj", 30, 8100)
summary = run("encode cones.obj -t 0.01 --max-tilt 1 -o coded.sbp")
assert float(re.search(r"smooth coder (\S+) degrees", summary)[1]) <= 1
