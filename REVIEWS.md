# Reviews

## 2027-01-08, of f61f8c3

### Bug: a z that's a Windows-style NaN or infinity is read as 1 or -1

    v 0 0 50
    v 10 0 50
    v 0 10 1.#QNAN0
    f 1 2 3

Encode that with `-t 0.1`, and decode it.

- **The right answer** is "line 3: a vertex needs three finite numbers", with exit code 1. That's what `nan` and `-nan(ind)` get in the same place, and what `1.#QNAN0` gets as an x. Older Windows programs print a NaN this way, as the project's own test of `vn` lines has it, and a height scan with a missed sample would have it in z alone.
- **What happened:** it exits with 0, reports a greatest error of 0.002106, and decodes the vertex as `v 0 10.00106 0.99818`. So the panel has a spike at a height that was never given, with no warning. `1.#INF00` does the same, and `-1.#IND00` gives a z of -0.9952.

### For the owner to decide
These aren't counted as bugs. README.md or NOTES.md names most of them, but each could hurt a user.
1. **Long, thin triangles can put spokes in the reflections.** Take a dome of radius 290 mm, with z = 40 cos(r / 200), in 29 rings of 3,600 segments. At a tolerance of 0.2 it gets 112 anchors, and the picture's stripes break into sharp spokes. With 360 segments they only get corners and a small star at the middle. Plain rounding is worse still, and `--max-tilt 0.1` removes the spokes for 38% more bytes.
2. **A crease of one edge in mid-panel doesn't show in the normals at all,** since they're smoothed around both of its ends. On a 90-degree ridge, the two triangles beside it got the same normals at both ends, 45 degrees from the way that either faces.
3. **An OBJ file that's cut short can give a wrong triangle.** The fender without its `l` lines and its last three bytes ends in `f 12879 13041 130`, which is accepted without a word. The missing line break is the only sign. `g doorf 1 3 4` loses its face, as README.md says.
4. **A double-sided sheet can get normals that point backward,** if its back is split along the other diagonal. On a flat quad with `f 1 2 3`, `f 1 3 4`, `f 2 1 4` and `f 2 4 3`, each triangle has a corner whose normal is opposite to the way that it faces. That follows the ticket's rule.
5. **A seam that's only close opens.** Two patches a millionth of a millimeter apart came back 0.13 apart, at a tolerance of 0.2.
6. **A hem leans.** At a tolerance of 0.2 and with no limit on tilt, one that's 0.5 wide leaned 4 degrees, and one that's 0.1 wide leaned 21.
7. **A forged file of 996 bytes took 1.9 GB** before it was refused.
8. **Far from zero, a printed tilt can be off by more than its last figure.** On tiny meshes 400 million tolerances out, 5.402e-5 degrees was printed as 8.163e-5. Once, a worst tilt of 180 was reported as 118.1. No limit was broken.

### What was tried, with nothing else found
- About 10,000 random tangles and grids, with copies, creases, reversed and repeated triangles, tolerances from 1e-30 to 1e30, and limits on tilt. Distances, seams, tilts and every normal were worked out again in decimals, by a separate model. All of them encoded.
- Meshes of up to 800,000 vertices: strips, a tube, domes, scans, a grille, a comb, hubs, loose triangles, a crease of 400,000 vertices, and creases on every edge. All encoded, and the slowest took 32 seconds.
- About 40 oddities of OBJ text, a file given twice, and the program piped into itself.
- Outputs that reach the input or each other through links and redirection, a full disk, and wrong options.
- Panel files that were cut short or doubled, and 4,000 with a bit changed and the CRC forged. None caused a panic.
- Five files written by the build at f225c79, from before welding. They decode to the same bytes, and get normals.

## 2027-01-08, a second review, of 6949846
This one looked mostly at the picture, the report, irregular meshes and interrupted runs. The bug above is still there.

### Bug: the picture of a left and right pair of panels is edge-on, or blank
These are two flat doors, each facing outward.

    v 0 0 800
    v 1000 0 800
    v 1000 600 800
    v 0 600 800
    v 0 0 -800
    v 1000 0 -800
    v 1000 600 -800
    v 0 600 -800
    f 1 2 3
    f 1 3 4
    f 5 7 6
    f 5 8 7

Encode that with `-t 0.2 -p doors.png`.

- **The right answer** is a picture with striped reflections in it, as SPEC.md and README.md promise. The first door gets one by itself, and so does the pair if the second door is wound the wrong way.
- **What happened:** it exits with 0 and no warning, and below the three headings every pixel is the gray background.
- **Curved panels fare little better.** With a crown of 30 mm, the doors are thin slivers that cover 3% of the picture. The sample fender, moved 750 along z and joined by its mirror image, covers 9%, where one fender covers 61%. A single round band, 600 across and 200 wide, is blank but for a few specks.

### For the owner to decide
These aren't counted as bugs.
1. **The picture may show the back of a panel, and doesn't say so.** A closed door, with a skin that bulges 40 mm and a flat inner panel, shows its skin if that faces +z. Its mirror image shows only the inner panel, where plain rounding looks flawless. And a hood with half of its triangles wound the wrong way is drawn from underneath if that half is listed first, and from above if it's listed second.
2. **The mean tilt is weighted by area,** which neither README.md nor NOTES.md says. On a door with half of its triangles in a 1 mm fillet, the report gave 0.02857 degrees, where the plain mean over the triangles is 2.85.
3. **A refused command can still replace a file.** `-o keep.sbp -p keep.sbp` exits with 1 and says "an output would overwrite keep.sbp". But by then an earlier keep.sbp, made at a tolerance of 0.01, had been replaced by the new one, made at 1.
4. **A seam opens if its two sides are divided differently.** Two patches that met exactly along a straight line, in 40 steps on one side and 41 on the other, came back 0.15 apart at a tolerance of 0.2.
5. **Encoding a decoded mesh moves it again.** At a tolerance of 0.2, the fender was 0.22 from the first original after two round trips, and 0.38 after ten.
6. **The picture is slow on many layers.** 400 stacked plates, with only 3,200 triangles in all, took 33 seconds, and 50 plates took 4.
7. **`sample` allows more rows than fit in memory.** `--rows 2000` took 1.6 GB. At that rate the limit of 32,767, which wasn't run, would take over 400 GB.

### What was tried, with nothing else found
- About 4,000 irregular meshes of roughly 100 to 40,000 vertices: deep local refinement, branching strips, many triangles on one edge, chains of patches that touch at corners, perforated sheets, triangulated outlines and sheets with long tails. They had random creases and orders, tolerances from 0.001 to 100, and often a limit on tilt, from 0.01 to 45. All encoded, kept their triangles and were within the tolerance. With a limit, creases were as precise as anchors.
- 900 runs on evenly spaced domes, looking for dimples at short creases, small loops, junctions and parts that touch at a point. The reported worst tilt was at most 0.42 of plain rounding's, at the tip of a crease.
- One core against four, which gave the same panel file and picture. Eight encoders writing to one file, which left one that decodes.
- 120 runs of `sample` that were interrupted or killed near the end. Each left the old file or a whole new one, and nothing beside it. A replaced file keeps its permissions.
- Ten files from the builds at 56466bb and e0f89c2, from before limits on tilt and before normals. They decode to the same bytes, and get normals.
