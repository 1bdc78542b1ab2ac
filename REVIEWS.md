# Reviews

## 2027-01-08, of f61f8c3

### Bug: a z that's a Windows-style NaN or infinity is read as 1 or -1

    v 0 0 50
    v 10 0 50
    v 0 10 1.#QNAN0
    f 1 2 3

Encode that with `-t 0.1`, and decode it.

- **The right answer** is "line 3: a vertex needs three finite numbers", with exit code 1. That's what `nan` and `-nan(ind)` get in the same place, and what `1.#QNAN0` gets as an x. Older Windows programs print a NaN this way, as the project's own test of `vn` lines has it, and a height scan with a missed sample would have it in z alone.
- **What happened:** it exits with 0, reports a greatest error of 0.002106, and decodes the vertex as `v 0 10.00106 0.99818`. So the panel has a spike at a height that was never given, with no warning. `1.#INF00` does the same, and `-1.#IND00` gives a z of -0.9952.

### For the owner to decide
These aren't counted as bugs. README.md or NOTES.md names most of them, but each could hurt a user.
1. **Long, thin triangles can put spokes in the reflections.** Take a dome of radius 290 mm, with z = 40 cos(r / 200), in 29 rings of 3,600 segments. At a tolerance of 0.2 it gets 112 anchors, and the picture's stripes break into sharp spokes. With 360 segments they only get corners and a small star at the middle. Plain rounding is worse still, and `--max-tilt 0.1` removes the spokes for 38% more bytes.
2. **A crease of one edge in mid-panel doesn't show in the normals at all,** since they're smoothed around both of its ends. On a 90-degree ridge, the two triangles beside it got the same normals at both ends, 45 degrees from the way that either faces.
3. **An OBJ file that's cut short can give a wrong triangle.** The fender without its `l` lines and its last three bytes ends in `f 12879 13041 130`, which is accepted without a word. The missing line break is the only sign. `g doorf 1 3 4` loses its face, as README.md says.
4. **A double-sided sheet can get normals that point backward,** if its back is split along the other diagonal. On a flat quad with `f 1 2 3`, `f 1 3 4`, `f 2 1 4` and `f 2 4 3`, each triangle has a corner whose normal is opposite to the way that it faces. That follows the ticket's rule.
5. **A seam that's only close opens.** Two patches a millionth of a millimeter apart came back 0.13 apart, at a tolerance of 0.2.
6. **A hem leans.** At a tolerance of 0.2 and with no limit on tilt, one that's 0.5 wide leaned 4 degrees, and one that's 0.1 wide leaned 21.
7. **A forged file of 996 bytes took 1.9 GB** before it was refused.
8. **Far from zero, a printed tilt can be off by more than its last figure.** On tiny meshes 400 million tolerances out, 5.402e-5 degrees was printed as 8.163e-5. Once, a worst tilt of 180 was reported as 118.1. No limit was broken.

### What was tried, with nothing else found
- About 10,000 random tangles and grids, with copies, creases, reversed and repeated triangles, tolerances from 1e-30 to 1e30, and limits on tilt. Distances, seams, tilts and every normal were worked out again in decimals, by a separate model. All of them encoded.
- Meshes of up to 800,000 vertices: strips, a tube, domes, scans, a grille, a comb, hubs, loose triangles, a crease of 400,000 vertices, and creases on every edge. All encoded, and the slowest took 32 seconds.
- About 40 oddities of OBJ text, a file given twice, and the program piped into itself.
- Outputs that reach the input or each other through links and redirection, a full disk, and wrong options.
- Panel files that were cut short or doubled, and 4,000 with a bit changed and the CRC forged. None caused a panic.
- Five files written by the build at f225c79, from before welding. They decode to the same bytes, and get normals.
