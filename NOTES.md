# Notes

## Rules that must always hold
1. I get my triangle list back exactly: the same triangles, in the same order, with the same corners.
2. Every decoded vertex is within the distance that I stated of its original.
3. Smoothing never crosses an edge that I marked as a crease, whichever patch I marked it on. So a dent on one side of a crease changes nothing on the crease or beyond it. That goes for normals too.
4. Each new anchor goes to the vertex with the greatest remaining error.
5. An anchor holds its vertex to a ten-thousandth of the tolerance, and leaves no dimple in the reflections. The tip of a crease that stops in the middle of a panel may leave a slight one, even where it's an anchor.
6. Vertices that go in at the same place come back at exactly the same place.
7. With a limit on tilt, all of those rules still hold, and no decoded triangle tilts more than the limit, except those that the report counts as too thin. If that can't be met, nothing is written.
8. The worst tilt that's reported is true of the mesh that I decode.
9. With `--normals`, I get the same vertices, triangles and `l` lines as without it. Every corner names a normal that's in the file, and that has length 1, to the decimals printed.
10. A damaged file is refused, and isn't decoded into some other shape.
11. A coordinate that isn't a finite number is never taken for one.
12. A command that's refused because one of its files would overwrite another leaves my existing files as they were.

## Other rules

### Reading a mesh
- Only `l` lines mark creases. Smoothing groups, stored normals and sharp angles mark nothing. Creases come back in order, as an `l` line for each edge.
- A crease has to be a triangle's edge as the input numbers it, and a message names a vertex by the input's number.
- An index of a vertex further down the file is refused, and so is a file with no triangles. Unused vertices, and repeated or degenerate triangles, are kept.
- A vertex is refused if one of its three coordinates has a `#` straight after a point, whatever follows. In a weight, a color or a `vn` line, that `#` starts a comment like any other.
- A line that may hide a vertex, a face or a crease is refused: one with a carriage return in the middle, a vertex that's followed by anything but numbers, a corner with anything but indexes and slashes, a zero byte, no keyword, or a garbled one such as `F`, `f1`, `fo` or an `f` after a stray byte-order mark. So are `surf` and `call`.
- A `vn` or `vt` line may have up to three words after its keyword, and an `s` line one, whatever the words are. A comment or a continuing backslash isn't counted, and the words on the lines that continue it are.
- Any statement but `v`, `f` or `l` may be continued with a backslash. A line that begins with `v`, `f`, `l`, `vn`, `vt` or `s` always starts a new statement, even if it continues a list of names.

### Seams, creases and anchors
- Coordinates are compared as the 64-bit floats that they read as, so two that differ only past about the 16th digit may be copies. Vertices that were merely close aren't, for normals or anything else, even if they decode alike.
- A crease edge whose ends are copies of one point is accepted and comes back, but marks nothing. So smoothing may pass through that point.
- A junction of creases, a crease that meets no junction, and a surface that touches no crease each start with an anchor at their first vertex, since they have no position without one. The printed count includes those.

### Tilt and the report
- A mesh that encodes without a limit on tilt should encode with one. Plain rounding ignores the limit.
- The sample fender at 0.2 takes under 10,000 bytes with a limit of 0.1, and under 6,500 with a limit of 5.
- Numbers that agree to nine figures count as equal: in naming the worst tilt, in judging whether a triangle is too thin, and in choosing the picture's view. A tie for the worst tilt goes to the earliest triangle.
- For the limit, the worst tilts and the picture's view, a triangle has collapsed if its corners are in line as nearly as floats can tell. For the means, it has to have no area at all as floats.
- The report rounds angles down to four figures, and prints a triangle's number with no commas. It leaves out the worst tilts if every triangle is too thin, and the count of thin ones if none is. Its line about the picture comes after those, and only if a picture was asked for.

### The picture
- Triangles that are repeated or wound the wrong way leave no mark. An edge that three or more triangles share is drawn sharp.
- In choosing the view, a triangle that has collapsed has no area, and a mesh with no area is seen from both ends of z.
- From both ends, the mesh is turned over about its long side, so the last two rows are upside down beside the first two. The eye is as far from the mesh's nearest point as it is from a one-sided mesh's middle.

### Normals
- A normal is shared by the triangles that can be reached from each other by going around its point, from one to the next across a shared edge. So it may be smoothed around the end of an edge that three triangles share, as it may around the tip of a crease.
- A triangle that has the same point twice isn't counted among those that share an edge. One whose three points are in line is, and is smoothed through.
- A sum or an area is nothing only if it's exactly zero, in the decimals that `decode` prints.

### Files and exit codes
- Every panel file from an earlier build still decodes, to the same mesh. Only a mesh with copies gets the signature SBP2, which builds from before welding refuse.
- `decode` refuses a forged file with a crease that isn't a triangle's edge.
- Outputs replace existing files, whole or not at all, but never the input or each other, whatever paths, symbolic links or hard links name them. If both outputs name a file that doesn't exist yet, the command is refused, but leaves the new panel file there. Any other failure to write the picture leaves it too, since it's saved first.
- The exit code is 2 for a wrong command line, and 1 for bad input, a limit on tilt that can't be met, or a file that can't be read or written.
