# Notes

## Rules that must always hold
1. I get my triangle list back exactly: the same triangles, in the same order, with the same corners.
2. Every decoded vertex is within the distance that I stated of its original.
3. Smoothing never crosses an edge that I marked as a crease, whichever patch I marked it on. That goes for normals too.
4. Each new anchor goes to the vertex with the greatest remaining error.
5. An anchor holds its vertex precisely, and leaves no dimple in the reflections. The tip of a crease that stops in the middle of a panel may leave a slight one, even where it's an anchor.
6. A damaged file is refused, and isn't decoded into some other shape.
7. Vertices that go in at the same place come back at exactly the same place.
8. With a limit on tilt, no decoded triangle tilts more than it, except those that the report counts as too thin. If that can't be met, nothing is written.
9. Every rule about distance, triangles, creases, anchors and seams holds with a limit as it does without. So a dent on one side of a crease changes nothing on the crease or beyond it.
10. The worst tilt that's reported is true of the mesh that I decode.
11. With `--normals`, I get the same vertices, triangles and `l` lines as without it.
12. Every corner names a normal that's in the file, and that has length 1, to the decimals printed.
13. A coordinate that isn't a finite number is never taken for one.
14. A command that's refused because one of its files would overwrite another leaves my existing files as they were.

## Other rules
- Each edge of an `l` line is a crease. Smoothing groups, stored normals and sharp angles mark nothing.
- Plain rounding is compared at the same tolerance, and not at the same file size.
- Only positions, triangles and creases are kept. Normals, textures, colors and groups are dropped. Creases come back in order, as an `l` line for each edge.
- A face that isn't a triangle, a crease that isn't a triangle's edge, an index of a vertex further down the file, and a file with no triangles are all refused.
- A vertex is refused if one of its three coordinates has a `#` straight after a point, as in `1.#QNAN0`, whatever follows. Any other `#` starts a comment, as in `v 0 10 5#top`, or in a weight, a color or a `vn` line.
- A line that may hide a vertex, a face or a crease is refused too: one with a carriage return in the middle, a vertex that's followed by anything but numbers, a corner with anything but indexes and slashes, a zero byte, no keyword, or a garbled one such as `F`, `f1`, `fo` or an `f` after a stray byte-order mark.
- So is a `vn` or `vt` line with more than three words after its keyword, and an `s` line with more than one, whatever the words are. A comment or a continuing backslash isn't counted. The words on the lines that continue it are, unless one begins with `v`, `f`, `l`, `vn`, `vt` or `s`, which always starts a new statement. That's so even if it continues a list of names.
- A `v`, `f` or `l` line that's continued with a backslash is refused, and so are `surf` and `call`. Other statements may be continued.
- Unused vertices, and repeated or degenerate triangles, are kept.
- Coordinates are compared as the 64-bit floats that they read as, so two that differ only past about the 16th digit may be equal.
- A crease has to be a triangle's edge as the input numbers it, and a message names a vertex by the input's number.
- A crease edge whose ends are copies of one point is accepted and comes back, but marks nothing. So smoothing may pass through that point.
- A mesh with no copies, and every panel file from before meshes were welded, decodes as it did then. Only a mesh with copies gets the signature SBP2, which older builds refuse.
- The tolerance is from 1e-30 to 1e30, and no coordinate may be more than a billion times it.
- An anchor is precise to a ten-thousandth of the tolerance.
- A junction of creases, a crease that meets no junction, and a surface that touches no crease each start with an anchor at their first vertex, since they have no position without one. The printed count includes those.
- Crease vertices stay within about half of the tolerance, and with any limit on tilt they're as precise as anchors. Smoothing may go around the end of a crease that stops in the middle of a panel.
- A strip that's one edge wide between two creases, such as a hem, may lean, within the tolerance and any limit on tilt.
- A mesh that encodes without a limit on tilt should encode with one. Plain rounding ignores the limit.
- The sample fender at 0.2 takes under 10,000 bytes with a limit of 0.1, and under 6,500 with a limit of 5.
- The report numbers triangles from 1 in the input's order, with no commas, and a tie for the worst tilt goes to the earliest. Tilts that agree to nine figures are a tie, and a height that's as close to the line isn't too thin. Angles are rounded down to four figures.
- For the limit and the worst tilts, a triangle has collapsed if its corners are in line as nearly as floats can tell. For the means, it has to have no area at all as floats.
- The report leaves out the worst tilts if every triangle is too thin, and the count of thin ones if none is. The means count thin triangles too.
- In the picture, triangles that are repeated or wound the wrong way leave no mark. An edge that three or more triangles share is drawn sharp.
- In choosing the picture's view, areas that agree to nine figures are a tie, and a sum that's as close to half isn't more than half. A triangle that has collapsed has no area, and a mesh with no area is seen from both ends of z.
- From both ends, the mesh is turned over about its long side, so the last two rows are upside down beside the first two. The eye is as far from the mesh's nearest point as it is from a one-sided mesh's middle.
- The report's line about the picture comes after those about tilt, and only if a picture was asked for.
- A normal is shared by the triangles that can be reached from each other by going around its point, from one to the next across a shared edge. So it may be smoothed around the end of a crease, or of an edge that three triangles share, where that stops in the middle of a panel.
- A triangle that has the same point twice isn't counted among those that share an edge. One whose three points are in line is, and is smoothed through.
- For normals, as everywhere else, vertices are copies only if they went in at one place. Ones that were merely close stay separate, even if they decode alike.
- For normals, a sum or an area is nothing only if it's exactly zero, in the decimals that `decode` prints.
- `decode` refuses a forged file with a crease that isn't a triangle's edge.
- `decode` has no limit on memory, so a small forged file can take gigabytes before it's refused.
- Outputs replace existing files, whole or not at all, but never the input or each other, whatever paths, symbolic links or hard links name them. If both outputs name a file that doesn't exist yet, the command is refused, but leaves the new panel file there.
- The panel file is saved before the picture, so any other failure to write the picture leaves the new panel file.
- The exit code is 2 for a wrong command line, and 1 for bad input, a limit on tilt that can't be met, or a file that can't be read or written.
