# Notes

## Open questions
- **Do the words of a wrapped `vn`, `vt` or `s` line count together?** They do for now, since a face could otherwise be lost on its second line. And a line that begins with one of those keywords is counted even if it continues a list of names.
- **Does a crease edge of no length mark anything?** If its ends are copies of one point, it's accepted and comes back, but the welded mesh has no edge there. So smoothing may pass through that point.

## Rules that must always hold
1. I get my triangle list back exactly: the same triangles, in the same order, with the same corners.
2. Every decoded vertex is within the distance that I stated of its original.
3. Smoothing never crosses an edge that I marked as a crease, whichever patch I marked it on.
4. Each new anchor goes to the vertex with the greatest remaining error.
5. An anchor holds its vertex precisely, and leaves no dimple in the reflections. The tip of a crease that stops in the middle of a panel may leave a slight one, even where it's an anchor.
6. A damaged file is refused, and isn't decoded into some other shape.
7. Vertices that go in at the same place come back at exactly the same place.

## Other rules
- Each edge of an `l` line is a crease. Smoothing groups, stored normals and sharp angles mark nothing.
- Plain rounding is compared at the same tolerance, and not at the same file size.
- Only positions, triangles and creases are kept. Normals, textures, colors and groups are dropped. Creases come back in order, as an `l` line for each edge.
- A face that isn't a triangle, a crease that isn't a triangle's edge, an index of a vertex further down the file, and a file with no triangles are all refused.
- A line that may hide a vertex, a face or a crease is refused too: one with a carriage return in the middle, a vertex that's followed by anything but numbers, a corner with anything but indexes and slashes, a zero byte, no keyword, or a garbled one such as `F`, `f1`, `fo` or an `f` after a stray byte-order mark.
- So is a `vn` or `vt` line with more than three words after its keyword, and an `s` line with more than one, whatever the words are. A comment or a continuing backslash isn't counted. The words on the lines that continue it are, unless one begins with `v`, `f`, `l`, `vn`, `vt` or `s`, which always starts a new statement.
- A `v`, `f` or `l` line that's continued with a backslash is refused, and so are `surf` and `call`. Other statements may be continued.
- Unused vertices, and repeated or degenerate triangles, are kept.
- Coordinates are compared as the 64-bit floats that they read as, so two that differ only past about the 16th digit may be equal.
- A crease has to be a triangle's edge as the input numbers it, and a message names a vertex by the input's number.
- A mesh with no copies, and every panel file from before meshes were welded, decodes as it did then. Only a mesh with copies gets the signature SBP2, which older builds refuse.
- The tolerance is from 1e-30 to 1e30, and no coordinate may be more than a billion times it.
- An anchor is precise to a ten-thousandth of the tolerance.
- A junction of creases, a crease that meets no junction, and a surface that touches no crease each start with an anchor at their first vertex, since they have no position without one. The printed count includes those.
- Crease vertices stay within about half of the tolerance. Smoothing may go around the end of a crease that stops in the middle of a panel.
- A strip that's one edge wide between two creases, such as a hem, may lean, within the tolerance.
- In the picture, triangles that are repeated or wound the wrong way leave no mark. An edge that three or more triangles share is drawn sharp.
- `decode` refuses a forged file with a crease that isn't a triangle's edge.
- `decode` has no limit on memory, so a small forged file can take gigabytes before it's refused.
- Outputs replace existing files, whole or not at all, but never the input or each other. The panel file is saved before the picture.
- The exit code is 2 for a wrong command line, and 1 for bad input or a file that can't be read or written.
