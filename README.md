# Smooth Body Panel Coder

Compresses a triangle mesh so that its reflections stay smooth. Plain rounding of coordinates covers a panel with ripples. This rounds each vertex's offset from the average of its neighbors instead, which turns the error into gentle bends. The decoder recovers the shape with an integer iterative solver, and the encoder adds anchors, one at a time, until every vertex is within your tolerance.

## Running it

    stet build -o tmp/panel
    cd tmp
    ./panel sample -o fender.obj
    ./panel encode fender.obj --tolerance 0.2 -o fender.sbp --picture fender.png
    ./panel decode fender.sbp -o decoded.obj

`encode` prints this on standard error:

    13,041 vertices, 25,600 triangles, 160 crease edges
    1,137,430 bytes in, 4,581 out (2.81 bits per vertex), 8 anchors
    plain rounding: greatest error 0.1968, mean tilt 1.087 degrees
    smooth coder:   greatest error 0.1983, mean tilt 0.03897 degrees
    worst tilt: plain rounding 5.111 degrees at triangle 11000, smooth coder 0.3166 degrees at triangle 22209

A triangle's tilt is the angle between the way it faces in your file and the way it faces afterwards, or 90 degrees if it collapses. Triangles are numbered from 1, in your file's order. fender.png shows striped reflections in the original, in plain rounding at the same tolerance, and in the decoded mesh.

The input is a Wavefront OBJ file of triangles, and the tolerance is a straight-line distance in its units. To mark a crease, list its vertices on an `l` line, as in `l 4 5 6`.

Vertices whose three coordinates read as equal numbers are copies of one point, as along a seam between patches, or where parts only touch. `20` equals `2e1`, and `-0` equals `0`. **Vertices that are merely close stay separate,** so a seam between those can open by up to twice the tolerance. The coder works on the welded mesh, in which each later copy is replaced by the first. So a seam stays shut, and is smoothed across unless it's marked as a crease on either patch. The anchors, errors, tilts and picture are the welded mesh's. You still get back all of your vertices, triangles and creases, with your own numbers, and the report's counts and bits per vertex go by your file.

If a line break is lost, so that a face or a crease runs onto a `vn`, `vt` or `s` line and gives it too many words, the file is refused. After a name or a comment, as in `g doorf 1 3 4`, a lost face can't be told from text, so it's passed over without a word. So is one after any other keyword that isn't read, or one that leaves few enough words, as in `vt 0l 1 3`.

A file that's cut short in its last line may still be valid, with a wrong triangle or vertex. So if the input's last byte isn't a line feed, it's encoded as usual, and the report ends with this warning. **A cut between lines can't be seen.**

    warning: no final line break, so the input may be cut short

An evenly spaced mesh like the sample takes 2 or 3 bits per vertex. An uneven one like a scan takes about 35, and more if its triangles are in no order. Copies add little: the sample takes 5,196 bytes as loose triangles, and a copy along a seam between patches takes about a byte. On four cores, meshes of 30,000 to 100,000 vertices took 1 to 10 seconds to encode, and those of a million took 30 to 90 seconds and 800 MB. Decoding takes about a third as long.

## Where the picture is seen from

The view goes by your original's triangles as the picture has them: welded, wound alike and without repeats.

1. For each of the x, y and z axes, the triangles' areas as seen along it are added up, hidden or not, whichever way they face. The best axis has the most. A tie goes to z, and then y.
2. The ways that the triangles face are added up, weighted by area. If that sum's length is more than half of the best axis's total, the mesh is seen from where the sum points. The picture has two rows, one for each direction of stripes.
3. Otherwise it's seen from both ends of the best axis, as a closed door or a left and right pair usually is. The picture has four rows at one scale: the two directions of stripes from the positive end, and then the two from the negative end. The report then adds a line like this:

       picture: from +z, then from -z

**What's hidden or edge-on from there isn't shown.** To see such a panel, encode it by itself. In a two-row picture, a panel that's about four of its lengths in front of another gets distorted stripes, so encode that by itself too.

## Limiting tilt

    ./panel encode fender.obj --tolerance 0.2 --max-tilt 0.1 -o fender.sbp

With `--max-tilt`, from 0.01 to 45 degrees, no triangle tilts more than that, and every vertex is still within the tolerance. If the limit can't be met, `encode` fails and writes nothing. `decode` needs no option.

The exception is a triangle that's too thin: its least height, times the sine of the limit, is under a thousandth of the tolerance. (Least height is twice the area over the longest side.) At a tolerance of 0.2, that's one under 0.0115 high with a limit of 1, or under 0.115 with a limit of 0.1. It's kept, but may tilt freely. **A lower tolerance holds thinner ones.** A tighter limit lets more of them off, so look for this line in the report:

    too thin: 2 triangles, starting at triangle 1

The worst tilts leave those out, and the means count them. With no limit, the report takes the sine as 1.

| Bytes, at a tolerance of 0.2 | No limit | 1 degree | 0.1 degrees |
|-|-:|-:|-:|
| The sample fender | 4,581 | 4,842 | 6,366 |
| An unevenly spaced door with a 2 mm fillet, of 5,100 vertices | 11,765 | 14,315 | 20,067 |

With any limit, creases are stored as precisely as anchors, which is all that the fender pays for at 1 degree or more. Each surface between creases is rounded more finely only if it needs to be, but then all over, so its narrowest triangles set the price. Halving the limit from there adds about 3 bits per vertex to an uneven mesh, and less to an even one. On meshes of half a million to a million vertices, a limit added up to a third to the time that it takes to encode, and a tenth to the memory. One whose surface had to be tried many times took twice as long.

## Normals for your own viewer

    ./panel decode fender.sbp --normals -o decoded.obj

This writes `vn` lines between the vertices and the faces, and each corner names one. The vertices, triangles and `l` lines are the same as without the option, and `encode` reads the result as the same mesh.

    v 0.06536 4.06575 -6.70777
    …
    vn -0.210447 -0.215348 0.953592
    …
    f 1//1 2//2 163//3

A corner's normal is the sum of the ways that the decoded triangles around its point face, weighted by area and scaled to length 1. A triangle faces the side from which its corners run counterclockwise. Copies count as one point, so a seam doesn't show. **Creases stay sharp.** Nor are normals smoothed between parts that only touch at a point, across an edge that three or more triangles share, or between triangles that are wound against each other. A triangle that has the same point twice is beside no other.

If the sum comes to nothing, as on a triangle that's listed again back to front, the corner faces as its own triangle does, or gets `0 0 1` if that has no area. Numbers have up to six decimals. Normals that print the same are written once, in the order that corners first use them.

It works on any panel file. But one from before meshes were welded doesn't say which vertices are copies, so its seams still show until you encode the original again. On a fender of a million vertices, normals took decoding from 11 seconds and 540 MB to 13 seconds and 650 MB, and doubled the text.

## What's proved, checked and tested

**Proved,** for any run that succeeds, with a limit on tilt or without.
- **Reading.** The mesh has a vertex for each `v` line, a triangle for each `f` line and a crease edge for each step of an `l` line, in order and as they're written. Each coordinate is a finite number, and isn't just the `1.` of a word such as `1.#QNAN0`, which is how Windows prints a missed one. Any other `#` starts a comment, even in the middle of a word. That no other line hides part of the mesh is only tested.
- **Seams.** Vertices that go in at the same place come back at exactly the same place, and no others are welded. A crease that's marked on any copies is a crease of the welded mesh.
- **Creases.** Where creases cut off part of a mesh, you can move the vertices inside that part as you like, short of making or parting copies. The creases and the rest of the mesh still decode to exactly the same points. That's true of any layout, with junctions and closed loops.
- **Neighbors.** A vertex on a crease is only given neighbors along creases, and none where three or more crease edges meet. Any other vertex is only given ones that it shares a triangle with. That it's given all of those, and that the solver averages it with just those, is only tested.
- **Choosing anchors.** Each new anchor goes to a vertex with the greatest remaining error in the whole mesh, and only while that error is too great. This leaves out the starting anchors, which give a position to parts that would have none (see NOTES.md).
- **Holding vertices.** An anchored vertex decodes to exactly its original grid point, a vertex on a crease to within half of the tolerance, and any other to within all of it.
- **The worst tilt.** Leaving out those that are too thin, no triangle tilts more than the worst that's found, and the one that's named tilts that much, to nine figures. How a tilt and a height are worked out, and that a tie goes to the earliest, are only tested.
- **Normals.** The mesh is exactly the same with them as without. Each corner is given one from the list, and none is listed twice. Where creases cut off part of a mesh, moving the points inside it changes no normal of the triangles outside, even at the creases. That each normal points the right way is only tested.
- **Your files,** in a run that fails too. `encode` and `decode` save nothing until the system has said that no two of their files are the same one. If the picture's path can't be followed, only the panel file may be saved. That this sees through paths and links, and that two outputs are refused if they name one new file, are only tested.
- **Damage.** A file whose CRC-32 is wrong is never decoded. One that's forged with a correct CRC may be.

Those proofs share some gaps:
- The ones about shape are in the coder's integer grid, whose unit is a ten-thousandth of the tolerance or less. Converting to and from that grid is only checked and tested.
- It's only tested that the coder and the normals are handed the welded mesh and its creases, that the report is handed the decoded mesh, and that the report and the normals are printed correctly.
- A crease that stops in mid-panel cuts nothing off, so the shape and the normals may be smoothed around its tip. A crease of one edge, with both ends in mid-panel, doesn't show in the normals at all.

**Checked on every run.** It's proved that neither command can skip these checks, and not that they pass.
- Before `encode` saves a panel file, it decodes it. The triangles and creases have to be exactly the input's, and the copies, offsets and anchors exactly those that were chosen. Every vertex has to be within the tolerance, and every anchored one within a ten-thousandth of it. With a limit, every triangle has to be within it or too thin, by the measures that the report uses. These distances and angles are measured in floating point, so the printed tilt of a tiny triangle may be well off if it's hundreds of millions of tolerances from zero.
- Before `decode` saves OBJ text, it reads it back, and has to get exactly the decoded vertices, triangles and creases. Any normals in the text aren't read back.
- Each normal, once it's rounded to six decimals, has to be the rounding of a vector of length 1.

**Only tested**
- Valid input is accepted, and the encoder reaches the tolerance, on generated tangles and on large, awkward meshes. The large ones are measured from text to text, in exact decimals.
- A limit on tilt can be met, and creases then lose nothing. That's tried on tangles, on strips that are barely thick enough with ten layouts of creases, and on a stack of large fans. On the fender, a door, a scan and a fan, the tilts and the report are measured again in exact decimals.
- Each vertex decodes to just where it does if the mesh is welded beforehand, with the same report on anchors, errors and tilts, and the same picture. On loose triangles a copy takes under a byte. Two files from earlier builds decode as they did.
- Normals match a slow model on tangles, and on domes with ten layouts of creases. Loose triangles get the welded mesh's, and both files from earlier builds get normals too. On the fender, a fan and tangles at the ends of the tolerance's range, the whole text is worked out again in exact decimals.
- A line that may hide a triangle, such as `F 1 2 3`, is refused, and a file that's wrapped or partly zeroed is read whole or not at all. So is one in which a statement has run onto a whole `v`, `f`, `l`, `vn` or `s` line, or a `vt` line of two numbers.
- Reflections are smooth. On domes with ten layouts of creases, no vertex moves an eighth of the tolerance against its neighbors' average, even at an anchor or a rim. The worst kink between two triangles is under a fifth of plain rounding's worst. At the tip of a crease that stops in mid-panel there's a slight dimple, and the bound is two fifths. The same goes with a limit on tilt.
- The shape matches a plain least-squares solver's, so an anchor on a surface leaves no dimple.
- Panel files that are changed or cut short are refused, and forged ones don't crash the decoder. A small file can stand for a huge mesh, though, and the decoder doesn't limit its memory.
- An OBJ file that's cut in mid-line is refused or gets the warning.
- The picture's view matches a model of its rule in exact integers. Ripples show on both of two panels that face apart, along each axis and from touching to far apart.
- The rest of the picture, and the printed figures.

## The code

| In src/ | Job |
|-|-|
| main, report, obj, mesh, sample | the commands, and meshes as text |
| welding | which vertices are copies of one point |
| neighbors, pieces | who is averaged with whom, and cutting at creases |
| grid, shape, fit, geometry | offsets and anchors. Start at shape |
| measures, tilt, tilt_goal | measuring a triangle, how far it has turned, and what a limit asks of each piece |
| shading, unit_normal | the normals that `decode` writes |
| solver, laplacian, fixed_point | conjugate gradients with multigrid, in integers |
| codec, triangle_stream, copy_stream, piece_stream, range_coder | the file format |
| geometry_promises, shading_promises | the claims about a whole mesh's creases, anchors and normals |
| obj_meaning, piece_rules, fit_rules, geometry_rules | the terms and lemmas that claims use |
| comparison, viewpoint, zebra, normals, winding, plain_rounding, picture | the reflection pictures. normals and winding also find the triangles that share a normal, for shading |
