# Smooth Body Panel Coder

This is a command that compresses a triangle mesh, such as a car's body panel, so that its reflections stay smooth. Designers judge a panel by its reflections, and plain rounding of coordinates covers those with ripples. This program rounds each vertex's offset from the average of its neighbors instead, which turns the error into gentle bends.

You choose a tolerance, which is how far a vertex may move. The encoder places a few vertices precisely, as anchors, until all the rest are within it. You get your triangles back exactly, and nothing is smoothed across an edge that you've marked as a crease.

## Getting started

From the top of the project, these commands build the program, write a sample fender, compress it and decode it again.

    stet build -o tmp/panel
    cd tmp
    ./panel sample -o fender.obj
    ./panel encode fender.obj --tolerance 0.2 -o fender.sbp --picture fender.png
    ./panel decode fender.sbp -o decoded.obj

`encode` prints this on standard error:

    13,041 vertices, 25,600 triangles, 160 crease edges
    1,137,430 bytes in, 4,581 out (2.81 bits per vertex), 8 anchors
    plain rounding: greatest error 0.1968, mean tilt 1.087 degrees
    smooth coder:   greatest error 0.1983, mean tilt 0.03897 degrees
    worst tilt: plain rounding 5.111 degrees at triangle 11000, smooth coder 0.3166 degrees at triangle 22209

The report compares the result with plain rounding at the same tolerance. A triangle's tilt is the angle between the way it faces in your file and the way it faces afterwards, or 90 degrees if it collapses. Triangles are numbered from 1, in your file's order.

Open fender.png to see striped reflections in the original, in plain rounding and in the decoded mesh. Before you rely on the program for your own panels, read its [limits](#limits).

## Commands and options

Each command needs `-o` or `--out`, which names the file to write.

| Command | Option | What it does |
|-|-|-|
| `encode MESH` | | It compresses an OBJ mesh into a panel file. |
| | `-t`, `--tolerance DISTANCE` | This is required. It's how far a vertex may move, in a straight line and in the mesh's own units. |
| | `--max-tilt DEGREES` | It limits how far a triangle may tilt. |
| | `-p`, `--picture PATH` | It draws the reflections in a PNG file. |
| `decode PANEL` | | It turns a panel file back into an OBJ mesh. |
| | `--normals` | It gives each corner a normal. |
| `sample` | | It writes a fender, in millimeters, as an OBJ mesh. |
| | `--rows N` | It sets the number of rows of triangles, which is 80 by default. |

### Limiting tilt

    ./panel encode fender.obj --tolerance 0.2 --max-tilt 0.1 -o fender.sbp

With `--max-tilt`, from 0.01 to 45 degrees, no triangle tilts more than that, and every vertex is still within the tolerance. If the limit can't be met, `encode` fails and writes nothing. `decode` needs no option.

The exception is a triangle that's too thin: its least height, times the sine of the limit, is under a thousandth of the tolerance. (Least height is twice the area over the longest side.) At a tolerance of 0.2, that's one under 0.0115 high with a limit of 1, or under 0.115 with a limit of 0.1. It's kept, but may tilt freely. **A lower tolerance holds thinner ones.** A tighter limit lets more of them off, so look for this line in the report:

    too thin: 2 triangles, starting at triangle 1

The worst tilts leave those out, and the means count them. With no limit, the report takes the sine as 1.

| Bytes, at a tolerance of 0.2 | No limit | 1 degree | 0.1 degrees |
|-|-:|-:|-:|
| The sample fender | 4,581 | 4,842 | 6,366 |
| An unevenly spaced door with a 2 mm fillet, of 5,100 vertices | 11,765 | 14,315 | 20,067 |

With any limit, creases are stored as precisely as anchors, which is all that the fender pays for at 1 degree or more. Each surface between creases is rounded more finely only if it needs to be, but then all over, so its narrowest triangles set the price. Halving the limit from there adds about 3 bits per vertex to an uneven mesh, and less to an even one.

### Normals for your own viewer

    ./panel decode fender.sbp --normals -o decoded.obj

This writes `vn` lines between the vertices and the faces, and each corner names one. The vertices, triangles and `l` lines are the same as without the option, and `encode` reads the result as the same mesh.

    v 0.06536 4.06575 -6.70777
    …
    vn -0.210447 -0.215348 0.953592
    …
    f 1//1 2//2 163//3

A corner's normal is the sum of the ways that the decoded triangles around its point face, weighted by area and scaled to length 1. A triangle faces the side from which its corners run counterclockwise. Vertices at one place count as one point, so a seam doesn't show. **Creases stay sharp.** Nor are normals smoothed between parts that only touch at a point, across an edge that three or more triangles share, or between triangles that are wound against each other. A triangle that has the same point twice is beside no other.

If the sum comes to nothing, as on a triangle that's listed again back to front, the corner faces as its own triangle does, or gets `0 0 1` if that has no area. Numbers have up to six decimals. Normals that print the same are written once, in the order that corners first use them.

### Where the picture is seen from

The view goes by your original's triangles as the picture has them: [welded](#preparing-a-mesh), wound alike and without repeats.

1. For each of the x, y and z axes, the triangles' areas as seen along it are added up, hidden or not, whichever way they face. The best axis has the most. A tie goes to z, and then y.
2. The ways that the triangles face are added up, weighted by area. If that sum's length is more than half of the best axis's total, the mesh is seen from where the sum points. The picture has two rows, one for each direction of stripes.
3. Otherwise it's seen from both ends of the best axis, as a closed door or a left and right pair usually is. The picture has four rows at one scale: the two directions of stripes from the positive end, and then the two from the negative end. The report then adds a line like this:

       picture: from +z, then from -z

## Preparing a mesh

The input is a Wavefront OBJ file of triangles. To mark a crease, list its vertices on an `l` line, as in `l 4 5 6`. Each step has to follow the edge of a triangle.

Vertices whose three coordinates read as equal numbers are copies of one point, as along a seam between patches, or where parts only touch. `20` equals `2e1`, and `-0` equals `0`. The coder works on the welded mesh, in which each later copy is replaced by the first. So a seam stays shut, and is smoothed across unless it's marked as a crease on either patch. The anchors, errors, tilts and picture are the welded mesh's. You still get back all of your vertices, triangles and creases, with your own numbers, and the report's counts and bits per vertex go by your file.

A file that looks damaged is refused, with the number of the line. For example, a lost line break may run a face or a crease onto a `vn`, `vt` or `s` line, and give it too many words. NOTES.md has the exact rules.

A file that's cut short in its last line may still be valid, with a wrong triangle or vertex. So if the input's last byte isn't a line feed, it's encoded as usual, and the report ends with this warning.

    warning: no final line break, so the input may be cut short

## Size and speed

An evenly spaced mesh like the sample takes 2 or 3 bits per vertex. An uneven one like a scan takes about 35, and more if its triangles are in no order. Copies add little: the sample takes 5,196 bytes as loose triangles, and a copy along a seam between patches takes about a byte. On four cores, meshes of 30,000 to 100,000 vertices took 1 to 10 seconds to encode, and those of a million took 30 to 90 seconds and 800 MB. Decoding takes about a third as long.

On meshes of half a million to a million vertices, a limit on tilt added up to a third to the time that it takes to encode, and a tenth to the memory. One whose surface had to be tried many times took twice as long. On a fender of a million vertices, normals took decoding from 11 seconds and 540 MB to 13 seconds and 650 MB, and doubled the text.

## Limits

**The input**
- Only positions, triangles and creases are kept. Normals, textures, colors and groups are dropped, and a face that isn't a triangle is refused.
- The tolerance has to be from 1e-30 to 1e30, and no coordinate may be more than a billion times it.
- Some damage can't be seen. A file that's cut between lines is encoded as it is. A face or a crease is passed over without a word if it has run onto a comment, or onto any line but a `v`, `f`, `l`, `vn`, `vt` or `s` line, as in `g doorf 1 3 4`. So is one that leaves few enough words on a `vn`, `vt` or `s` line, as in `vt 0l 1 3`.

**The shape**
- Encoding a decoded mesh moves it again, so always encode from the original.
- Very long, thin triangles can put spokes in the reflections, and `--max-tilt` can remove them.
- Vertices that are merely close stay separate, so a seam between them can open by up to twice the tolerance. A seam can also open if its two sides are divided differently.
- A crease that stops in mid-panel cuts nothing off, so the shape and the normals may be smoothed around its tip, which may leave a slight dimple. A crease of one edge, with both ends in mid-panel, doesn't show in the normals at all.
- A strip that's one edge wide between two creases, such as a hem, may lean, within the tolerance and any limit on tilt.
- `--max-tilt` doesn't hold triangles that are [too thin](#limiting-tilt).
- `--normals` works on any panel file. But one from before meshes were welded doesn't say which vertices are copies, so its seams still show until you encode the original again.

**The report and the picture**
- The mean tilt is weighted by area, so it can be low even if many small triangles tilt a long way.
- The printed tilt of a tiny triangle may be well off if it's hundreds of millions of tolerances from zero.
- The picture doesn't show a panel that's hidden or edge-on from where it's seen. To see such a panel, encode it by itself.
- In a two-row picture, a panel that's about four of its lengths in front of another gets distorted stripes, so encode it by itself.

**Time and memory**
- The picture is slow on a mesh of many layers. A stack of 400 plates took 33 seconds.
- `sample --rows 2000` takes about 1.5 GB, and that grows with the square of the rows.
- `decode` doesn't limit its memory. A small file can stand for a huge mesh, so a forged one can take gigabytes before it's refused.

## What's proved, checked and tested

`stet prove --thorough` checks the proofs, and `stet test --thorough --scripts` runs the tests.

### Proved

These hold for any run that succeeds, with a limit on tilt or without.
- **Reading.** The mesh has a vertex for each `v` line, a triangle for each `f` line and a crease edge for each step of an `l` line, in order and as they're written. Each coordinate is a finite number, and isn't just the `1.` of a word such as `1.#QNAN0`, which is how Windows prints a missed one. Any other `#` starts a comment, even in the middle of a word. That no other line hides part of the mesh is only tested.
- **Seams.** Vertices that go in at the same place come back at exactly the same place, and no others are welded. A crease that's marked on any copies is a crease of the welded mesh.
- **Creases.** Where creases cut off part of a mesh, you can move the vertices inside that part as you like, short of making or parting copies. The creases and the rest of the mesh still decode to exactly the same points. That's true of any layout, with junctions and closed loops.
- **Neighbors.** A vertex on a crease is only given neighbors along creases, and none where three or more crease edges meet. Any other vertex is only given ones that it shares a triangle with. That it's given all of those, and that the solver averages it with just those, is only tested.
- **Choosing anchors.** Each new anchor goes to a vertex with the greatest remaining error in the whole mesh, and only while that error is too great. This leaves out the starting anchors, which give a position to parts that would have none (see NOTES.md).
- **Holding vertices.** An anchored vertex decodes to exactly its original grid point, a vertex on a crease to within half of the tolerance, and any other to within all of it.
- **The worst tilt.** Leaving out those that are too thin, no triangle tilts more than the worst that's found, and the one that's named tilts that much, to nine figures. How a tilt and a height are worked out, and that a tie goes to the earliest, are only tested.
- **Normals.** The mesh is exactly the same with them as without. Each corner is given one from the list, and none is listed twice. Where creases cut off part of a mesh, moving the points inside it changes no normal of the triangles outside, even at the creases. That each normal points the right way is only tested.
- **Your files,** in a run that fails too. `encode` and `decode` save nothing until the system has said that no two of their files are the same one. If the picture's path can't be followed, only the panel file may be saved. That this sees through paths and links, and that two outputs are refused if they name one new file, are only tested.
- **Damage.** A file whose CRC-32 is wrong is never decoded. One that's forged with a correct CRC may be.

Those proofs share some gaps:
- The ones about shape are in the coder's integer grid, whose unit is a ten-thousandth of the tolerance or less. Converting to and from that grid is only checked and tested.
- It's only tested that the coder and the normals are handed the welded mesh and its creases, that the report is handed the decoded mesh, and that the report and the normals are printed correctly.
- The ones about moving part of a mesh need creases that cut that part off, and one that stops in mid-panel doesn't.

### Checked on every run

It's proved that neither command can skip these checks, and not that they pass.
- Before `encode` saves a panel file, it decodes it. The triangles and creases have to be exactly the input's, and the copies, offsets and anchors exactly those that were chosen. Every vertex has to be within the tolerance, and every anchored one within a ten-thousandth of it. With a limit, every triangle has to be within it or too thin, by the measures that the report uses. These distances and angles are measured in floating point.
- Before `decode` saves OBJ text, it reads it back, and has to get exactly the decoded vertices, triangles and creases. Any normals in the text aren't read back.
- Each normal, once it's rounded to six decimals, has to be the rounding of a vector of length 1.

### Only tested

- Valid input is accepted, and the encoder reaches the tolerance, on generated tangles and on large, awkward meshes. The large ones are measured from text to text, in exact decimals.
- A limit on tilt can be met, and creases then lose nothing. That's tried on tangles, on strips that are barely thick enough with ten layouts of creases, and on a stack of large fans. On the fender, a door, a scan and a fan, the tilts and the report are measured again in exact decimals.
- Each vertex decodes to just where it does if the mesh is welded beforehand, with the same report on anchors, errors and tilts, and the same picture. On loose triangles a copy takes under a byte. Two files from earlier builds decode as they did.
- Normals match a slow model on tangles, and on domes with ten layouts of creases. Loose triangles get the welded mesh's, and both files from earlier builds get normals too. On the fender, a fan and tangles at the ends of the tolerance's range, the whole text is worked out again in exact decimals.
- A line that may hide a triangle, such as `F 1 2 3`, is refused, and a file that's wrapped or partly zeroed is read whole or not at all. So is one in which a statement has run onto a whole `v`, `f`, `l`, `vn` or `s` line, or a `vt` line of two numbers.
- Reflections are smooth. On domes with ten layouts of creases, no vertex moves an eighth of the tolerance against its neighbors' average, even at an anchor or a rim. The worst kink between two triangles is under a fifth of plain rounding's worst. At the tip of a crease that stops in mid-panel there's a slight dimple, and the bound is two fifths. The same goes with a limit on tilt.
- The shape matches a plain least-squares solver's, so an anchor on a surface leaves no dimple.
- Panel files that are changed or cut short are refused, and forged ones don't crash the decoder.
- An OBJ file that's cut in mid-line is refused or gets the warning.
- The picture's view matches a model of its rule in exact integers. Ripples show on both of two panels that face apart, along each axis and from touching to far apart.
- The rest of the picture and the printed figures are tested on examples.

## The code

| In src/ | Job |
|-|-|
| main, report, obj, mesh, sample | the commands, and meshes as text |
| welding | which vertices are copies of one point |
| neighbors, pieces | who is averaged with whom, and cutting at creases |
| grid, shape, fit, geometry | offsets and anchors. Start at shape |
| measures, tilt, tilt_goal | measuring a triangle, how far it has turned, and what a limit asks of each piece |
| shading, unit_normal | the normals that `decode` writes |
| solver, laplacian, fixed_point | conjugate gradients with multigrid, in integers |
| codec, triangle_stream, copy_stream, piece_stream, range_coder | the file format |
| geometry_promises, shading_promises | the claims about a whole mesh's creases, anchors and normals |
| obj_meaning, piece_rules, fit_rules, geometry_rules | the terms and lemmas that claims use |
| comparison, viewpoint, zebra, normals, winding, plain_rounding, picture | the reflection pictures. normals and winding also find the triangles that share a normal, for shading |

A module's tests are beside it in a .tests file, and fixtures.tests has the meshes that they share. src/commands/ tests whole commands on a simulated machine, with a file for each subject. The scripts in test/ run the built program on large meshes, with helpers from test/support/. NOTES.md has the rules that every change has to keep.
