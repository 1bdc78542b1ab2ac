# Smooth Body Panel Coder

Compresses a triangle mesh so that its reflections stay smooth. Plain rounding of coordinates covers a panel with ripples. This rounds each vertex's offset from the average of its neighbors instead, which turns the error into gentle bends. The decoder recovers the shape with an integer iterative solver, and the encoder adds anchors, one at a time, until every vertex is within your tolerance.

## Running it

    stet build -o tmp/panel
    cd tmp
    ./panel sample -o fender.obj
    ./panel encode fender.obj --tolerance 0.2 -o fender.sbp --picture fender.png
    ./panel decode fender.sbp -o decoded.obj

`encode` prints this on standard error:

    13,041 vertices, 25,600 triangles, 160 crease edges
    1,137,430 bytes in, 4,581 out (2.81 bits per vertex), 8 anchors
    plain rounding: greatest error 0.1968, mean tilt 1.087 degrees
    smooth coder:   greatest error 0.1983, mean tilt 0.03897 degrees

Tilt is how far the triangles have turned. fender.png shows striped reflections in the original, in plain rounding at the same tolerance, and in the decoded mesh.

The input is a Wavefront OBJ file of triangles, and the tolerance is a straight-line distance in its units. To mark a crease, list its vertices on an `l` line, as in `l 4 5 6`.

An evenly spaced mesh like the sample takes 2 or 3 bits per vertex. An uneven one like a scan takes about 35, and more if its triangles are in no order. On four cores, meshes of 30,000 to 100,000 vertices took 1 to 10 seconds to encode, and those of a million took 30 to 90 seconds and 800 MB. Decoding takes about a third as long.

## What's proved, checked and tested

**Proved**
- A vertex on a crease is only given neighbors along crease edges, so no average passes through it from one side to the other. That the solver keeps to those neighbors is only tested.
- Each new anchor goes to the vertex with the greatest remaining error in its piece, which is a part of the mesh between creases. Anchors are added only while that error is too great, and a piece's anchoring only succeeds once it isn't. That this is also the choice for the whole mesh, as the decoder sees it, is only tested.

**Checked on every run.** Before `encode` saves a file, it decodes it, and checks that the triangles and creases are exactly the original's and that every vertex is within the tolerance. It's proved that the check can't be skipped. Reading and writing the OBJ text are only tested.

**Only tested**
- The encoder reaches the tolerance, on generated tangles and on large, awkward meshes.
- Anchors are met exactly and leave no dimple: the shape matches a plain least-squares solver's.
- Denting one side of a crease changes nothing on the crease or beyond it.
- Damaged files are refused, and forged ones don't crash the decoder. A small file can stand for a huge mesh, though, and the decoder doesn't limit its memory.
- The pictures and the printed figures.

## The code

| In src/ | Job |
|-|-|
| main, report, obj, mesh, sample | the commands, and meshes as text |
| neighbors, pieces | who is averaged with whom, and cutting at creases |
| grid, shape, fit, geometry | offsets and anchors. Start at shape |
| solver, laplacian, fixed_point | conjugate gradients with multigrid, in integers |
| codec, triangle_stream, piece_stream, range_coder | the file format |
| comparison, zebra, normals, plain_rounding, picture | the reflection pictures |
