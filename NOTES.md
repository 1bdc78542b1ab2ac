# Notes

## Open questions
- **How is a crease marked?** SPEC.md names no mesh format. The program reads Wavefront OBJ, and takes each edge of an `l` line as a crease. Smoothing groups, stored normals and sharp angles mark nothing.
- **What is plain rounding compared at?** At the same stated distance, and not at the same file size.

## Rules that must always hold
1. I get my triangle list back exactly: the same triangles, in the same order, with the same corners.
2. Every decoded vertex is within the distance that I stated of its original.
3. Smoothing never crosses an edge that I marked as a crease.
4. Each new anchor goes to the vertex with the greatest remaining error.
5. An anchor holds its vertex precisely, and leaves no dimple in the reflections.
6. A damaged file is refused, and isn't decoded into some other shape.
