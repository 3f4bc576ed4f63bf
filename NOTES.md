# Notes

## Open questions about the spec
- Is a speck that's smaller than a cell a "detached piece"? It may hold no sample point, and then it isn't in the solid. We take a piece to be made of cells, and report such a speck as missed surface. The other reading would refuse to write the solid until the sculptor agreed.
- Is a part whose triangles face inward, such as a mirrored limb, solid? We say yes, and warn, since otherwise it would vanish without permission. Where it overlaps an ordinary part the two cancel, which is also how a sculptor makes a hollow on purpose.

## Rules that must always hold
1. A cell is solid exactly when the plain version says so, unless it's in the band of uncertainty, and the report states that band and counts its cells.
2. Every solid cell belongs to exactly one listed piece.
3. No piece is removed unless I asked for that.
4. The mesh that I get is closed, faces outward, and encloses exactly the solid cells that were kept.
5. I'm told of every floating piece, sealed hollow and part that's too thin to print.
6. My input files are never changed, and a run that fails never leaves half a mesh.
