# Notes

## Open questions about the spec
- Must every triangle really be summed at every sample point? SPEC.md names that as the method, so I kept it, and only lowered the precision of each term. Time therefore grows with triangles times cells. If only the answers matter, merging distant triangles, or counting crossings and summing only the rims of holes, should be many times faster.

## Rules that must always hold
1. A cell is solid exactly when the plain version says so, unless it's in the band of uncertainty, and the report states that band and counts its cells.
2. Every solid cell belongs to exactly one listed piece.
3. No piece is removed unless I asked for that.
4. The mesh that I get is closed, faces outward, and encloses exactly the solid cells that were kept.
5. I'm told of every floating piece, sealed hollow and part that's too thin to print.
6. My input files are never changed, and a run that fails never leaves half a mesh.
7. I'm told of a neck or wall that's too thin to print, however short it is, even if the model also holds together somewhere else. A thick join more than three times `--thickness` away never hides it.
8. Adding a thick part far from a thin place never takes that place off the report.

## Other rules
- Cells meet at whole multiples of `--cell`. Each is sampled under a thousandth of a cell off its center, so that a face at a round coordinate doesn't pass through a layer of samples.
- Only cells that touch the model's bounding box can be solid, even if stacked open surfaces wind around points beyond it.
- A cell in the band is still decided, by which side of the threshold its number falls on.
- A speck that fills no cell is missed surface, and not a piece, so leaving it out needs no permission.
- An inside-out part is solid, is warned of, and cancels an ordinary part where they overlap.
- Pieces are numbered from the bottom up (by z, then y, then x). Of two equally large pieces, the first is the main one.
- `--remove` with the main piece's number, or one that isn't listed, is refused, and nothing is written.
- Hollows and thin parts describe what's left after removals. The lines above them describe the model before.
- Hollows are never filled, and thin parts are never thickened. Findings don't change the exit code.
- `--thickness` is rounded up to whole cells. A slanted wall is measured to about a cell.
- A short neck or wall is listed as the two layers of cells across its middle. Thin cells that touch are one finding.
- Two cells of one piece that meet only at an edge or a corner can be a neck, as in a slanted wall. They aren't if each lies within its nearest ball, as where the steps of two thick parts brush. Two pieces that touch like that have no neck.
- A neck or a wall that fills no cell is listed as missed surface, and not as a thin part. Only a join in the next cell hides it.
- A very sharp tip is listed as missed surface, more readily if it nearly touches another part. So may be the notch of a concave OBJ face, though the solid is right there.
- A file's format is told from its contents. Stored normals are ignored, and an OBJ face may only name vertices that come before it. A file with no triangles is refused.
- In an OBJ file, a backslash at the end of a vertex's or a face's line joins the next line to it, as a space would. All other statements are passed over.
- A grid is refused if it has over 2^31 cells, or if an STL's 32-bit numbers couldn't tell its planes apart.
