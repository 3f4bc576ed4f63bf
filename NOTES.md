# Notes

## Open questions about the spec
- Should a slanted neck be listed if it's only about a cell thinner than `--thickness`? Rule 7 only holds to that tolerance. If two bars' overlap along an edge catches a row of samples, they share a whole cell, which is 1.4 cells across, and a ball of two cells passes. So the bars that overlap by 0.1 mm still get no finding with `--thickness 0.4` if they're moved by half a cell. In cells, that neck looks just like a sound wall at 45 degrees that's 2.1 cells thick, so listing it would list those too.
- Should an OBJ's `call`, which names another file to read, be refused? It's passed over, so that file's parts are left out unless it's on the command line too.

## Rules that must always hold
1. A cell is solid exactly when the plain version says so, unless it's in the band of uncertainty, and the report states that band and counts its cells.
2. Every solid cell belongs to exactly one listed piece.
3. No piece is removed unless I asked for that.
4. The mesh that I get is closed, faces outward, and encloses exactly the solid cells that were kept.
5. I'm told of every floating piece, sealed hollow and part that's too thin to print.
6. My input files are never changed, and a run that fails never leaves half a mesh.
7. I'm told of a neck or wall that's too thin to print, however short it is, at every `--cell` and `--thickness`, even if the model also holds together somewhere else. A thick join more than three times `--thickness` away never hides it.
8. Adding a thick part far from a thin place never takes that place off the report.
9. A concave face that's flat, and doesn't cross or touch itself, adds no surface outside its outline and loses none inside.
10. A file's faces and surfaces are all read, or the file is refused.

## Other rules
- Cells meet at whole multiples of `--cell`. Each is sampled under a thousandth of a cell off its center, so that a face at a round coordinate doesn't pass through a layer of samples.
- Only cells that touch the model's bounding box can be solid, even if stacked open surfaces wind around points beyond it.
- A cell in the band is still decided, by which side of the threshold its number falls on.
- A speck that fills no cell isn't a piece, so leaving it out needs no permission.
- Pieces are numbered from the bottom up (by z, then y, then x). Of two equally large pieces, the first is the main one.
- `--remove` with the main piece's number, or one that isn't listed, is refused, and nothing is written.
- Hollows and thin parts describe what's left after removals. The lines above them describe the model before.
- Hollows are never filled, and thin parts are never thickened. Findings don't change the exit code.
- `--thickness` is rounded up to whole cells. It's the cells that are measured, so a slanted wall is only right to about a cell, and a hair that catches a row of samples is a whole cell thick.
- A short neck or wall is listed as the two layers of cells across its middle. Thin cells that touch are one finding.
- The two sides of an edge or a corner contact are its cells' nearest balls. So a contact between rivets on one thick part is hidden by that part, and one whose cell has no ball near is always listed.
- A neck or a wall that fills no cell is listed as missed surface, and not as a thin part. Only a join in the next cell hides it.
- A very sharp tip is listed as missed surface, more readily if it nearly touches another part.
- A file's format is told from its contents. Stored normals are ignored, and an OBJ face may only name vertices that come before it. A file with no triangles is refused.
- A face is cut as a fan from its first corner if that stays within its outline. So a warped face's shape may depend on where its list of corners begins.
- In an OBJ file, a backslash at the end of a vertex's or a face's line joins the next line to it, as a space would. No other statement continues.
- OBJ's older `fo` is read as a face, and its older patches (`bsp`, `bzp` and `cdp`) are refused as curved surfaces.
- A file is refused if a line that begins with a number follows an OBJ face, since that's a corner which was cut off. So is a text STL with a `facet` line that has no `endfacet` line.
- A grid is refused if it has over 2^31 cells, or if an STL's 32-bit numbers couldn't tell its planes apart.
