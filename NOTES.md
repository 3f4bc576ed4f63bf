# Notes

## Open questions about the spec
None.

## Rules that must always hold
1. Before repairs, a cell is solid exactly when the plain version says so, unless it's in the band of uncertainty, and the report states that band and counts its cells.
2. Every solid cell belongs to exactly one listed piece.
3. No piece is removed unless I asked for that.
4. Each mesh that I get is closed and faces outward. Together they enclose exactly the solid cells that were kept, and those that repairs added. With `--split`, each file is one piece, and each cell is in exactly one file.
5. I'm told of every floating piece, sealed hollow and part that's too thin to print, even one that a repair made.
6. A neck or a wall that's too thin counts as such a part, however short it is, at every `--cell` and `--thickness`, at any slant, and whether or not the model also holds together somewhere else. A slanted one is only measured to about a cell. A thick join more than three times `--thickness` away never hides it, and adding a thick part far from any thin place never takes that place off the report.
7. My input files are never changed, and a run that fails never leaves half a mesh in a file.
8. A file's faces and surfaces are all read, or the file is refused.
9. A flat face has surface just where its outline winds around, in either direction, even if it crosses or touches itself. None is listed or built beyond that, and none is lost within it.
10. Repairs only add cells, only when I ask, and never below the lowest kept cell. Each added cell is in exactly one listed repair.
11. Repairs end, and then none that I asked for could add another cell.

## Other rules
These are the rules that neither SPEC.md nor README.md gives.

### Reading files
- A file's format is told from its contents. Stored normals are ignored, and an OBJ face may only name vertices that come before it.
- A face is cut as a fan from its first corner if that stays within its outline. So a warped face's shape may depend on where its list of corners begins.
- Where a flat face's outline comes back along itself, to within a hundred-thousandth of the face's breadth, it has no surface. That allows for a file's rounding.
- In an OBJ file, a backslash at the end of a vertex's or a face's line joins the next line to it, as a space would. No other statement continues.
- OBJ's older `fo` is read as a face, and its older patches (`bsp`, `bzp` and `cdp`) are refused as curved surfaces.
- A file is refused if a line that begins with a number follows an OBJ face, since that's a corner which was cut off. So is a text STL with a `facet` line that has no `endfacet` line.
- `endfacet` counts in capitals too. A comment that may hold it runs from `#` to the end of the line, in either format, but a `#` on a `solid` or `endsolid` line is part of the name.

### Cells and pieces
- Cells meet at whole multiples of `--cell`. Each is sampled under a thousandth of a cell off its center, so that a face at a round coordinate doesn't pass through a layer of samples.
- Only cells that touch the model's bounding box are sampled as solid, even if stacked open surfaces wind around points beyond it.
- A cell in the band is still decided, by which side of the threshold its number falls on.
- A speck that fills no cell isn't a piece, so leaving it out needs no permission.
- Pieces are numbered from the bottom up (by z, then y, then x). Of two equally large pieces, the first is the main one.
- `--remove` with the main piece's number, or one that isn't listed, is refused, and nothing is written.
- Up to the end of the list of pieces, the report describes the model before removals and repairs. Hollows and thin parts describe it after both. Findings don't change the exit code.

### Thin parts and missed surfaces
- It's the cells that are measured, so a hair that catches a row of samples is a whole cell thick.
- A short neck or wall is listed as the two layers of cells across its middle. Thin cells that touch are one finding.
- The two sides of an edge or a corner contact are its cells' nearest balls. So a contact between rivets on one thick part is hidden by that part. One between two pieces, or whose cell has no ball near, is always listed.
- A neck or a wall that fills no cell is listed as missed surface, and not as a thin part. Only a join in the next cell hides it.
- A missed surface crosses a gap if it leads to two solid cells that are over three moves apart, going between solid cells that touch. So two tips that meet in one missed surface are listed, as a neck would be.
- A loose speck of one or two missed cells, within two cells of the solid, isn't listed, just as a corner isn't. Pieces that will be removed count as solid for that.

### Repairs and `--split`
- `--fill` goes by a hollow's exact volume, which the report rounds to about seven digits.
- With `--thicken`, a ball that's too wide is refused before any output.
- A ball is never cut off. A place doesn't count if the ball would reach below the lowest kept cell there, or too far beyond the grid.
- The cells that link a missed surface to a kept cell are added even just beyond the grid. One below the lowest kept cell counts but isn't added, so the surface still comes back above it, and may float.
- Repairs may add cells where a removed piece was, and those don't take its number.
- The main piece stays the main one, even if repairs make another larger.
- Two splits at once with the same `-o` may each leave some of the files.
