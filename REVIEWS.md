# Reviews

## 2027-01-08, of a01138b
I found two bugs. Neither is in `--split`.

### What I tried
- 5,729 random models of tilted, leaky and mirrored boxes and spheres, with random removals and repairs. I read the files back with a separate script. Each was closed and faced outward, and a split's files had just the one mesh's pieces, under the right numbers. That includes 138 pieces of only added cells. `--check` never failed, and `--thicken` never left a thin part.
- 28 odd names and folders for `-o`, an input at a piece's name, two splits at once, a full standard output, and Ctrl-C during a save.
- The same model twice, the program's output as its input (by a pipe too, and with 1.9 million triangles), files cut short, 600 plates whose faces are bridged to their holes, and huge and tiny options.
- The times for fine cells and wide balls, on the knight, hollow spheres and ribbed plates.

### Bugs
**1. `--thicken` walls up an open slot, if a flat face's outline overshoots a corner by 0.01 mm.** This is a U-shaped plate, 2 mm thick, with a slot of 6 x 9 mm. Vertices 2 and 11 are the overshoot, at the outer corner that's far from the slot.

```text
v 0 0 0
v 12.01 0 0
v 12 0 0
v 12 12 0
v 9 12 0
v 9 3 0
v 3 3 0
v 3 12 0
v 0 12 0
v 0 0 2
v 12.01 0 2
v 12 0 2
v 12 12 2
v 9 12 2
v 9 3 2
v 3 3 2
v 3 12 2
v 0 12 2
f 10 11 12 13 14 15 16 17 18
f 9 8 7 6 5 4 3 2 1
f 1 2 11 10
f 2 3 12 11
f 3 4 13 12
f 4 5 14 13
f 5 6 15 14
f 6 7 16 15
f 7 8 17 16
f 8 9 18 17
f 9 1 10 18
```

- **Run:** `onesolid u.obj --thicken -o u.stl`
- **The right answer** is the plate, 22,500 cells, with its slot open. The model has no surface in the slot, and without the overshoot the run says `Thickened: 0`. README.md allows a false missed surface for a face that crosses or touches itself, but says "If it's flat, the solid is still right".
- **The program** lists two missed surfaces across the slot, and then builds them. It says `Thickened: 2`, adds 9,506 cells (76 mm3 on a plate of 180), and exits with 0. In u.stl the whole slot is covered, and the plate is 2.6 mm high. The report reads like any good repair.
- An outline that crosses itself by 0.01 mm, with `12 -0.01` in place of the `12 0` of vertices 3 and 12, gives the same findings.

**2. With fine cells and a thick limit, listing the thin parts takes minutes.** These runs were made one at a time, on four cores. The knight is `demo/knight.py`'s. The ribbed plate is ten boxes, 120 triangles: (0, 0, 0) to (30, 30, 3), (0, 0, 4) to (30, 30, 7), and (x, 0, 1) to (x + 1, 30, 6) for x = 1, 5, ... 29.

| Model | Options | `--cell 0.1` | `--cell 0.05` |
|-|-|-:|-:|
| Ribbed plate | none | | 5 s |
| Ribbed plate | `--thickness 2` | 13 s | **208 s** |
| Knight | none | | 17 s |
| Knight | `--thickness 2` | 3 s | **87 s** |
| Knight | `--thickness 1.5 --thicken` | 14 s | **404 s** |

- **The right answer** is the same report in about the time that the grid takes otherwise. README.md says that halving `--cell` "takes about seven times as long". It only warns of a wide ball for repairs, where its example of the widest takes 11 s.
- **The program** takes 16 to 31 times as long for half the cell. For the plate, with no repair asked for, it prints `Sealed hollows: 0` and is then silent until it lists the eight ribs.

### For the owner to decide
README.md or NOTES.md names each of these gaps, unless I say otherwise. I saw each one, and each could spoil a print. The cube is (0, 0, 0) to (6, 6, 6).
- **Joined OBJ files lose parts silently.** Two files that number their vertices from 1, put together as `cat` would, gave only the first one's cube, with a clean report. Should a file with many unused vertices get a warning?
- **An OBJ that's cut short at the end of a line is accepted.** No page names this. The knight's first 10,012 lines give one piece with no findings, and no lance or plume. A binary STL that's cut short is refused.
- **A mirrored part that's sunk in the body is carved out of it,** under `Inside-out parts: 0`. An inlay from (1, 1, 3) to (5, 5, 6) took 48 mm3 out of the cube, and the only sign was a missed surface. A rivet from (2, 2, 5) to (2.4, 2.2, 5.98), in a cube 5.95 high, left a pit 1 mm deep with no sign at all.
- **A detached flake is dropped without a word.** A plate from (1, 1, 6.12) to (5, 5, 6.18) above the cube isn't in the mesh or the report. SPEC.md says that detached pieces are never removed without permission.
- **A loose part that's nearer than a cell can become part of the body.** No page names this. A block from (1, 1, 6.08) to (5, 5, 8) above the cube isn't listed as floating, and `--split` gives it no file.
- **A thin pin beside a thick join isn't listed.** One that's 0.2 mm wide and 0.4 mm long was hidden by a join 1 mm away.
- **A folder can hold files from two runs.** After `--split`, and then `--split --join 1`, the knight's plume is in knight.stl and still in knight-2.stl. A split that stops with exit 3 leaves a new main piece beside older pieces, even of another `--cell`. Should the report name such files?
- **Ctrl-C during a save leaves a hidden, partial file** beside `-o`, until the next save of that name. No page names this, and it's the library's way. The named files stay whole.

## 2027-01-08, of 5d3763a
I found two more bugs. The code is the same as in the review above, so its bugs are still open.

### What I tried
- 3,389 round pins between a slab and a sphere, at random widths and tilts, with and without a distant join. That found bug 1. I also tried a pin at the tips of a fork, and no join that was clearly too far away hid it.
- `--check` on 2,010 odd models, with specks down to 1e-170 mm, faces through the samples, up to 300 copies of a box, and scales from 1e-30 to 1e30. None panicked or differed outside the band. Six dense or open models gave the same bytes on one core, on four, and with `--no-avx512`.
- Repairs on chain mail, fur, dust, thin shells and about 800 models with a narrow gap. Each ended within 12 s and left no thin part. I also tried `--thicken` on 2,500 loose parts just clear of a plate.
- 43 odd files, for their encodings, numbers, continued lines, padding and joins. That found bug 2. For `-o`, I tried a hard link to an input, a named pipe and a limit on file size.
- The largest grid (2.1 billion cells, 44 s), 4.8 million triangles (42 s), and faces with 10,000 corners.

### Bugs
**1. A slanted neck or wall that's about one cell wide can be listed as neither thin nor missed.** The model has three closed parts that overlap:
- a box from (0, 0, 0) to (6, 6, 4)
- a box from (0, 0, 4.4) to (6, 6, 7)
- a pin that leans at 45 degrees, and is sunk in both. Its bottom is the square from (2, 3, 3) to (2.3, 3.3, 3), and its top is the square from (4, 3, 5) to (4.3, 3.3, 5).

| The square's side | Pieces | Missed | Thin | With `--thicken` |
|-|-:|-:|-:|-|
| 0.05, 0.1 or 0.15 mm | 2 | 1 | 0 | one piece |
| **0.2, 0.25, 0.3 or 0.35 mm** | 2 | **0** | **0** | **`Thickened: 0`, two pieces** |
| 0.4 mm | 1 | 0 | 1 | one piece |

- **Run:** `onesolid pin.obj`, and then with `--thicken`.
- **The right answer** lists the pin, at about (3.4, 3.1, 4.2), and `--thicken` builds it up, as for a finer or a thicker pin. Rule 7 in NOTES.md says "I'm told of a neck or wall that's too thin to print, however short it is". README.md says that one "is listed as either thin or missed, however fine it is". It also says that two separate pieces that touch have no neck, but the sculptor's parts here don't just touch: a pin joins them.
- **The program** says `Missed surfaces, too thin to fill a cell: 0` and `Parts thinner than 0.8 mm: 0`, and exits with 0. Its only finding is that the upper box floats, though it's attached in the model. `--thicken` leaves it loose, `--split` gives it its own file, and `--remove-floating` deletes it, which is two fifths of the model.
- A wall, with y from 0 to 6 in place of the pin's, gives the same table. The pin is listed once a post from (0, 0, 3) to (1, 1, 5) joins the boxes too. Of the random pins, 26 went unlisted, each the only join in its model.

**2. A text STL that's all on one line is dropped without a word, if it's joined to another file.** The input is unusual, but a part is lost. Here small.stl is a text STL of the box from (8, 0, 0) to (10, 2, 2), and cube.stl is one of the box from (0, 0, 0) to (6, 6, 6).

```sh
(tr '\n' ' ' < small.stl; echo; cat cube.stl) > both.stl
onesolid both.stl
```

- **The right answer** is 24 triangles and two pieces, or a refusal. Rule 10 says "A file's faces and surfaces are all read, or the file is refused", and README.md says that several text STLs in one file are read. A file with just one such line is refused.
- **The program** says `Triangles: 12` and `Pieces: 1`, has no findings, and exits with 0. It does the same when the line follows an OBJ, though README.md says that a file which mixes formats is refused.

### For the owner to decide
I saw each of these, and none breaks a stated rule.
- **A curved sheet with no thickness becomes a solid lump.** A cloak is often modeled so. Half a tube, 5 mm in radius and 20 mm high, behind a post of 253 mm3, gave a solid of 773 mm3. The signs were 3,431 cells in the band and a few specks at its corners. Should wide openings get a warning?
- **The report doesn't say which missed surfaces stayed out after `--thicken`.** On the cube above, a blade from (6, 1, 3.02) to (9, 2, 3.08) comes back. One from (6.6, 4, 3.02) to (9, 5, 3.08) doesn't, even with `--join 1`. Both are listed alike, and the three lists that README.md says to read after repairs are empty.
- **`--thicken` can weld on a loose part, without `--join`.** README.md says that a "very sharp" tip is listed as missed, but a right-angled corner can be too. A cube with a corner at (3.15, 3, 2.4), and edges (2, -2, 1), (1, 2, 2) and (-2, -1, 2), is 0.4 mm above a box from (0, 0, 0) to (6, 6, 2). They became one piece. That happened to 21 of the 2,500 loose parts.
- **A binary STL whose end is zeros is accepted,** as an unfinished download may be. No page names this. With zeros after its first 100,000 triangles, the knight's own mesh loses all above 20.2 mm, and exits with 0.
- **One stray face with no area widens the grid.** No page names this. After `v 150 150 150` and `f -1 -1 -1`, the knight takes 40 s in place of 0.5 s, for the same solid. Only the `Grid` line shows it.
- **A base with no bottom face takes eleven times as long.** README.md warns of wide openings. `demo/knight.py 32` on a box from (-25, -25, -2) to (25, 25, 0.5) takes 6 s, and 64 s without that face.
