# Reviews

## 2027-01-08, of a01138b
I found two bugs. Neither is in `--split`.

### What I tried
- 5,729 random models of tilted, leaky and mirrored boxes and spheres, with random removals and repairs. I read the files back with a separate script. Each was closed and faced outward, and a split's files had just the one mesh's pieces, under the right numbers. That includes 138 pieces of only added cells. `--check` never failed, and `--thicken` never left a thin part.
- 28 odd names and folders for `-o`, an input at a piece's name, two splits at once, a full standard output, and Ctrl-C during a save.
- The same model twice, the program's output as its input (by a pipe too, and with 1.9 million triangles), files cut short, 600 plates whose faces are bridged to their holes, and huge and tiny options.
- The times for fine cells and wide balls, on the knight, hollow spheres and ribbed plates.

### Bugs
**1. `--thicken` walls up an open slot, if a flat face's outline overshoots a corner by 0.01 mm.** This is a U-shaped plate, 2 mm thick, with a slot of 6 x 9 mm. Vertices 2 and 11 are the overshoot, at the outer corner that's far from the slot.

```text
v 0 0 0
v 12.01 0 0
v 12 0 0
v 12 12 0
v 9 12 0
v 9 3 0
v 3 3 0
v 3 12 0
v 0 12 0
v 0 0 2
v 12.01 0 2
v 12 0 2
v 12 12 2
v 9 12 2
v 9 3 2
v 3 3 2
v 3 12 2
v 0 12 2
f 10 11 12 13 14 15 16 17 18
f 9 8 7 6 5 4 3 2 1
f 1 2 11 10
f 2 3 12 11
f 3 4 13 12
f 4 5 14 13
f 5 6 15 14
f 6 7 16 15
f 7 8 17 16
f 8 9 18 17
f 9 1 10 18
```

- **Run:** `onesolid u.obj --thicken -o u.stl`
- **The right answer** is the plate, 22,500 cells, with its slot open. The model has no surface in the slot, and without the overshoot the run says `Thickened: 0`. README.md allows a false missed surface for a face that crosses or touches itself, but says "If it's flat, the solid is still right".
- **The program** lists two missed surfaces across the slot, and then builds them. It says `Thickened: 2`, adds 9,506 cells (76 mm3 on a plate of 180), and exits with 0. In u.stl the whole slot is covered, and the plate is 2.6 mm high. The report reads like any good repair.
- An outline that crosses itself by 0.01 mm, with `12 -0.01` in place of the `12 0` of vertices 3 and 12, gives the same findings.

**2. With fine cells and a thick limit, listing the thin parts takes minutes.** These runs were made one at a time, on four cores. The knight is `demo/knight.py`'s. The ribbed plate is ten boxes, 120 triangles: (0, 0, 0) to (30, 30, 3), (0, 0, 4) to (30, 30, 7), and (x, 0, 1) to (x + 1, 30, 6) for x = 1, 5, ... 29.

| Model | Options | `--cell 0.1` | `--cell 0.05` |
|-|-|-:|-:|
| Ribbed plate | none | | 5 s |
| Ribbed plate | `--thickness 2` | 13 s | **208 s** |
| Knight | none | | 17 s |
| Knight | `--thickness 2` | 3 s | **87 s** |
| Knight | `--thickness 1.5 --thicken` | 14 s | **404 s** |

- **The right answer** is the same report in about the time that the grid takes otherwise. README.md says that halving `--cell` "takes about seven times as long". It only warns of a wide ball for repairs, where its example of the widest takes 11 s.
- **The program** takes 16 to 31 times as long for half the cell. For the plate, with no repair asked for, it prints `Sealed hollows: 0` and is then silent until it lists the eight ribs.

### For the owner to decide
README.md or NOTES.md names each of these gaps, unless I say otherwise. I saw each one, and each could spoil a print. The cube is (0, 0, 0) to (6, 6, 6).
- **Joined OBJ files lose parts silently.** Two files that number their vertices from 1, put together as `cat` would, gave only the first one's cube, with a clean report. Should a file with many unused vertices get a warning?
- **An OBJ that's cut short at the end of a line is accepted.** No page names this. The knight's first 10,012 lines give one piece with no findings, and no lance or plume. A binary STL that's cut short is refused.
- **A mirrored part that's sunk in the body is carved out of it,** under `Inside-out parts: 0`. An inlay from (1, 1, 3) to (5, 5, 6) took 48 mm3 out of the cube, and the only sign was a missed surface. A rivet from (2, 2, 5) to (2.4, 2.2, 5.98), in a cube 5.95 high, left a pit 1 mm deep with no sign at all.
- **A detached flake is dropped without a word.** A plate from (1, 1, 6.12) to (5, 5, 6.18) above the cube isn't in the mesh or the report. SPEC.md says that detached pieces are never removed without permission.
- **A loose part that's nearer than a cell can become part of the body.** No page names this. A block from (1, 1, 6.08) to (5, 5, 8) above the cube isn't listed as floating, and `--split` gives it no file.
- **A thin pin beside a thick join isn't listed.** One that's 0.2 mm wide and 0.4 mm long was hidden by a join 1 mm away.
- **A folder can hold files from two runs.** After `--split`, and then `--split --join 1`, the knight's plume is in knight.stl and still in knight-2.stl. A split that stops with exit 3 leaves a new main piece beside older pieces, even of another `--cell`. Should the report name such files?
- **Ctrl-C during a save leaves a hidden, partial file** beside `-o`, until the next save of that name. No page names this, and it's the library's way. The named files stay whole.
