#!/usr/bin/env python3
"""Runs the built program on the demo knight, and checks the mesh with none of its code.

It takes seconds on an optimized build, and minutes on a development build, which has no vectors.
"""
import collections
import os
import pathlib
import re
import struct
import subprocess
import sys

DEMO = pathlib.Path(__file__).resolve().parent.parent / "demo" / "knight.py"


def solidify(detail, *options):
    with open("knight.obj", "w") as model:
        subprocess.run([sys.executable, DEMO, str(detail)], stdout=model, check=True)
    return subprocess.check_output([os.environ["PROGRAM"], "knight.obj", *options], text=True)


def number_after(label, report):
    return int(re.search(label + r" ([\d,]+)", report)[1].replace(",", ""))


def enclosed_volume(path):
    """Checks that the mesh is closed, and returns its volume."""
    contents = pathlib.Path(path).read_bytes()
    assert len(contents) == 84 + 50 * struct.unpack_from("<I", contents, 80)[0]
    edges, volume = collections.Counter(), 0
    for record in struct.iter_unpack("<12fH", contents[84:]):
        a, b, c = record[3:6], record[6:9], record[9:12]
        edges.update([(a, b), (b, c), (c, a)])
        volume += sum(a[i] * (b[i - 2] * c[i - 1] - b[i - 1] * c[i - 2]) for i in range(3)) / 6
    assert all(edges[end, start] == count for (start, end), count in edges.items()), "it leaks"
    return volume


# Each fault that the demo plants is found, and the floating plume stays.
report = solidify(12, "-o", "knight.stl")
for finding in [
    r"Inside-out parts: 1\n",
    r"too thin to fill a cell: 1\n.*from \(-9.6, -3, 28.6\)",  # The pennant.
    r"Pieces: 2\n.*\n  2. floating, kept: .*from \(-0.6, -1.6, 29\)",  # The plume.
    r"Sealed hollows: \d+\n.*from \(-1.8, -1.6, 16.8\) to \(1.8, 1, 21.2\)",  # In the chest.
    r"thinner than 0.8 mm: 2\n(.*from \(-6.8, -3, .*\n){2}",  # The lance, on each side of the hand.
]:
    assert re.search(finding, report), (finding, report)
assert round(enclosed_volume("knight.stl") / 0.2**3) == number_after("Solid:", report)

# Split, the plume has a closed mesh of its own, and the knight has the rest.
report = solidify(12, "-o", "apart.stl", "--split")
assert round(enclosed_volume("apart.stl") / 0.2**3) == number_after("main:", report)
assert round(enclosed_volume("apart-2.stl") / 0.2**3) == number_after("kept:", report)

# One run mends them all but the chest, and the mesh has just the cells that the report lists.
report = solidify(12, "--fill", "1", "--join", "1", "--thicken", "-o", "repaired.stl")
assert re.search(
    r"Filled: 6\n(.*\n){6}Joined: 1\n.*\nThickened: 2\n.*from \(-9.6, .*\n.*\n"
    r"Floating after repairs: 0\nSealed hollows: 1\n.*\nParts thinner than 0.8 mm: 0\n", report), report
repairs = report[report.index("Filled:"):report.index("Floating after")]
added = sum(number_after("-", line) for line in repairs.splitlines() if line.startswith("  - "))
assert round(enclosed_volume("repaired.stl") / 0.2**3) == number_after("Solid:", report) + added

# The widest ball swallows the whole knight, who still stands on the same layer.
report = solidify(12, "--cell", "0.5", "--thickness", "16", "--thicken", "-o", "stout.stl")
assert re.search(r"Thickened: \d+\n.*, 0\) to", report) and "16 mm: 0\n" in report, report
assert enclosed_volume("stout.stl") > 16**3 / 2

# The real vector instructions agree with the plain version, and only the main piece is left.
report = solidify(12, "--cell", "1", "--check", "--remove-floating", "-o", "coarse.stl")
assert "in the band, 0 outside it" in report, report
assert "floating, removed" in report, report
assert round(enclosed_volume("coarse.stl")) == number_after("main:", report)

# With finer cells and triangles, most of the sums are made in bytes.
report = solidify(16, "--cell", "0.6", "--check")
assert "in the band, 0 outside it" in report, report

# A sculptor's model has hundreds of thousands of triangles.
report = solidify(64, "--cell", "1", "-o", "dense.stl")
assert number_after("Triangles:", report) > 400_000
assert round(enclosed_volume("dense.stl")) == number_after("Solid:", report)

# A wide, shallow cup leaves more cells in doubt than are measured at once, in over 512 bricks.
pathlib.Path("cup.obj").write_text(
    "".join(f"v {x} {y} {z}\n" for z in (0.5, 3) for y in (0, 400) for x in (0, 400))
    + "f 5 6 8 7\nf 1 2 6 5\nf 3 7 8 4\nf 1 5 7 3\nf 2 4 8 6\n")
report = subprocess.check_output([os.environ["PROGRAM"], "cup.obj", "--cell", "1"], text=True)
assert number_after("In the band:", report) == 448_668, report  # By the mouth's solid angle.
assert number_after("Solid:", report) == 400 * 400 * 3, report
