#!/usr/bin/env python3
"""Checks that with fine cells, a thick limit takes at most a few times as long as the default.

It counts the processor's time, which the machine's other load hardly changes.
"""
import cmath
import math
import os
import resource
import subprocess

MOST_TIMES = 4
FACES = "f -8 -6 -5 -7\nf -4 -3 -1 -2\nf -8 -7 -3 -4\nf -6 -2 -1 -5\nf -8 -4 -2 -6\nf -7 -5 -1 -3\n"


def write_boxes(name, boxes, turn=0.0, tilt=0.0):
    with open(name, "w") as model:
        for low, high in boxes:
            for z in low[2], high[2]:
                for y in low[1], high[1]:
                    for x in low[0], high[0]:
                        turned = complex(x, y) * cmath.rect(1, turn)
                        tilted = complex(turned.imag, z) * cmath.rect(1, tilt)
                        print("v", turned.real, tilted.real, tilted.imag, file=model)
            model.write(FACES)


def children_seconds():
    return sum(resource.getrusage(resource.RUSAGE_CHILDREN)[:2])


def report_within(seconds, *arguments):
    def set_limit():
        resource.setrlimit(resource.RLIMIT_CPU, (math.ceil(seconds),) * 2)

    run = subprocess.run([os.environ["PROGRAM"], *arguments],
                         stdout=subprocess.PIPE, text=True, preexec_fn=set_limit)
    assert run.returncode == 0, f"{arguments} ended with {run.returncode}, given {seconds:.0f} s"
    return run.stdout


def thick_report(name, cell, thickness):
    start = children_seconds()
    report_within(3600, name, "--cell", cell)
    usual = children_seconds() - start
    return report_within(MOST_TIMES * usual, name, "--cell", cell, "--thickness", thickness)


slabs = [((0, 0, 0), (30, 30, 3)), ((0, 0, 4), (30, 30, 7))]
ribs = [((x, 0, 1), (x + 1, 30, 6)) for x in range(1, 30, 4)]
write_boxes("ribs.obj", slabs + ribs)
report = thick_report("ribs.obj", "0.05", "2")
assert report.endswith(
    "Parts thinner than 2 mm: 8\n"
    "  - 24,336 cells, 3.042 mm3, from (29, 0, 3.1) to (30, 30, 3.9)\n"
    + "".join(f"  - 24,000 cells, 3 mm3, from ({x}, 0, 3.45) to ({x + 1}, 30, 3.55)\n"
              for x in range(1, 29, 4))), report

# Thick joins hide parts of slanted walls, so the ball has long ways around, some just short enough.
slabs = [((0, 0, 0), (16, 16, 3)), ((0, 0, 4), (16, 16, 7))]
ribs = [((x, 0, 1), (x + 1, 16, 6)) for x in range(1, 16, 4)]
posts = [((x, x, 1), (x + 2.5, x + 2.5, 6)) for x in (2, 10)]
write_boxes("posts.obj", slabs + ribs + posts, turn=0.3, tilt=0.2)
thick_report("posts.obj", "0.05", "2")

# A lump has the most places where the ball fits.
write_boxes("lump.obj", [((0, 0, 0), (16, 16, 16))], turn=0.3)
thick_report("lump.obj", "0.05", "4")
