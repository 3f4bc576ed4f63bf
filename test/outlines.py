#!/usr/bin/env python3
"""Runs the built program on plates whose two large faces are concave, with 100,000 corners each."""
import math
import os
import subprocess

CORNERS = 100_000


def report_on(outline):
    count = len(outline)
    with open("plate.obj", "w") as model:
        for z in (0, 2):
            model.writelines(f"v {x} {y} {z}\n" for x, y in outline)
        print("f", *range(count, 0, -1), file=model)
        print("f", *range(count + 1, 2 * count + 1), file=model)
        for n in range(count):
            after = (n + 1) % count
            print("f", n + 1, after + 1, count + after + 1, count + n + 1, file=model)
    command = [os.environ["PROGRAM"], "plate.obj", "--cell", "1"]
    return subprocess.check_output(command, text=True, timeout=120)


def polar(radius, angle):
    return radius * math.cos(angle), radius * math.sin(angle)


angles = [math.tau * n / CORNERS for n in range(CORNERS)]
gear = [polar(10 + 2 * math.sin(9 * angle), angle) for angle in angles]
angles = [25 * n / (CORNERS // 2) for n in range(CORNERS // 2)]
spiral = ([polar(4 + 0.6 * angle, angle) for angle in angles]
          + [polar(2 + 0.6 * angle, angle) for angle in reversed(angles)])

# Two corners of its outer end have changed places, so that it crosses itself.
tangled = list(spiral)
end = CORNERS // 2
tangled[end - 1], tangled[end] = spiral[end], spiral[end - 1]

for outline in gear, spiral, tangled:
    report = report_on(outline)
    assert f"Triangles: {4 * CORNERS - 4:,}\n" in report, report
    assert "too thin to fill a cell: 0\n" in report, report
