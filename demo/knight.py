"""Prints a 32 mm knight as an OBJ file: python3 demo/knight.py [DETAIL] > knight.obj

It's made of overlapping parts with holes in them, and has one of each fault that onesolid reports.
The number of triangles grows with the square of DETAIL, which is 12 by default.
"""
import math
import sys

DETAIL = int(sys.argv[1]) if len(sys.argv) > 1 else 12
vertices_so_far = 0


def part(name, position, leaky=True, inside_out=False):
    """Prints a closed surface. position(down, turn) goes from one pole to the other."""
    global vertices_so_far
    slices = 2 * DETAIL
    print("o", name)
    for ring in range(DETAIL + 1):
        for step in range(slices):
            print("v %.5f %.5f %.5f" % position(ring / DETAIL, math.tau * step / slices))
    for quad in range(DETAIL * slices):
        if leaky and quad % 53 == 30:
            continue
        ring, step = divmod(quad, slices)
        corners = [vertices_so_far + 1 + (ring + down) * slices + (step + around) % slices
                   for down, around in [(0, 0), (1, 0), (1, 1), (0, 1)]]
        print("f", *(reversed(corners) if inside_out else corners))
    vertices_so_far += (DETAIL + 1) * slices


def egg(name, center, radii, bend=0.0, lean=0.0, **options):
    def position(down, turn):
        x = radii[0] * math.sin(math.pi * down) * math.cos(turn)
        y = radii[1] * math.sin(math.pi * down) * math.sin(turn)
        z = radii[2] * math.cos(math.pi * down)
        return center[0] + x, center[1] + y + bend * x * x + lean * z, center[2] + z
    part(name, position, **options)


def rod(name, top, bottom, top_radius, bottom_radius, **options):
    def position(down, turn):
        along = min(max((down * DETAIL - 1) / (DETAIL - 2), 0), 1)
        radius = top_radius + (bottom_radius - top_radius) * along if 0 < down < 1 else 0
        x, y, z = (a + (b - a) * along for a, b in zip(top, bottom))
        return x + radius * math.cos(turn), y + radius * math.sin(turn), z
    part(name, position, **options)


rod("base", (0, 0, 2), (0, 0, 0), 9.2, 10, leaky=False)
for side in (-1, 1):
    egg("boot", (3 * side, -0.9, 2.4), (1.4, 2.6, 1.3))
    rod("leg", (1.6 * side, 0, 14), (3 * side, 0, 2), 1.8, 1.2)
    egg("knee", (2.4 * side, -0.8, 7.5), (1.4, 1.2, 1.3))
    egg("pauldron", (4 * side, 0, 21.8), (2.2, 2.1, 1.7))
    rod("arm", (4.2 * side, 0, 21.5), (6.3 * side, -2.4, 16), 1.4, 1.1)
    egg("gauntlet", (6.4 * side, -2.6, 15.7), (1.3, 1.3, 1.3))
rod("skirt", (0, 0, 16), (0, 0, 11.5), 2.6, 3.9)
egg("breastplate", (0, 0, 19), (3.8, 3, 4.8))
rod("helm", (0, 0, 27), (0, 0, 23), 2.2, 2)
egg("dome", (0, 0, 26.8), (2.2, 2.2, 1.7))
egg("visor", (0, -1.4, 25.2), (1.7, 1.6, 0.9))
egg("cloak", (0, 4, 14), (5.5, 0.9, 9.5), bend=-0.06, lean=-0.22)
egg("shield", (6, -3.9, 15), (3.4, 0.8, 4.8), bend=0.06)
egg("boss", (6, -4.5, 15), (1, 0.9, 1))

rod("thin_lance", (-6.6, -2.8, 32), (-6.6, -2.8, 1), 0.3, 0.3, leaky=False)
egg("missed_pennant", (-8, -2.8, 29.5), (1.6, 0.03, 0.8), leaky=False)
egg("floating_plume", (0, 0.8, 30.1), (0.7, 2.4, 1.2), inside_out=True)
egg("sealed_hollow", (0, -0.3, 19), (1.8, 1.3, 2.2), leaky=False, inside_out=True)
