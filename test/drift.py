#!/usr/bin/env python3
# Checks that ink is within 0.02 mm of its place, after thousands of small pushes from far away.
# To search further, give it a first seed and a count.
import cmath
import math
import random
import sys

from helpers import image_of, marble, read_png, seeds_to_try
from model import color_at, read_recipe, trace


# Returns the mean x of the black pixels, on a sheet that's otherwise white and gold.
def center_of_black(recipe):
    columns, rows, lines = read_png(image_of(recipe, "--smooth", 1))
    size = 1 + 3 * columns
    reds = [lines[row * size + 1 : (row + 1) * size : 3] for row in range(rows)]
    black = [column for row in reds for column, red in enumerate(row) if red == 0]
    return (sum(black) / len(black) + 0.5) * 25.4 / 300


problems = []
for width, start, radii, wanted in [
    (700, 670, "0.1 to 0.5", 671.81),
    (700, 670, "0.05 to 0.1", 670.10),
    (10000, 9900, "3 to 6", 9921.41),
]:
    center = center_of_black(f"""
        sheet {width} 4
        ink black #000000
        ink gold #d9a441
        drop black at {start} 2 radius 1
        sprinkle gold count 20000 radius {radii} seed 1 over 0 -98 to 200 102
        """)
    if abs(center - wanted) > 0.02:
        problems.append(f"the drop is at {center:.3f}, and should be at {wanted}")

PITCH = 25.4 / 2400


def between(rng, low, high):
    return low * (high / low) ** rng.random()


# Each crowd is a long series of lines, whose pushes come from around `at`, a distance `far` away.
def sprinkled(rng, at, far, count=20000):
    radius = between(rng, 0.02, far / 400)
    over = f"over {at.real - 20:.3f} {at.imag - 20:.3f} to {at.real + 20:.3f} {at.imag + 20:.3f}"
    sprinkle = f"sprinkle gold count {count} radius {radius / 2:.3f} to {radius:.3f}"
    return f"{sprinkle} seed {rng.randrange(1000)} {over}\n"


def typed(rng, at, far):
    radius = between(rng, 0.01, far / 1000)
    return f"drop gold at {at.real:.3f} {at.imag:.3f} radius {radius:.3f}\n" * 100_000


def stroke(rng, at, far):
    place, width = f"at {at.real:.3f} {at.imag:.3f}", f"width {between(rng, 1, 100):.3f}"
    drag = f"{place} angle {rng.uniform(0, 360):.3f} distance {between(rng, 1e-4, 0.01):.6f} {width}"
    swirl = f"swirl {place} radius 9 turns {between(rng, 1e-5, 1e-3):.6f} {width}"
    lines = [f"stylus {drag}", f"comb {drag} gap 900", f"stylus {drag} wave 3 every 50", swirl]
    return rng.choice(lines) + "\n"


def stroked(rng, at, far):
    return "".join(sprinkled(rng, at, far, count=4000) + stroke(rng, at, far) for _ in range(5))


# These strokes are too slight to have any rounding of their own, and mustn't undo the drops' pushes.
def mixed(rng, at, far):
    slight = f"stylus at 0 0 angle {rng.uniform(0, 360):.3f} distance 0.000001 width 1\n"
    return (sprinkled(rng, at, far, count=4) + slight) * 5000


# The sheet is one row of pixels, and a last stroke brings the ink to it from up to 10 m away. The
# black drop is put where the row will cross it off center, so a drift either way moves its edges.
def check_crowd(seed):
    rng, crowd = random.Random(seed), [sprinkled, typed, stroked, mixed][seed % 4]
    angle, far = rng.uniform(0, 360), between(rng, 700, 9900)
    ink = cmath.rect(far, math.radians(angle))
    head = f"sheet 4 {PITCH}\npaper #ffffff\nink black #000000\nink gold #d9a441\n"
    lines = crowd(rng, ink * rng.uniform(-1, 0.3), far)
    lines += f"stylus at 2 0 angle {angle:.3f} distance {-far:.3f} width 10000\n"
    _, actions = read_recipe(marble("expand", "-", recipe=head + lines).decode())
    center = trace(actions, 2 + 0.25j)
    black = f"drop black at {center.real:.6f} {center.imag:.6f} radius 0.5\n"
    actions = read_recipe(head + black)[1] + actions

    for version in [], ["--plain"]:
        options = "--dpi", 2400, "--smooth", 1, *version
        reds = read_png(image_of(head + black + lines, *options))[2]
        left, right = reds[1::3].find(0) * PITCH, (reds[1::3].rfind(0) + 1) * PITCH
        places = left - 0.02, left + 0.02, right - 0.02, right + 0.02
        colors = [color_at("#ffffff", actions, complex(x, PITCH / 2)) for x in places]
        if colors != ["#ffffff", "#000000", "#000000", "#ffffff"]:
            problems.append(f"seed {seed}, {crowd.__name__} {version}: the drop is out of place")


for seed in seeds_to_try(24):
    check_crowd(seed)

sys.exit("\n".join(problems) or 0)
