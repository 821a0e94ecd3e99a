#!/usr/bin/env python3
# Checks the built program's samples against a model that reads the recipe itself and traces it in
# 64-bit floats. The two versions share their steps, so comparing them wouldn't show a step that's
# lost, misread or out of order.
import cmath
import random

from helpers import image_of, marble, read_png
from model import color_at, read_recipe

# Rounding may move an edge, so a pixel may have the color of a point that's up to 0.02 mm off.
NEARBY = [0] + [cmath.rect(0.02 * 0.5**ring, turn) for ring in range(8) for turn in range(6)]

rng = random.Random(1)


def check(pattern, width, height, dpi, *options):
    size = "--width", width, "--height", height
    recipe = marble("sample", 3, "--pattern", pattern, *size, *options).decode()
    recipe += f"stylus at 0 0 angle 35 distance {width / 5} width {width / 50}\n"
    paper, actions = read_recipe(marble("expand", "-", recipe=recipe).decode())
    columns, rows, lines = read_png(image_of(recipe, "--dpi", dpi, "--smooth", 1))
    for _ in range(1000):
        column, row = rng.randrange(columns), rng.randrange(rows)
        at = row * (1 + 3 * columns) + 1 + 3 * column
        color = "#" + lines[at : at + 3].hex()
        point = complex(column + 0.5, row + 0.5) * 25.4 / dpi
        assert any(color_at(paper, actions, point + off) == color for off in NEARBY), (
            f"{pattern}, {width} by {height}: pixel {column}, {row} is {color}"
        )


for pattern in "stone", "curl", "chevron", "nonpareil", "bouquet", "feather":
    for width, height, dpi in (210, 148, 100), (10, 10, 2400), (10000, 7000, 2):
        check(pattern, width, height, dpi)

# This has over 10000 drops.
check("stone", 10000, 100, 10, "--scale", 100)
