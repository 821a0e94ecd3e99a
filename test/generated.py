#!/usr/bin/env python3
# Compares the vector version with the plain one on generated recipes, in the built program. The
# sheets have enough points to be worth a chart, which those of the .tests files seldom do.
# To search further, give it a first seed and a count.
import random
from concurrent.futures import ThreadPoolExecutor

from helpers import difference_from_plain, seeds_to_try


def recipe_for(rng):
    # Rounding matters most on a small sheet with steps far away, or far down a long sheet.
    size = rng.choice([3, 30, 300, 3000])
    width, height = rng.choice([(size, size), (size, size * 0.7), (min(size * 30, 10000), size / 30)])
    spots = []

    def length(low, high):
        return min(max(size * low * (high / low) ** rng.random(), 0.01), 10000)

    def signed(low, high):
        return rng.choice([-1, 1]) * length(low, high)

    def spot():
        if spots and rng.random() < 0.15:
            x, y = rng.choice(spots)
        elif rng.random() < 0.05:
            x, y = rng.uniform(-10000, 10000), rng.uniform(-10000, 10000)
        else:
            x, y = rng.uniform(0, width), rng.uniform(-0.1, 1.1) * height
        spots.append((x, y))
        return f"at {x:.4f} {y:.4f}"

    inks = rng.choice([2, 5, 20])

    def drop():
        return f"drop ink{rng.randrange(inks)} {spot()} radius {length(0.003, 0.5):.4f}"

    def stroke():
        kind = rng.choice(["stylus", "comb", "comb", "swirl"])
        if kind == "swirl":
            return (
                f"swirl {spot()} radius {length(0.005, 0.5):.4f} turns {rng.uniform(-2, 2):.3f}"
                f" width {length(0.005, 0.3):.4f}"
            )
        angle = rng.choice([0, 90, rng.uniform(-360, 360)])
        line = f"{kind} {spot()} angle {angle:.3f} distance {signed(0.005, 0.5):.4f}"
        line += f" width {length(0.0005, 0.3):.4f}"
        if kind == "comb":
            line += f" gap {length(0.02, 1):.4f}"
        if rng.random() < 0.3:
            line += f" wave {signed(0.005, 0.1):.4f} every {length(0.05, 1):.4f}"
        return line

    lines = [f"sheet {width} {height}"]
    lines += [f"ink ink{i} #{rng.randrange(1 << 24):06x}" for i in range(inks)]
    lines += [drop() for _ in range(rng.choice([0, 1, 4, 12, 25]))]
    lines += [drop() if rng.random() < 0.2 else stroke() for _ in range(rng.randrange(7))]
    smoothing = rng.randint(1, 4)
    dpi = min(max(round(900 * 25.4 / (width * height) ** 0.5 / smoothing), 1), 2400)
    return "\n".join(lines) + "\n", ["--dpi", str(dpi), "--smooth", str(smoothing)]


def check(seed):
    difference = difference_from_plain(seed, *recipe_for(random.Random(seed)))
    assert not difference, difference


with ThreadPoolExecutor(4) as pool:
    list(pool.map(check, seeds_to_try(100)))
