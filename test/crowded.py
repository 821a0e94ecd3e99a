#!/usr/bin/env python3
# Checks the charts of thousands of drops in the built program. The plain version would take minutes
# on these, so each is compared with the same recipe after a stroke on the empty bath. That changes
# no color, and keeps the drops from being charted.
# To search further, give it a first seed and a count.
import os
import random

from helpers import image_of, marble, seeds_to_try


# Returns the charted recipe's processor time, as a share of the other's.
def compare(recipe, *options):
    images, times = [], []
    for text in recipe, "stylus at 0 0 angle 0 distance 1 width 1\n" + recipe:
        start = os.times().children_user
        images.append(image_of(text, *options))
        times.append(os.times().children_user - start)
    assert images[0] == images[1], f"the images differ, with {options}:\n{recipe}"
    return times[0] / times[1]


# Some of the drops are meters away, where they round every point coarsely.
def crowded_recipe(rng):
    side = rng.choice([30, 100, 3000])
    lines = [f"sheet {side} {side}"] + [f"ink ink{i} #{rng.randrange(1 << 24):06x}" for i in range(8)]
    for i in range(8):
        radius = side * rng.uniform(0.003, 0.04)
        x, y = rng.uniform(-10000, 10000), rng.uniform(-10000, 10000)
        over = f"over {x:.2f} {y:.2f} to {x:.2f} 0" if side > 30 and rng.random() < 0.15 else ""
        lines.append(
            f"sprinkle ink{i} count {rng.randint(130, 230)} radius {radius / 3:.3f} to {radius:.3f}"
            f" seed {rng.randrange(1000)} {over}"
        )
    lines.append(f"comb at 0 0 angle 70 distance {side / 9:.2f} width {side / 50} gap {side / 5}")
    return "\n".join(lines), ["--dpi", round(1000 * 25.4 / side), "--smooth", rng.choice([3, 4])]


seeds = seeds_to_try(4)
for seed in seeds:
    recipe, options = crowded_recipe(random.Random(seed))
    compare(recipe, *options)

# At this resolution, the larger drops' seams are over budget, so only the first stage is charted.
compare(
    """
    sheet 100 100
    ink red #aa0000
    ink blue #0000aa
    sprinkle red count 420 radius 0.1 to 0.3 seed 1
    sprinkle blue count 380 radius 1 to 5 seed 2
    """,
    "--dpi", 50,
)

# Each blue drop moves the red ones by less than the gap between floats. A point carries those moves
# along, but a seam loses them, and has to allow for that.
compare(
    """
    sheet 10000 2
    ink red #aa0000
    ink blue #0000aa
    sprinkle red count 12 radius 0.5 to 2 seed 1 over 9900 0 to 9990 2
    sprinkle blue count 700 radius 2 to 2.8 seed 2 over 0 -200 to 50 -100
    """,
    "--smooth", 2,
)

# A painter that gave up on its charts would pass all of that.
stone = marble("sample", seeds.start, "--pattern", "stone", "--scale", 45).decode()
assert compare(stone) < 0.5, "a fine stone isn't being charted"
