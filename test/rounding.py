#!/usr/bin/env python3
# Compares the vector version with the plain one on sheets where rounding decides some pixels.
# Their points are a few thousandths of a millimeter apart, and the steps reckon from meters away,
# where a 32-bit float is about as coarse as that. So an edge comes out ragged, and a patch or a
# seam that allowed too little for rounding would smooth it.
# To search further, give it a first seed and a count.
import math
import random
import sys
from concurrent.futures import ThreadPoolExecutor

from helpers import difference_from_plain, seeds_to_try

REACH = 10000


class Marbler:
    """Writes a recipe from its last line to its first. It follows some points of the sheet back
    through each line, as complex numbers, so that it can aim the line before at them."""

    def __init__(self, rng, side):
        self.rng, self.side, self.lines = rng, side, []
        self.points = [complex(rng.random(), rng.random()) * side for _ in range(40)]

    def between(self, low, high):
        return low * (high / low) ** self.rng.random()

    def signed(self, low, high):
        return self.rng.choice([-1, 1]) * self.between(low, high)

    def heading(self):
        angle = self.rng.choice([0, 90, 45, self.rng.uniform(-360, 360)])
        return angle, turn(angle / 360)

    def target(self):
        return self.rng.choice(self.points)

    def add(self, form, place, undo):
        if max(abs(place.real), abs(place.imag)) > REACH:
            return
        self.lines.append(form.replace("HERE", f"at {place.real:.6f} {place.imag:.6f}"))
        self.points = [back for back in map(undo, self.points) if back is not None] or self.points

    def drop(self, center, radius):
        def undo(point):
            left = 1 - (radius / max(abs(point - center), 1e-9)) ** 2
            return center + (point - center) * math.sqrt(left) if left > 0 else None

        self.add(f"drop ink{len(self.lines) % 7} HERE radius {radius:.6f}", center, undo)

    def stroke(self, through, heading, distance, width, gap=None, wave=None):
        angle, along = heading

        def undo(point):
            local = (point - through) / along
            aside = local.imag - track(local.real)
            share = width / (width + abs(aside))
            if gap:
                left, right = aside % gap, gap - aside % gap
                share = ((left - right) / gap) ** 2 * width / (width + left * right / gap)
            start = local.real - distance * share
            return through + complex(start, aside + track(start)) * along

        def track(at):
            return wave[0] * math.sin(math.tau * at / wave[1]) if wave else 0

        form = f"HERE angle {angle:.6f} distance {distance:.6f} width {width:.6f}"
        form = f"comb {form} gap {gap:.6f}" if gap else f"stylus {form}"
        self.add(form + (f" wave {wave[0]:.6f} every {wave[1]:.6f}" if wave else ""), through, undo)

    def swirl(self, center, radius, turns, width):
        def undo(point):
            share = 1 / (1 + ((abs(point - center) - radius) / width) ** 2)
            return center + (point - center) * turn(-turns * share)

        form = f"swirl HERE radius {radius:.6f} turns {turns:.6f} width {width:.6f}"
        self.add(form, center, undo)

    def far_off(self):
        return self.target() + self.between(5000, REACH) * self.heading()[1]

    # A drop of any size, whose rim crosses the points.
    def rim(self):
        radius = self.rng.choice([self.between(0.01, self.side / 3), self.between(0.01, REACH)])
        self.drop(self.target() + radius * self.heading()[1], radius)

    def small_drop(self):
        self.drop(self.target(), self.between(self.side / 30, self.side / 4))

    # These hardly move the ink, but each one rounds every point, and all in the same way.
    def far_drops(self):
        center, radius = self.far_off(), self.between(1, 3)
        for _ in range(self.rng.choice([10, 40, 80])):
            self.drop(center, radius)

    def far_swirl(self):
        sizes = self.between(0.01, REACH), self.between(0.01, REACH)
        self.swirl(self.far_off(), sizes[0], self.signed(1e-5, 0.1), sizes[1])

    def wide_swirl(self):
        center = self.far_off()
        turns = self.rng.choice([-100, -7, -1, 1, 30])
        turns += self.rng.choice([0, self.signed(1e-5, 0.1)])
        radius = min(abs(self.target() - center), REACH)
        self.swirl(center, radius, max(turns, -100), self.between(1000, REACH))

    def far_comb(self):
        gap = self.between(self.side / 4, self.side * 10)
        wave = (self.signed(0.01, gap), self.between(gap, 10 * gap))
        distance, width = self.signed(gap / 10, gap), self.between(0.01, gap)
        self.stroke(self.far_off(), self.heading(), distance, width, gap, self.maybe(wave))

    # This takes the ink meters away and brings it back, which magnifies any rounding in between.
    def round_trip(self):
        heading, width = self.heading(), self.between(30, 1000)
        through = self.target() + heading[1] * 1j * self.signed(1, width)
        distance, count = self.signed(2000, REACH), self.rng.choice([1, 2, 8])
        gap = self.maybe(self.between(1000, REACH))
        wave = self.maybe((self.signed(1, REACH), self.between(3000, REACH)))
        for _ in range(count):
            self.stroke(through, heading, distance, width, gap, wave)
        self.rng.choice([self.small_drop, self.far_drops, lambda: None])()
        for _ in range(count):
            self.stroke(through, heading, -distance, width, gap, wave)

    # This goes so far that a float is coarser than a pixel, so the ink comes back in stairs.
    def long_trip(self):
        through, angle = self.target(), self.rng.choice([0, 90])
        distance, count = self.signed(8000, REACH), self.rng.choice([15, 30, 60])
        for sign in [1] * count + [-1] * count:
            self.stroke(through, (angle, turn(angle / 360)), sign * distance, REACH)

    # This magnifies the rounding of the steps that were undone before it.
    def near_stroke(self):
        distance, width = self.signed(0.01, self.side), self.between(0.01, self.side)
        self.stroke(self.target(), self.heading(), distance, width)

    def maybe(self, value):
        return value if self.rng.random() < 0.3 else None


def turn(turns):
    return complex(math.cos(math.tau * turns), math.sin(math.tau * turns))


# Each kind of sheet leans on another part of the allowance. These are the steps that may follow
# its first drops. Drops that come before every stroke are charted, and the rest go into patches.
KINDS = {
    "far drops": ["far_drops"],
    "late drops": ["far_drops", "rim"],
    "round trips": ["round_trip"],
    "long trips": ["long_trip"],
    "far strokes": ["far_comb", "far_swirl", "wide_swirl", "near_stroke"],
}
KINDS["mixed"] = sorted(set(sum(KINDS.values(), [])))


def recipe_for(seed):
    rng = random.Random(seed)
    kind = list(KINDS)[seed % len(KINDS)]
    smoothing = rng.choice([1, 2, 3, 4, 4])
    side = rng.uniform(150, 400) * 25.4 / 2400 / smoothing
    marbler = Marbler(rng, side)
    for _ in range(rng.choice([1, 2, 3])):
        getattr(marbler, rng.choice(KINDS[kind]))()
    if kind == "late drops":
        marbler.near_stroke()
    for _ in range(rng.choice([3, 6, 12])):
        marbler.rim() if rng.random() < 0.1 else marbler.small_drop()

    inks = [f"ink ink{i} #{rng.randrange(1 << 24):06x}" for i in range(7)]
    lines = [f"// {kind}", f"sheet {side:.4f} {side:.4f}", *inks, *reversed(marbler.lines)]
    return "\n".join(lines) + "\n", ["--dpi", "2400", "--smooth", str(smoothing)]


def difference(seed):
    return difference_from_plain(seed, *recipe_for(seed))


seeds = seeds_to_try(300)
with ThreadPoolExecutor(4) as pool:
    differences = list(filter(None, pool.map(difference, seeds)))
if differences:
    sys.exit(f"{differences[0]}\n{len(differences)} of {len(seeds)} sheets differ")
