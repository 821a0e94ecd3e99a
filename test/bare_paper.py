#!/usr/bin/env python3
# Measures how much paper scaled samples leave bare in the built program, on small, narrow and large
# sheets, against the default samples.
import re
from concurrent.futures import ThreadPoolExecutor
from statistics import mean

from helpers import image_of, marble, read_png

PATTERNS = "stone", "curl", "chevron", "nonpareil", "bouquet", "feather"


def bare_share(number, width, height, options):
    size = "--width", width, "--height", height
    recipe = marble("sample", number, "--pattern", PATTERNS[number % 6], *size, *options).decode()
    recipe = re.sub(r"(ink \S+) #\w+", r"\1 #000000", re.sub(r"paper #\w+", "", recipe))
    dpi = max(round(25.4 * (4000 / width / height) ** 0.5), 2)
    columns, rows, lines = read_png(image_of(recipe, "--dpi", dpi, "--smooth", 1))
    return lines.count(255) / (3 * columns * rows)


def bare_shares(count, width, height, *options):
    with ThreadPoolExecutor(4) as pool:
        return list(pool.map(lambda n: bare_share(n, width, height, options), range(count)))


usual = bare_shares(120, 210, 148)
for width, height, scale in [
    (10, 10, 25), (10, 10, 100), (10, 10, 400), (105, 74, 100), (115, 115, 100), (210, 148, 25),
    (210, 148, 100), (210, 148, 400), (700, 500, 100), (120, 10, 100), (10, 300, 50),
    (10000, 10, 100), (10, 10000, 400), (3000, 115, 100), (4000, 4000, 400),
]:
    shares = bare_shares(36, width, height, "--scale", scale)
    report = f"{width} by {height} at {scale}: {mean(shares):.3f} bare, and up to {max(shares):.3f}"
    assert mean(shares) <= mean(usual) and max(shares) <= 1.25 * max(usual), report
