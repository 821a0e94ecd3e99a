#!/usr/bin/env python3
# Checks that ink is within 0.02 mm of its place, after thousands of small pushes from far away.
import sys

from model import marble, read_png


# Returns the mean x of the black pixels, on a sheet that's otherwise white and gold.
def center_of_black(recipe):
    columns, rows, lines = read_png(marble("render", "-", "-o", "-", "--smooth", 1, recipe=recipe))
    size = 1 + 3 * columns
    reds = [lines[row * size + 1 : (row + 1) * size : 3] for row in range(rows)]
    black = [column for row in reds for column, red in enumerate(row) if red == 0]
    return (sum(black) / len(black) + 0.5) * 25.4 / 300


problems = []
for width, start, radii, wanted in [
    (700, 670, "0.1 to 0.5", 671.81),
    (700, 670, "0.05 to 0.1", 670.10),
    (10000, 9900, "3 to 6", 9921.41),
]:
    center = center_of_black(f"""
        sheet {width} 4
        ink black #000000
        ink gold #d9a441
        drop black at {start} 2 radius 1
        sprinkle gold count 20000 radius {radii} seed 1 over 0 -98 to 200 102
        """)
    if abs(center - wanted) > 0.02:
        problems.append(f"the drop is at {center:.3f}, and should be at {wanted}")

sys.exit("\n".join(problems) or 0)
