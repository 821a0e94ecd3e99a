#!/usr/bin/env python3
# Reads a full-size sheet with Python's zlib, and checks it against geometry. The sheet is written in
# several strips, so a row that's lost or repeated between two of them would bend the circle.
import math
import struct

from helpers import contents_of, image_of, read_png

RECIPE = "sheet 210 148\npaper #ffffff\nink black #000000\ndrop black at 0 0 radius 200\n"
WIDTH, HEIGHT, RADIUS = 2480, 1748, 200 / 25.4 * 300

png = image_of(RECIPE, "--smooth", 1)
assert struct.unpack(">IIBBBBB", contents_of(png, b"IHDR")) == (WIDTH, HEIGHT, 8, 2, 0, 0, 0)
assert struct.unpack(">IIB", contents_of(png, b"pHYs")) == (11811, 11811, 1)

lines, line_size = read_png(png)[2], 1 + 3 * WIDTH
assert len(lines) == HEIGHT * line_size
for row in range(HEIGHT):
    line = lines[row * line_size : (row + 1) * line_size]
    inked = line[1:].count(0) // 3
    assert line == b"\0" + b"\0\0\0" * inked + b"\xff\xff\xff" * (WIDTH - inked), row
    # The rim is within half a pixel of where the ink ends, give or take rounding.
    assert abs(inked - math.sqrt(RADIUS**2 - (row + 0.5) ** 2)) < 0.501, row
