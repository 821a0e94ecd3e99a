#!/usr/bin/env python3
# Reads a full-size sheet with Python's zlib, and checks it against geometry. The sheet is written in
# several strips, so a row that's lost or repeated between two of them would bend the circle.
import math
import os
import struct
import subprocess
import zlib

RECIPE = b"sheet 210 148\npaper #ffffff\nink black #000000\ndrop black at 0 0 radius 200\n"
WIDTH, HEIGHT, RADIUS = 2480, 1748, 200 / 25.4 * 300

command = [os.environ["PROGRAM"], "render", "-", "-o", "-", "--smooth", "1"]
png = subprocess.run(command, input=RECIPE, stdout=subprocess.PIPE, check=True).stdout
assert png[:8] == b"\x89PNG\r\n\x1a\n"

chunks, at = {}, 8
while at < len(png):
    size, kind = struct.unpack_from(">I4s", png, at)
    end = at + 8 + size
    assert struct.unpack_from(">I", png, end)[0] == zlib.crc32(png[at + 4 : end])
    chunks.setdefault(kind, bytearray()).extend(png[at + 8 : end])
    at = end + 4

assert struct.unpack(">IIBBBBB", chunks[b"IHDR"]) == (WIDTH, HEIGHT, 8, 2, 0, 0, 0)
assert struct.unpack(">IIB", chunks[b"pHYs"]) == (11811, 11811, 1)

lines, line_size = zlib.decompress(chunks[b"IDAT"]), 1 + 3 * WIDTH
assert len(lines) == HEIGHT * line_size
for row in range(HEIGHT):
    line = lines[row * line_size : (row + 1) * line_size]
    inked = line[1:].count(0) // 3
    assert line == b"\0" + b"\0\0\0" * inked + b"\xff\xff\xff" * (WIDTH - inked), row
    # The rim is within half a pixel of where the ink ends, give or take rounding.
    assert abs(inked - math.sqrt(RADIUS**2 - (row + 0.5) ** 2)) < 0.501, row
