#!/usr/bin/env python3
# Checks the built program's samples against a model that reads the recipe itself and traces it in
# 64-bit floats. The two versions share their steps, so comparing them wouldn't show a step that's
# lost, misread or out of order.
import cmath
import math
import os
import random
import struct
import subprocess
import zlib


def marble(*arguments, recipe=""):
    command = [os.environ["PROGRAM"], *map(str, arguments)]
    return subprocess.run(command, input=recipe.encode(), stdout=subprocess.PIPE, check=True).stdout


# Returns the paper, and each drop and stroke as its kind, its ink, its place and its numbers.
def read_recipe(text):
    paper, inks, actions = None, {}, []
    for words in filter(None, (line.split("//")[0].split() for line in text.splitlines())):
        if words[0] == "paper":
            paper = words[1]
        elif words[0] == "ink":
            inks[words[1]] = words[2]
        elif words[0] != "sheet":
            x, y, *rest = words[words.index("at") + 1 :]
            numbers = dict(zip(rest[::2], map(float, rest[1::2])))
            actions.append((words[0], inks.get(words[1]), complex(float(x), float(y)), numbers))
    return paper, actions


def unstroked(offset, angle, distance, width, gap=None, wave=0, every=1):
    along = cmath.rect(1, math.radians(angle))
    local = offset / along
    aside = local.imag - wave * math.sin(math.tau * local.real / every)
    share = width / (width + abs(aside))
    if gap:
        left, right = aside % gap, gap - aside % gap
        share = ((left - right) / gap) ** 2 * width / (width + left * right / gap)
    start = local.real - distance * share
    return complex(start, aside + wave * math.sin(math.tau * start / every)) * along


def unswirled(offset, radius, turns, width):
    share = 1 / (1 + ((abs(offset) - radius) / width) ** 2)
    return offset * cmath.rect(1, -math.tau * turns * share)


def color_at(paper, actions, point):
    for kind, ink, place, numbers in reversed(actions):
        offset = point - place
        if kind != "drop":
            point = place + (unswirled if kind == "swirl" else unstroked)(offset, **numbers)
        elif abs(offset) <= numbers["radius"]:
            return ink
        else:
            point = place + offset * math.sqrt(1 - (numbers["radius"] / abs(offset)) ** 2)
    return paper


def read_png(png):
    chunks, at = {}, 8
    while at < len(png):
        size, kind = struct.unpack_from(">I4s", png, at)
        chunks.setdefault(kind, bytearray()).extend(png[at + 8 : at + 8 + size])
        at += 12 + size
    return *struct.unpack_from(">II", chunks[b"IHDR"]), zlib.decompress(chunks[b"IDAT"])


# Rounding may move an edge, so a pixel may have the color of a point that's up to 0.02 mm off.
NEARBY = [0] + [cmath.rect(0.02 * 0.5**ring, turn) for ring in range(8) for turn in range(6)]

rng = random.Random(1)
for pattern in "stone", "curl", "chevron", "nonpareil", "bouquet", "feather":
    for width, height, dpi in (210, 148, 100), (10, 10, 2400), (10000, 7000, 2):
        size = "--width", width, "--height", height
        recipe = marble("sample", 3, "--pattern", pattern, *size).decode()
        recipe += f"stylus at 0 0 angle 35 distance {width / 5} width {width / 50}\n"
        paper, actions = read_recipe(recipe)
        png = marble("render", "-", "-o", "-", "--dpi", dpi, "--smooth", 1, recipe=recipe)
        columns, rows, lines = read_png(png)
        for _ in range(1000):
            column, row = rng.randrange(columns), rng.randrange(rows)
            at = row * (1 + 3 * columns) + 1 + 3 * column
            color = "#" + lines[at : at + 3].hex()
            point = complex(column + 0.5, row + 0.5) * 25.4 / dpi
            assert any(color_at(paper, actions, point + off) == color for off in NEARBY), (
                f"{pattern}, {width} by {height}: pixel {column}, {row} is {color}"
            )
