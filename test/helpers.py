# What the scripts share: running the built program, reading its PNGs, and waiting for its draft.
import os
import struct
import subprocess
import sys
import time
import zlib

PROGRAM = os.environ["PROGRAM"]
SIGNATURE = b"\x89PNG\r\n\x1a\n"


# Returns what the program prints, given a recipe on standard input. It has to succeed.
def marble(*arguments, recipe=""):
    command = [PROGRAM, *map(str, arguments)]
    return subprocess.run(command, input=recipe.encode(), stdout=subprocess.PIPE, check=True).stdout


def image_of(recipe, *options):
    return marble("render", "-", "-o", "-", *options, recipe=recipe)


# Returns a report if the recipe's image isn't the same with `--plain`, and otherwise None.
def difference_from_plain(seed, recipe, options):
    if image_of(recipe, *options) != image_of(recipe, *options, "--plain"):
        return f"seed {seed} differs, with {options}:\n{recipe}"


# A script's arguments, if it has any, are a first seed and a count.
def seeds_to_try(usual_count):
    first, count = map(int, sys.argv[1:] or [0, usual_count])
    return range(first, first + count)


# Yields each chunk's kind and contents, having checked its checksum.
def chunks_of(png):
    assert png.startswith(SIGNATURE)
    at = len(SIGNATURE)
    while at < len(png):
        size, kind = struct.unpack_from(">I4s", png, at)
        end = at + 8 + size
        assert struct.unpack_from(">I", png, end)[0] == zlib.crc32(png[at + 4 : end])
        yield kind, png[at + 8 : end]
        at = end + 4


# Returns the contents of all the chunks of one kind, joined.
def contents_of(png, wanted):
    return b"".join(contents for kind, contents in chunks_of(png) if kind == wanted)


# Returns the columns, the rows and the lines. Each line is a zero and then three bytes a pixel.
def read_png(png):
    columns, rows = struct.unpack_from(">II", contents_of(png, b"IHDR"))
    return columns, rows, zlib.decompress(contents_of(png, b"IDAT"))


# Waits until a render has made its hidden file somewhere under this folder, or has ended.
def wait_for_draft(render, folder):
    def has_draft():
        return any(name.startswith(".") for _, _, names in os.walk(folder) for name in names)

    while not has_draft() and render.poll() is None:
        time.sleep(0.002)
