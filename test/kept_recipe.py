#!/usr/bin/env python3
# Keeps recipes and gets them back in the built program, with real files and pipes, and reads the
# images with Python's zlib as a viewer would.
import os
import subprocess
from pathlib import Path

from helpers import chunks_of

RECIPE = "sheet 60 40\nink 墨 #101010 // \0\x1b\ndrop  墨 at 10 10 radius 5\n".encode()


def shell(command, exit_code=0):
    done = subprocess.run(
        ["bash", "-o", "pipefail", "-c", 'marble() { "$PROGRAM" "$@"; }; ' + command],
        capture_output=True,
    )
    assert done.returncode == exit_code, (command, done.returncode, done.stderr)
    return done


# Returns the chunks that aren't the recipe's, having checked every chunk.
def as_viewed(png):
    chunks = list(chunks_of(png))
    assert all(len(contents) <= 1 << 20 for _, contents in chunks)
    return [(kind, contents) for kind, contents in chunks if kind != b"reCP"]


os.symlink("linked.png", "link")
longest = RECIPE + "// Cœurs, 墨流し\n".encode() * 500_000 + b"//" + b"x" * 10_000_000 + b"\n"
for recipe in RECIPE, longest:
    Path("recipe").write_bytes(recipe)
    kept = shell("marble render - -o - --keep-recipe < recipe").stdout
    assert as_viewed(kept) == list(chunks_of(shell("marble render recipe -o -").stdout))

    # Each way of writing gives that file, and a recipe may be rendered back over its own image.
    for command in [
        "marble render recipe -o a.png --keep-recipe; cat a.png",
        "marble render recipe -o link --keep-recipe --plain; cat linked.png",
        "marble recipe a.png | marble render - -o a.png --keep-recipe; cat a.png",
    ]:
        assert shell("set -e; " + command).stdout == kept, command

    # The image is larger than a pipe holds, so its writer fails unless it's read to the end.
    for command in [
        "mv a.png moved; marble recipe moved",
        "marble recipe - < moved",
        "marble render recipe -o - --keep-recipe | marble recipe -",
        "cat moved | marble recipe /dev/stdin",
    ]:
        assert shell(command).stdout == recipe, command

    cut = shell(f"head -c {len(recipe)} moved | marble recipe -", 2)
    assert cut.stdout == b"" and b"cut short" in cut.stderr

Path("recipe").write_bytes(RECIPE)
unkept = shell("marble render recipe -o - | marble recipe -", 2)
assert unkept.stdout == b"" and unkept.stderr.count(b"\n") == 1 and b"no recipe" in unkept.stderr
assert b"PNG" in shell("marble recipe /dev/zero", 2).stderr
assert b"couldn't write the recipe" in shell("marble recipe moved > /dev/full", 3).stderr

# An image may be far larger than memory.
shell("marble render recipe -o huge.png --keep-recipe")
os.truncate("huge.png", 1 << 36)
assert shell("marble recipe huge.png").stdout == RECIPE
os.remove("huge.png")
