#!/usr/bin/env python3
# Sends an image to each kind of file, by each way of reaching it. A file that -o names is replaced
# only if it's empty or a PNG with no recipe, and a standard stream is always written.
import itertools
import os
import subprocess
import sys
import tempfile
from pathlib import Path

from helpers import SIGNATURE, marble, wait_for_draft

RECIPE = Path("recipe").resolve()
RECIPE.write_text("sheet 3 2\nink red #aa0000\ndrop red at 1 1 radius 1\n")
IMAGE = marble("render", RECIPE, "-o", "-")
KEPT = marble("render", RECIPE, "-o", "-", "--keep-recipe")

IMAGES = [b"", SIGNATURE, SIGNATURE + b"and anything else"]
OTHERS = [b"sheet 9 9\n", b"\n", b"\0" * 8, b" " + IMAGE, SIGNATURE[:7], SIGNATURE[:7] + b"\r"]

# A file still counts as named if a stream is sent to it as well.
NAMES = ["file", "link", "far_link", "file >> file", "link >> file", "far_link 1<> file"]
STREAMS = [
    *(f"{name} >> file" for name in ["-", "/dev/stdout", "/dev/fd/1", "/proc/self/fd/1", "stdout"]),
    *(f"{name} 2>> file" for name in ["/dev/stderr", "/dev/fd/2", "/proc/self/fd/2"]),
]


def new_folder(contents):
    folder = Path(tempfile.mkdtemp(dir="."))
    (folder / "file").write_bytes(contents)
    for link, target in ("link", "file"), ("far_link", "link"), ("stdout", "/dev/stdout"):
        (folder / link).symlink_to(target)
    return folder


def start(folder, recipe, arguments):
    command = f'exec "$PROGRAM" render "{recipe}" -o {arguments}'
    return subprocess.Popen(command, shell=True, cwd=folder, stderr=subprocess.PIPE, text=True)


def check(render, folder, exit_code, contents):
    _, message = render.communicate()
    refusal = "--keep-recipe" if contents == KEPT else "isn't a PNG"
    if (folder / "file").read_bytes() != contents:
        problems.append(f"the file is wrong, with exit code {render.returncode}: {render.args}")
    elif render.returncode != exit_code or (exit_code == 2) != (refusal in message):
        problems.append(f"exit code {render.returncode}, {message!r}: {render.args}")
    elif len(os.listdir(folder)) != 4:
        problems.append(f"a file was left behind: {render.args}")


problems = []
for contents, out in itertools.product([*OTHERS, KEPT], NAMES):
    folder = new_folder(contents)
    check(start(folder, RECIPE, out), folder, 2, contents)

for contents, out in itertools.product(IMAGES, ["file", "link", "far_link"]):
    folder = new_folder(contents)
    check(start(folder, RECIPE, out), folder, 0, IMAGE)

for contents, out in itertools.product([*IMAGES, *OTHERS, KEPT], STREAMS):
    folder = new_folder(contents)
    check(start(folder, RECIPE, out), folder, 0, contents + IMAGE)

# A file that's saved while the image is being painted is as safe as one that was there before.
SLOW = Path("slow").resolve()
SLOW.write_text("sheet 10 20\n" + "comb at 0 0 angle 33 distance 9 width 1 gap 1\n" * 400)
for out in "file", "link":
    folder = new_folder(b"")
    render = start(folder, SLOW, f"{out} --plain")
    wait_for_draft(render, folder)
    (folder / "file").write_bytes(OTHERS[0])
    check(render, folder, 2, OTHERS[0])

# So it is if the name that was given no longer leads to it.
for out, change in ("job/file", "mv job bronte"), ("job/link", "ln -sf elsewhere job/link"):
    top = Path(tempfile.mkdtemp(dir="."))
    folder = new_folder(b"").rename(top / "job")
    render = start(top, SLOW, f"{out} --plain")
    wait_for_draft(render, folder)
    (folder / "file").write_bytes(OTHERS[0])
    subprocess.run(change, shell=True, cwd=top, check=True)
    check(render, next(top.iterdir()), 2, OTHERS[0])

sys.exit("\n".join(problems) or 0)
