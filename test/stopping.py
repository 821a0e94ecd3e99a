#!/usr/bin/env python3
# Stops renders partway, with each signal that asks a program to stop. Wherever the image was going,
# and however slow it is, the program has to end by that signal within five seconds, say at most one
# line, and leave its folder just as it was.
import itertools
import os
import signal
import subprocess
import sys
import tempfile
import time
from pathlib import Path
from signal import SIGHUP, SIGINT, SIGTERM

from helpers import PROGRAM, SIGNATURE, marble, wait_for_draft

# These sheets are narrow and the strokes are many, so the bands are quick and the file stays small.
STROKES = "comb at 0 0 angle 33 distance 9 width 0.1 gap 1 wave 1 every 3\n" * 100
Path("long").write_text("sheet 10 10000\n" + STROKES)
Path("short").write_text("sheet 10 20\n" + STROKES)

# In each of these, one band takes far more than five seconds, and for another reason.
SAMPLE = "sample 2 --pattern bouquet --width 700 --height 500 --scale 100".split()
DROPS = "ink red #aa0000\nsprinkle red count 20000 radius 0.01 to 0.02 seed 1\n"
SWIRLS = "swirl at 0 0 radius 9 turns 90 width 900\n" * 100_000
Path("bouquet").write_bytes(marble(*SAMPLE))
Path("wide").write_text("sheet 10000 5\n" + STROKES)
Path("drops").write_text("sheet 10000 5\n" + STROKES + DROPS)
Path("swirls").write_text("sheet 200 5\n" + SWIRLS)
RENDERS = [
    "long",
    "long --plain",
    "bouquet --plain --keep-recipe",
    "wide --plain",
    "drops --dpi 2400 --smooth 4",
    "swirls --smooth 4",
]


def start(arguments, ignored=(), **streams):
    def set_signals():
        for sign in SIGHUP, SIGINT, SIGTERM:
            signal.signal(sign, signal.SIG_IGN if sign in ignored else signal.SIG_DFL)

    command = [PROGRAM, "render", *arguments]
    return subprocess.Popen(command, preexec_fn=set_signals, stderr=subprocess.PIPE, **streams)


def new_folder():
    folder = Path(tempfile.mkdtemp(dir="."))
    (folder / "old.png").write_bytes(SIGNATURE + b"old")
    (folder / "link.png").symlink_to("old.png")
    (folder / "dangling.png").symlink_to("missing.png")
    return folder


def contents(folder):
    return {
        path.name: os.readlink(path) if path.is_symlink() else path.read_bytes()
        for path in folder.iterdir()
    }


# Returns the exit status, or none if it's still running after that long.
def send(render, sign, seconds):
    render.send_signal(sign)
    try:
        return render.wait(seconds)
    except subprocess.TimeoutExpired:
        render.kill()
        render.wait()


# Stops a render once it has been painting for a moment, and perhaps renames its folder first.
def check_stop(arguments, sign, name, is_renamed=False):
    folder = new_folder()
    before = contents(folder)
    render = start([*arguments.split(), "-o", folder / name])
    wait_for_draft(render, folder)
    time.sleep(0.05)
    if is_renamed:
        folder = folder.rename(f"{folder}.renamed")
    status = send(render, sign, 5)
    lines = render.stderr.readlines()
    if status != -sign or contents(folder) != before or len(lines) > 1:
        problems.append(f"{sign.name}, {arguments}, {name}: {status} {lines} {os.listdir(folder)}")


problems = []
names = ["new.png", "old.png", "link.png", "dangling.png"]
for arguments, sign, name in itertools.product(RENDERS, [SIGHUP, SIGINT, SIGTERM], names):
    check_stop(arguments, sign, name)

for arguments, name in itertools.product(RENDERS[1:3], names):
    check_stop(arguments, SIGINT, name, is_renamed=True)

# Under nohup, a render goes on to its end.
folder = new_folder()
before = contents(folder)
render = start(["short", "-o", folder / "new.png", "--plain"], ignored=[SIGHUP])
wait_for_draft(render, folder)
if send(render, SIGHUP, 60) != 0 or set(contents(folder)) != {*before, "new.png"}:
    problems.append("an ignored SIGHUP stopped a render")

# There's nothing to clean up for a pipe, so one that nobody reads doesn't hold the program up.
for out in "-", "/dev/stdout":
    render = start(["long", "-o", out], stdout=subprocess.PIPE)
    render.stdout.read(1)
    time.sleep(0.5)
    if send(render, SIGINT, 3) != -SIGINT:
        problems.append(f"a render to {out} outlived SIGINT while its pipe was full")

sys.exit("\n".join(problems) or 0)
