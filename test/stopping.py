#!/usr/bin/env python3
# Stops renders partway, with each signal that asks a program to stop. Wherever the image was going,
# the program has to end by that signal, and leave its folder just as it was.
import itertools
import os
import signal
import subprocess
import sys
import tempfile
import time
from pathlib import Path
from signal import SIGHUP, SIGINT, SIGTERM

# These sheets are narrow and the strokes are many, so the bands are quick and the file stays small.
STROKES = "comb at 0 0 angle 33 distance 9 width 0.1 gap 1 wave 1 every 3\n" * 100
Path("long").write_text("sheet 10 10000\n" + STROKES)
Path("short").write_text("sheet 10 20\n" + STROKES)


def start(arguments, ignored=(), **streams):
    def set_signals():
        for sign in SIGHUP, SIGINT, SIGTERM:
            signal.signal(sign, signal.SIG_IGN if sign in ignored else signal.SIG_DFL)

    command = [os.environ["PROGRAM"], "render", *arguments]
    return subprocess.Popen(command, preexec_fn=set_signals, stderr=subprocess.DEVNULL, **streams)


def new_folder():
    folder = Path(tempfile.mkdtemp(dir="."))
    (folder / "old.png").write_bytes(b"\x89PNG\r\n\x1a\nold")
    (folder / "link.png").symlink_to("old.png")
    (folder / "dangling.png").symlink_to("missing.png")
    return folder


def contents(folder):
    return {
        path.name: os.readlink(path) if path.is_symlink() else path.read_bytes()
        for path in folder.iterdir()
    }


def wait_for_draft(render, folder, before):
    while len(os.listdir(folder)) == len(before) and render.poll() is None:
        time.sleep(0.002)


# Returns the exit status, or none if it's still running after that long.
def send(render, sign, seconds):
    render.send_signal(sign)
    try:
        return render.wait(seconds)
    except subprocess.TimeoutExpired:
        render.kill()
        render.wait()


problems = []
names = ["new.png", "old.png", "link.png", "dangling.png"]
for sign, name, version in itertools.product([SIGHUP, SIGINT, SIGTERM], names, [[], ["--plain"]]):
    folder = new_folder()
    before = contents(folder)
    render = start(["long", "-o", folder / name, *version])
    wait_for_draft(render, folder, before)
    status = send(render, sign, 20)
    if status != -sign or contents(folder) != before:
        problems.append(f"{sign.name} to {name} {version}: status {status}, {os.listdir(folder)}")

# One band of this takes far longer than the five seconds that a render has to stop.
SAMPLE = "sample 2 --pattern bouquet --width 700 --height 500 --scale 100".split()
Path("bouquet").write_bytes(subprocess.check_output([os.environ["PROGRAM"], *SAMPLE]))
folder = new_folder()
before = contents(folder)
render = start(["bouquet", "-o", folder / "new.png", "--plain", "--keep-recipe"])
time.sleep(1)
if send(render, SIGINT, 5) != -SIGINT or contents(folder) != before:
    problems.append(f"a slow render outlived SIGINT, or left a file: {os.listdir(folder)}")

# Under nohup, a render goes on to its end.
folder = new_folder()
before = contents(folder)
render = start(["short", "-o", folder / "new.png", "--plain"], ignored=[SIGHUP])
wait_for_draft(render, folder, before)
if send(render, SIGHUP, 60) != 0 or set(contents(folder)) != {*before, "new.png"}:
    problems.append("an ignored SIGHUP stopped a render")

# There's nothing to clean up for a pipe, so one that nobody reads doesn't hold the program up.
for out in "-", "/dev/stdout":
    render = start(["long", "-o", out], stdout=subprocess.PIPE)
    render.stdout.read(1)
    time.sleep(0.5)
    if send(render, SIGINT, 3) != -SIGINT:
        problems.append(f"a render to {out} outlived SIGINT while its pipe was full")

sys.exit("\n".join(problems) or 0)
