#!/usr/bin/env python3
# Holds a render still while it paints, and meanwhile renames, relinks and saves things at random.
# Whatever was done, each file that has to be kept is still there afterward, under the name that it
# was left with. And either the image is saved, or the render fails and says why.
# To search further, give it a first seed and a count.
import os
import random
import signal
import subprocess
import sys
import tempfile
from concurrent.futures import ThreadPoolExecutor
from pathlib import Path

from helpers import PROGRAM, SIGNATURE, seeds_to_try, wait_for_draft

RENDER = [PROGRAM, "render", Path("recipe").resolve(), "--plain", "-o"]
Path("recipe").write_text("sheet 5 5\n" + "comb at 0 0 angle 33 distance 9 width 1 gap 1\n" * 400)
IMAGE = subprocess.check_output([*RENDER, "-"])
OLD_IMAGE = SIGNATURE + b"old"
PRECIOUS = [b"my notes\n", subprocess.check_output([*RENDER, "-", "--keep-recipe"])]

FOLDERS, NAMES = ["job", "other"], ["a.png", "b.png"]
LINKS = {"latest": "job/a.png", "chain": "latest", "current": "job", "job/near": "a.png"}
OUTS = ["job/a.png", "latest", "chain", "current/a.png", "job/near", "current/near"]


def entries(top):
    return sorted(Path(at, name) for at, folders, files in os.walk(top) for name in folders + files)


def contents(top):
    files = [path for path in entries(top) if path.is_file() and not path.is_symlink()]
    return {path: path.read_bytes() for path in files}


# The hidden draft is left alone, since the user doesn't see it.
def change_something(rng, top):
    visible = [path for path in entries(top) if not path.name.startswith(".")]
    folders = [path for path in visible if path.is_dir() and not path.is_symlink()]
    links = [path for path in visible if path.is_symlink()]
    file = rng.choice(folders) / rng.choice(NAMES)
    kind = rng.choice(["save", "save", "rename", "swap", "relink", "link"])
    if kind == "save":
        file.unlink(missing_ok=True)
        file.write_bytes(rng.choice([*PRECIOUS, OLD_IMAGE]))
    elif kind == "rename":
        path = rng.choice(folders + links)
        path.rename(path.with_name(f"renamed{rng.random()}"))
    elif kind == "swap":
        first, second = folders
        first.rename(top / "aside")
        second.rename(first)
        (top / "aside").rename(second)
    else:
        link = file if kind == "link" else rng.choice(links)
        link.unlink(missing_ok=True)
        link.symlink_to(rng.choice([*visible, top / "nowhere"]))


def problem(seed):
    rng, top = random.Random(seed), Path(tempfile.mkdtemp(dir=".")).resolve()
    for folder in FOLDERS:
        (top / folder).mkdir()
    for link, target in LINKS.items():
        (top / link).symlink_to(target)
    if rng.random() < 0.5:
        (top / "job/a.png").write_bytes(OLD_IMAGE)

    render = subprocess.Popen([*RENDER, rng.choice(OUTS)], cwd=top, stderr=subprocess.PIPE)
    wait_for_draft(render, top)
    render.send_signal(signal.SIGSTOP)
    for _ in range(rng.randint(1, 8)):
        change_something(rng, top)
    kept = {path: held for path, held in contents(top).items() if held in PRECIOUS}
    render.send_signal(signal.SIGCONT)

    _, message = render.communicate()
    after = contents(top)
    if any(after.get(path) != held for path, held in kept.items()):
        return f"seed {seed}: a file was lost"
    if (IMAGE in after.values()) != (render.returncode == 0):
        return f"seed {seed}: exit code {render.returncode} doesn't say if the image was saved"
    if bool(message) != (render.returncode != 0):
        return f"seed {seed}: exit code {render.returncode}, with the message {message}"
    if any(path.name.startswith(".") for path in after):
        return f"seed {seed}: a hidden file was left behind"


with ThreadPoolExecutor(4) as pool:
    sys.exit("\n".join(filter(None, pool.map(problem, seeds_to_try(200)))) or 0)
