#!/usr/bin/env python3
# Sends an image to each kind of device, by its own name and through each kind of link. The link has
# to give the same exit code, reason and bytes as the name, and stay a link.
import os
import pty
import subprocess
import sys
import tempfile
import tty
from pathlib import Path

Path("recipe").write_text("sheet 1 1\nink red #aa0000\ndrop red at 1 1 radius 1\n")
screen, terminal = pty.openpty()
tty.setraw(terminal)
TERMINAL = os.ttyname(terminal)


# Returns the exit code, the reason in any message, and what the terminal showed.
def render(out, redirection):
    command = f'exec "$PROGRAM" render recipe -o "{out}" {redirection}'
    done = subprocess.run(command, shell=True, stderr=subprocess.PIPE)
    os.write(terminal, b"that's all")
    shown = b""
    while not shown.endswith(b"that's all"):
        shown += os.read(screen, 1 << 16)
    return done.returncode, done.stderr.split(b": ")[-1], shown


def links_to(device):
    folder = Path(tempfile.mkdtemp(dir=".")).resolve()
    (folder / "devices").symlink_to("/dev")
    targets = {
        "straight": device,
        "relative": os.path.relpath(device, folder),
        "chained": "straight",
        "by_folder": device.replace("/dev", "devices"),
    }
    for link, target in targets.items():
        (folder / link).symlink_to(target)
    return [folder / link for link in targets]


DEVICES = ["/dev/null", "/dev/full", "/dev/zero", TERMINAL]
CASES = [(device, "") for device in DEVICES] + [
    (stream, f"{number}>{device}")
    for stream, number in [("/dev/stdout", 1), ("/dev/stderr", 2)]
    for device in [*DEVICES, "&-"]
]

problems = []
for name, redirection in CASES:
    wanted = render(name, redirection)
    for link in links_to(name):
        if render(link, redirection) != wanted or not link.is_symlink():
            problems.append(f"the {link.name} link to {name} {redirection} differs from that name")

sys.exit("\n".join(problems) or 0)
