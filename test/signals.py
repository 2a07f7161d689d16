#!/usr/bin/env python3
"""Sends real signals to the built program, at each stage of a run on a million segments."""

import os
import signal
import subprocess
import time
from pathlib import Path

SIGNALS = [signal.SIGINT, signal.SIGTERM, signal.SIGHUP]

rows = ["  " * abs(r) + "   ".join("*" * (1155 - abs(r))) + "\n" for r in range(-577, 578)]
rows[0] = rows[0].replace("*   * ", "*A  *B", 1)
rows[1] = rows[1].replace("* ", "*C", 1)
hexagon = "segments: 1000519\n" + "".join(rows)
Path("map.txt").write_text(hexagon)
os.mkdir("saved")
saved = Path("saved/next.txt")


def wait_until(run, condition):
    while not condition():
        assert run.poll() is None, "the run ended too soon"


STAGES = {
    "merging": lambda run: time.sleep(0.02),
    "saving": lambda run: wait_until(run, lambda: os.listdir("saved")),
    "just saved": lambda run: wait_until(run, saved.exists),
    "planning": lambda run: (wait_until(run, saved.exists), time.sleep(0.05)),
    "printing": lambda run: run.stdout.read(1),
}


def restore_signals():
    """A job in the background or under nohup would pass some on as ignored."""
    for each in SIGNALS:
        signal.signal(each, signal.SIG_DFL)


for sent in SIGNALS:
    for stage, reach in STAGES.items():
        # The report doesn't fit in the pipe, so the run can't finish before its signal.
        command = [os.environ["PROGRAM"], "map.txt", "--save", saved]
        with subprocess.Popen(command, stdout=subprocess.PIPE, preexec_fn=restore_signals) as run:
            reach(run)
            run.send_signal(sent)
            assert run.wait(timeout=10) == -sent, (sent, stage, run.returncode)

        left = os.listdir("saved")
        if left:
            assert left == ["next.txt"] and saved.read_text() == hexagon, (sent, stage, left)
            saved.unlink()
