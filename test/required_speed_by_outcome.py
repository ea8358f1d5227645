#!/usr/bin/env python3
# Whatever becomes of the required paths, a long list of them mustn't cost a pass over the upload for
# each. It's compared with a list of one, by the time that the program computes for.
import os
from pathlib import Path

from helpers import remove, timed_run

COUNT = 4_000
OUTCOMES = {
    "kept/{}/a.pdf": "survived",
    "kept/{}/absent.pdf": "FAILED, it's missing",
    "absent/{}/a.pdf": "FAILED, it's missing",
    "kept/{}": "FAILED, it's a folder",
    "left/{}.tmp": "FAILED, it's skipped",
    "left/{}.tmp/a.pdf": "FAILED, it's skipped",
    "left/{}": "FAILED, it's a named pipe",
    "left/{}/a.pdf": "FAILED, its folder is refused: it's a named pipe",
}

os.mkdir("store")
os.makedirs("up/PO-17/left")
for number in range(COUNT):
    os.makedirs(f"up/PO-17/kept/{number}")
    Path(f"up/PO-17/kept/{number}/a.pdf").touch()
    Path(f"up/PO-17/left/{number}.tmp").touch()
    os.mkfifo(f"up/PO-17/left/{number}")


def seconds_with(paths, outcome):
    arguments = ["up", "store", "job", "--unwrap", "--skip=*.tmp", "--max-entries=20000"]
    run, seconds = timed_run(arguments + [f"--require={path}" for path in paths], timeout=120)
    assert run.returncode == (1 if outcome == "survived" else 3), run.stderr
    lines = [line for line in run.stdout.splitlines() if line.startswith("required")]
    assert lines == [f'required "{path}": {outcome}' for path in paths], lines[:3]
    remove("store/job")
    return seconds.in_program


with_one = seconds_with(["kept/0/a.pdf"], "survived")
for form, outcome in OUTCOMES.items():
    seconds = seconds_with([form.format(number) for number in range(COUNT)] * 4, outcome)
    assert seconds < 2 * with_one + 0.5, (form, seconds, with_one)
