#!/usr/bin/env python3
# Changes an upload while the built program is copying it. A lease holds the run at model.stp.
import fcntl
import os
import shutil
import signal
import subprocess
from pathlib import Path

REPORT = """\
accepted "cover.pdf"
accepted "docs/"
accepted "docs/spec.pdf"
accepted "empty/"
accepted "model.stp"

5 accepted, 0 repaired, 0 refused.
Used 5 of 10,000 entries, and read 3 of 1,073,741,824 bytes.
"""
CHANGED = "The upload is admitted, but it changed during the run and may be incomplete.\n"
TREE = ["cover.pdf", "docs", "docs/spec.pdf", "empty", "model.stp"]

# Linux sends the holder SIGIO when another process tries to open the file.
signal.pthread_sigmask(signal.SIG_BLOCK, [signal.SIGIO])


def admit_during(change):
    for folder in ["up/docs", "up/empty", "store"]:
        os.makedirs(folder)
    for name in ["cover.pdf", "docs/spec.pdf", "model.stp"]:
        Path("up", name).write_text("1")

    held = os.open("up/model.stp", os.O_RDWR)
    fcntl.fcntl(held, fcntl.F_SETLEASE, fcntl.F_WRLCK)
    command = [os.environ["PROGRAM"], "up", "store", "job"]
    run = subprocess.Popen(command, stdout=subprocess.PIPE, text=True)
    assert signal.sigtimedwait([signal.SIGIO], 60)
    subprocess.run(change, shell=True, check=True)
    os.close(held)

    report, _ = run.communicate(timeout=60)
    assert sorted(str(path.relative_to("store/job")) for path in Path("store/job").rglob("*")) == TREE
    shutil.rmtree("up")
    shutil.rmtree("store")
    return run.returncode, report


for change in [
    "touch up/docs/late.pdf",
    "touch up/late.pdf",
    "mkdir up/empty/late",
    "rm up/cover.pdf",
    "mv up/cover.pdf up/renamed.pdf",
    "rmdir up/empty",
    "echo 2 >> up/cover.pdf",
    # As tar does, this replaces a file, perhaps with the same inode, and puts the folder's time back.
    "touch -r up then && rm up/cover.pdf && echo 2 > up/cover.pdf && touch -r then up",
]:
    ended = admit_during(change)
    assert ended == (1, REPORT + CHANGED), (change, ended)

# Reading changes nothing.
for change in ["ls -R up > listing", "cat up/cover.pdf > contents"]:
    ended = admit_during(change)
    assert ended == (0, REPORT + "The upload is admitted.\n"), (change, ended)
