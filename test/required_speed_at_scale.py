#!/usr/bin/env python3
# Requires every third of 90,000 files. That may cost twice as much as requiring none, and a signal
# just after the copy has to stop the run.
import os
import signal
import subprocess
import time
from pathlib import Path

from helpers import remove, timed_run

os.umask(0o022)
os.mkdir("store")
paths = sorted(f"drawings/assembly-{at % 100:02}/bracket-{at:06}.pdf" for at in range(90_000))
for number in range(100):
    os.makedirs(f"up/drawings/assembly-{number:02}")
for path in paths:
    Path("up", path).write_text("x")

arguments = ["up", "store", "job", "--max-entries=100000"]
required = [f"--require={path}" for path in paths[::3]]


def seconds_to_admit(options):
    run, seconds = timed_run(arguments + options, timeout=120)
    assert run.returncode == 0 and run.stdout.count(": survived\n") == len(options), run.stderr
    remove("store/job")
    return seconds


# Linux has the same work to do both times, and how long that takes depends on the other scripts.
(with_none, in_linux), (with_list, _) = seconds_to_admit([]), seconds_to_admit(required)
assert with_list + in_linux < 2 * (with_none + in_linux), (with_list, with_none, in_linux)

# Nobody reads the report, so the run can't end before the signal.
run = subprocess.Popen([os.environ["PROGRAM"], *arguments, *required], stdout=subprocess.PIPE)
while run.poll() is None and not any(Path("store").glob(f"*/tree/{paths[-1]}")):
    time.sleep(0.01)
run.terminate()
assert run.wait(timeout=20) == -signal.SIGTERM
assert os.listdir("store") in ([], ["job"]), os.listdir("store")  # It may have got to publish.
remove("up", "store")
