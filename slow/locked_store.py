#!/usr/bin/env python3
# Checks that a store that's never unlocked delays a run for one minute, and that a signal ends the
# wait. The gate doesn't run this, so run it by hand in an empty folder, with the built program's
# path in PROGRAM.
import fcntl
import os
import signal
import subprocess
import time
from pathlib import Path

os.mkdir("up")
os.mkdir("store")
Path("up/a").write_text("a")
fcntl.flock(os.open("store", os.O_RDONLY), fcntl.LOCK_EX)
command = [os.environ["PROGRAM"], "up", "store", "job"]

stopped = subprocess.Popen(command)
time.sleep(1)
stopped.terminate()
assert stopped.wait(timeout=2) == -signal.SIGTERM

started = time.monotonic()
run = subprocess.run(command, capture_output=True, text=True, timeout=90)
seconds = time.monotonic() - started

assert 60 <= seconds < 61, seconds
assert (run.returncode, run.stdout) == (2, ""), run
assert run.stderr == "admit: STORE is locked by another process\n", run
assert os.listdir("store") == []
