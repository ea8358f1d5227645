#!/usr/bin/env python3
# Checks that leases which are never given up delay a run for one minute in all. The gate doesn't
# run this, so run it by hand in an empty folder, with the built program's path in PROGRAM.
import fcntl
import os
import signal
import subprocess
import time
from pathlib import Path

assert Path("/proc/sys/fs/lease-break-time").read_text() == "45\n"
os.mkdir("up")
os.mkdir("store")
signal.signal(signal.SIGIO, signal.SIG_IGN)
for name in "abcd":
    Path("up", name).write_text(name)
for name in "abc":
    fcntl.fcntl(os.open(f"up/{name}", os.O_RDWR), fcntl.F_SETLEASE, fcntl.F_WRLCK)

started = time.monotonic()
run = subprocess.run([os.environ["PROGRAM"], "up", "store", "job"], capture_output=True, text=True)
seconds = time.monotonic() - started

assert 60 <= seconds < 62, seconds
assert run.stdout.splitlines()[:4] == [
    'accepted "a"',
    'refused  "b": it can\'t be read',
    'refused  "c": it can\'t be read',
    'accepted "d"',
], run
