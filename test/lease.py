#!/usr/bin/env python3
# Runs the built program on a file that this script holds a lease on. The limit on the wait takes a
# minute to reach, so that's in slow/leases.py.
import fcntl
import os
import signal
import subprocess
from pathlib import Path

os.mkdir("up")
os.mkdir("store")
Path("up/leased").write_text("drawing")

# Linux sends the holder SIGIO when another process tries to open the file.
signal.pthread_sigmask(signal.SIG_BLOCK, [signal.SIGIO])


def start_waiting_run():
    held = os.open("up/leased", os.O_RDWR)
    fcntl.fcntl(held, fcntl.F_SETLEASE, fcntl.F_WRLCK)
    run = subprocess.Popen([os.environ["PROGRAM"], "up", "store", "job"], stdout=subprocess.PIPE)
    assert signal.sigtimedwait([signal.SIGIO], 60)
    return held, run


for stop in [signal.SIGINT, signal.SIGTERM, signal.SIGHUP]:
    signal.signal(stop, signal.SIG_DFL)  # The run would inherit a signal that's ignored.
    held, run = start_waiting_run()
    run.send_signal(stop)
    assert run.wait(timeout=20) == -stop
    assert os.listdir("store") == []
    os.close(held)

held, run = start_waiting_run()
os.close(held)
assert run.wait(timeout=20) == 0
assert Path("store/job/leased").read_text() == "drawing"
