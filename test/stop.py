#!/usr/bin/env python3
# Stops the built program while it works on thousands of deep folders, which give it nothing to read.
import os
import signal
import subprocess
import time
from pathlib import Path

from helpers import DEEPEST_FOLDERS, make_chain, remove


def cpu_seconds(process):
    fields = Path(f"/proc/{process.pid}/stat").read_text().rpartition(")")[2].split()
    return int(fields[11]) / os.sysconf("SC_CLK_TCK")


os.mkdir("store")
folder = make_chain("up", DEEPEST_FOLDERS)
for number in range(9_969):
    os.mkdir(f"{number:0255}", dir_fd=folder)

for waits_for_draft in [False, True]:
    run = subprocess.Popen([os.environ["PROGRAM"], "up", "store", "job"], stdout=subprocess.DEVNULL)
    while waits_for_draft and not os.listdir("store") and run.poll() is None:
        time.sleep(0.01)
    time.sleep(0.2)
    before = cpu_seconds(run)
    run.terminate()
    os.waitid(os.P_PID, run.pid, os.WEXITED | os.WNOWAIT)  # This leaves its entry in /proc.
    assert cpu_seconds(run) - before < 1
    assert run.wait() == -signal.SIGTERM
    assert os.listdir("store") == []

remove("up")
