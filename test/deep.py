#!/usr/bin/env python3
# Admits folders whose paths are far longer than Linux takes in one call.
import os
import resource
import subprocess

from helpers import make_chain, remove


def admit(upload, depth, totals, seconds):
    command = [os.environ["PROGRAM"], upload, "store", upload, f"--max-depth={depth}"]
    limit = lambda: resource.setrlimit(resource.RLIMIT_CPU, (seconds, seconds))
    with open("report", "w") as report:
        run = subprocess.run(command, stdout=report, preexec_fn=limit, timeout=240)
    assert run.returncode == 0, (upload, run.returncode)
    assert totals in subprocess.check_output(["tail", "-n3", "report"], text=True), upload
    remove("report", upload, f"store/{upload}")


os.umask(0o022)
os.mkdir("store")
make_chain("chain", ["d"] * 3_000)
admit("chain", 5_000, "3,000 accepted", seconds=20)

folder = make_chain("wide", ["d" * 255] * 199)
for number in range(9_800):
    os.mkdir(str(number), dir_fd=folder)
admit("wide", 200, "9,999 accepted", seconds=60)
