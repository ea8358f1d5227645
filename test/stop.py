#!/usr/bin/env python3
# Stops the built program while it works on thousands of deep folders, which give it nothing to read.
import os
import signal
import subprocess
import time

os.mkdir("up")
os.mkdir("store")
folder = os.open("up", os.O_RDONLY)
for _ in range(31):
    os.mkdir("d" * 255, dir_fd=folder)
    folder = os.open("d" * 255, os.O_RDONLY, dir_fd=folder)
for number in range(9_969):
    os.mkdir(f"{number:0255}", dir_fd=folder)

for waits_for_draft in [False, True]:
    run = subprocess.Popen([os.environ["PROGRAM"], "up", "store", "job"], stdout=subprocess.DEVNULL)
    while waits_for_draft and not os.listdir("store") and run.poll() is None:
        time.sleep(0.01)
    time.sleep(0.2)
    run.terminate()
    assert run.wait(timeout=60) == -signal.SIGTERM
    assert os.listdir("store") == []

subprocess.run(["rm", "-rf", "up"], check=True)
