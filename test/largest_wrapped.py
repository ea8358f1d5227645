#!/usr/bin/env python3
# Unwraps an upload that has the most entries, on the longest paths. The required document is the
# last of them. This isn't in largest.py, which would then take over a minute.
import os
import subprocess

from helpers import make_chain, remove

os.umask(0o022)
os.mkdir("store")
folder = make_chain("up", ["w" * 255] + ["d" * 255] * 30)

files = [f"{number:0255}" for number in range(9_969)]
for name in files:
    file = os.open(name, os.O_CREAT | os.O_WRONLY, 0o644, dir_fd=folder)
    os.write(file, b"x")
    os.close(file)

document = "/".join(["d" * 255] * 30 + files[-1:])
command = [os.environ["PROGRAM"], "up", "store", "job", "--unwrap", "--require", document]
run = subprocess.run(command, capture_output=True, text=True, timeout=240)
assert run.returncode == 0, (run.returncode, run.stderr, run.stdout[-300:])
assert run.stdout.splitlines()[-5:] == [
    f'required "{document}": survived',
    "",
    "9,999 accepted, 1 repaired, 0 refused.",
    "Used 10,000 of 10,000 entries, and read 9,969 of 1,073,741,824 bytes.",
    "The upload is admitted.",
], run.stdout[-300:]

folder = os.open("store/job", os.O_RDONLY)
for _ in range(30):
    assert os.listdir(folder) == ["d" * 255]
    folder = os.open("d" * 255, os.O_RDONLY, dir_fd=folder)
assert sorted(os.listdir(folder)) == files
remove("up", "store")
