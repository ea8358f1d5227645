#!/usr/bin/env python3
# Gives each of many outside files two names in the upload, and removes one of the two while the built
# program runs. The removals go against the order of inspection, so that the two have to cross.
import os
import random
import shutil
import subprocess
import time
from pathlib import Path

for folder in ["private", "up/going", "up/staying", "store"]:
    os.makedirs(folder)
names = [f"{number:04}" for number in range(1000)]
for name in names:
    Path("private", name).write_text("secret")
    os.link(f"private/{name}", f"up/staying/{name}")

for _ in range(200):
    for name in names:
        os.link(f"private/{name}", f"up/going/{name}")
    run = subprocess.Popen([os.environ["PROGRAM"], "up", "store", "job"], stdout=subprocess.DEVNULL)
    time.sleep(random.uniform(0, 0.004))
    for name in reversed(names):
        os.remove(f"up/going/{name}")

    assert run.wait(timeout=60) == 1
    admitted = sorted(str(path) for path in Path("store/job").rglob("*"))
    assert admitted == ["store/job/going", "store/job/staying"], admitted
    shutil.rmtree("store/job")
