#!/usr/bin/env python3
# Runs the built program again and again while a thread swaps the upload's entries as fast as it can.
import os
import shutil
import subprocess
import threading
from pathlib import Path

for folder in ["up/folder", "private", "store"]:
    os.makedirs(folder)
Path("private/file").write_text("secret")
Path("up/folder/file").write_text("honest")
Path("up/steady").write_text("honest")

makers = [
    lambda name: Path(name).write_text("honest"),
    os.mkfifo,
    lambda name: Path(name).write_text("honest"),
    lambda name: os.symlink("../private/file", name),
    lambda name: Path(name).write_text("honest"),
    lambda name: os.link("private/file", name),
]
done = threading.Event()


def swap():
    while not done.is_set():
        for make in makers:
            make("next")
            os.rename("next", "up/victim")
        os.rename("up/folder", "away")
        os.symlink("../private", "up/folder")
        os.remove("up/folder")
        os.rename("away", "up/folder")


swapper = threading.Thread(target=swap)
swapper.start()
try:
    for _ in range(200):
        command = [os.environ["PROGRAM"], "up", "store", "job", "--require", "steady"]
        run = subprocess.run(command, capture_output=True, text=True, timeout=60)
        assert run.returncode in (0, 1), run
        assert os.listdir("store") == ["job"]
        for path in Path("store/job").rglob("*"):
            assert not path.is_symlink(), path
            assert path.is_dir() or (path.is_file() and path.read_text() == "honest"), path
        assert Path("store/job/victim").exists() == ('accepted "victim"' in run.stdout), run
        shutil.rmtree("store/job")
    assert swapper.is_alive()
finally:
    done.set()
    swapper.join()
