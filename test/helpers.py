# What the scripts share. This has no #! line, so it isn't run as one of them.
import os
import resource
import subprocess
from collections import namedtuple

# With these, an entry in the last folder is at the default limit on depth, and has the longest path.
DEEPEST_FOLDERS = ["d" * 255] * 31

# The seconds that the program computed for, and those that Linux worked for it.
Seconds = namedtuple("Seconds", ["in_program", "in_linux"])


def make_chain(top, names):
    """Makes each folder inside the one before, however long the path. Returns the last, open."""
    os.makedirs(top, exist_ok=True)
    folder = os.open(top, os.O_RDONLY)
    for name in names:
        os.mkdir(name, dir_fd=folder)
        inner = os.open(name, os.O_RDONLY, dir_fd=folder)
        os.close(folder)
        folder = inner
    return folder


def timed_run(arguments, timeout):
    """Runs the built program. Returns the finished run, with its output, and its Seconds."""
    command = [os.environ["PROGRAM"], *arguments]
    before = resource.getrusage(resource.RUSAGE_CHILDREN)
    run = subprocess.run(command, capture_output=True, text=True, timeout=timeout)
    after = resource.getrusage(resource.RUSAGE_CHILDREN)
    return run, Seconds(after.ru_utime - before.ru_utime, after.ru_stime - before.ru_stime)


def remove(*paths):
    """Unlike shutil.rmtree, this copes with folders of any depth."""
    subprocess.run(["rm", "-rf", *paths], check=True)
