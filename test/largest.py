#!/usr/bin/env python3
# Runs the built program on uploads that fill each of the default limits.
import os

from helpers import DEEPEST_FOLDERS, make_chain, remove, timed_run


def admit(upload, exit_code, *expected, options=()):
    """Returns the seconds that the program computed for."""
    run, seconds = timed_run([upload, "store", upload, *options], timeout=240)
    assert run.returncode == exit_code, (upload, run.returncode, run.stderr)
    for text in expected:
        assert text in run.stdout, (upload, text, run.stdout[-300:])
    remove(upload, f"store/{upload}")
    return seconds.in_program


def create(name, size=0, folder=None):
    file = os.open(name, os.O_CREAT | os.O_WRONLY, 0o644, dir_fd=folder)
    os.ftruncate(file, size)
    os.close(file)


os.umask(0o022)
for name in ["store", "full", "deep", "folders", "crowded", "sifted", "bomb", "winding"]:
    os.mkdir(name)

# Exactly as many entries and bytes as are allowed, with names that all clean up to the same one.
create("full/large", (1 << 30) - 9_999)
for number in range(9_999):
    create("full/" + "".join(chr(1 + int(digit)) for digit in f"{number:04}"), 1)
admit("full", 0, "1 accepted, 9,999 repaired", "read 1,073,741,824 of")

# Paths of the greatest depth, which are twice as long as Linux takes in one call.
folder = make_chain("deep", DEEPEST_FOLDERS)
for number in range(9_969):
    create(f"{number:0255}", 1, folder)
os.chmod("store", 0o2775)  # Each of these folders then has its mode set again.
for_files = admit("deep", 0, "10,000 accepted")
os.chmod("store", 0o755)

# A folder at that depth costs about as much as a file.
folder = make_chain("folders", DEEPEST_FOLDERS)
for number in range(9_969):
    os.mkdir(f"{number:0255}", dir_fd=folder)
for_folders = admit("folders", 0, "10,000 accepted")
assert for_folders < 2.5 * for_files, (for_folders, for_files)

# A folder that's over the limit by itself comes before the one with the required document.
for name in ["cache", "docs", "drawings"]:
    os.mkdir(f"crowded/{name}")
for number in range(10_001):
    create(f"crowded/cache/{number}")
create("crowded/docs/spec.pdf", 1)
create("crowded/drawings/a.dwg", 1)
admit(
    "crowded",
    1,
    'refused  "cache": it would go over the limit on entries',
    'accepted "docs/spec.pdf"',
    'refused  "drawings": the limit on entries was already used up',
    "Used 10,000 of 10,000 entries",
    options=["--require", "docs/spec.pdf"],
)

# Patterns on the longest paths. Each match is too large but the last, and a skipped folder is over
# the limit by itself.
os.mkdir("sifted/cache")
for number in range(10_001):
    create(f"sifted/cache/{number}")
folder = make_chain("sifted", DEEPEST_FOLDERS)
for number in range(9_967):
    create(f"{number:0251}.{['pdf', 'exe', 'tmp'][number % 3]}", 2, folder)
create("z.PDF", 1, folder)
longest = "*d/" * 31 + "*.pdf"
admit(
    "sifted",
    1,
    f'required any "{longest}": 1 survived',
    "32 accepted, 0 repaired, 6,645 refused, 3,323 skipped.",
    "Used 10,000 of 10,000 entries",
    options=["--skip=cache", "--skip=*.tmp", f"--allow={longest}", f"--require-any={longest}"]
    + [f"--skip={'*0' * count}*y*" for count in range(25)]
    + ["--max-bytes=1"],
)

# This would expand to a billion files.
os.mkdir("bomb/0")
create("bomb/0/file", 1)
for level in range(1, 31):
    os.mkdir(f"bomb/{level}")
    for name in ["left", "right"]:
        os.symlink(f"../{level - 1}", f"bomb/{level}/{name}")
admit("bomb", 1, "Used 10,000 of 10,000 entries", 'accepted "0/file"')

# Links with the longest targets.
os.mkdir("winding/a")
create("winding/f", 1)
for number in range(4_999):
    os.symlink("a/../" * 818 + "f", f"winding/{number}")
admit("winding", 0, "4,999 repaired")
