#!/usr/bin/env python3
# Admits random uploads on a real disk. It reads each report as a supplier's program would, and
# checks it against the admitted tree and against where Linux itself takes each link.
import os
import random
import re
import shutil
import stat
import subprocess
import sys
from pathlib import Path

NAMES = [b"a", b"b", b"a\n", b"a\t", b"a_", b"a_~1", b'": x', b"\\x0a", b"\xff", b" ", b"...", b"tree"]
NAMES += [name.encode() for name in ["\U0010feff", "\u2028", "é" * 127 + "\n", "é" * 127 + "_"]]
QUOTED = rb'"((?:[^"\\]|\\.)*)"'


def unquoted(text):
    escape = rb"\\x(..)|\\(.)"
    return re.sub(escape, lambda found: found[2] or bytes([int(found[1], 16)]), text)


def build(rng):
    folders, paths = [b"up"], [b"up", b"secret"]
    for number in range(40):
        parent = rng.choice(folders)
        path = parent + b"/" + rng.choice(NAMES)
        if os.path.lexists(path):
            continue
        kind = rng.choice(["file", "file", "folder", "link", "link", "pipe", "hard link"])
        if kind == "file":
            Path(os.fsdecode(path)).write_text(f"file {number}")
            os.chmod(path, rng.randrange(0o10000) | 0o400)
        elif kind == "folder":
            os.mkdir(path)
            os.chmod(path, rng.randrange(0o10000) | 0o700)
            folders.append(path)
        elif kind == "link":
            ending = rng.choice([b"", b"", b"", b"/", b"/..", b"/" + rng.choice(NAMES)])
            os.symlink(os.path.relpath(rng.choice(paths), parent) + ending, path)
        elif kind == "pipe":
            os.mkfifo(path)
        else:
            os.link(rng.choice([p for p in paths if stat.S_ISREG(os.lstat(p).st_mode)]), path)
        paths.append(path)


def tree_in(report):
    """Returns what the report says that the tree holds: each file's bytes, and None for a folder."""
    tree, admitted_as = {}, {b"": b"store/job"}
    for line in report.split(b"\n\n")[0].split(b"\n"):
        assert line.decode().isprintable(), line
        status, shown, rest = re.fullmatch(rb"(\w+) +" + QUOTED + rb"(.*)", line).groups()
        if status == b"refused":
            continue
        sent = unquoted(shown).rstrip(b"/")
        parent, _, name = sent.rpartition(b"/")
        source = os.path.realpath(b"up/" + sent, strict=True)
        if copied := re.match(rb": a plain copy of " + QUOTED, rest):
            assert source == os.path.abspath(b"up/" + unquoted(copied[1])), line
        else:
            assert source == os.path.abspath(b"up/" + sent), line
        if renamed := re.search(rb"renamed to " + QUOTED, rest):
            name = unquoted(renamed[1])
        path = admitted_as[sent] = admitted_as[parent] + b"/" + name
        assert path not in tree, line
        tree[path] = None if shown.endswith(b"/") else Path(os.fsdecode(source)).read_bytes()
    return tree


def tree_on_disk():
    tree = {}
    for path in Path("store/job").rglob("*"):
        seen = path.lstat()
        assert seen.st_mode in (stat.S_IFREG | 0o644, stat.S_IFDIR | 0o755), path
        assert path.name.isprintable() and (path.is_dir() or seen.st_nlink == 1), path
        tree[bytes(path)] = None if path.is_dir() else path.read_bytes()
    return tree


os.umask(0o022)
os.mkdir("store")
Path("secret").write_text("secret")
for seed in range(int(sys.argv[1]) if sys.argv[1:] else 100):
    rng = random.Random(seed)
    os.mkdir("up")
    build(rng)
    depth, entries, size = rng.choice([2, 4, 9]), rng.choice([20, 40, 300]), rng.choice([20, 999])
    limits = [f"--max-depth={depth}", f"--max-entries={entries}", f"--max-bytes={size}"]
    command = [os.environ["PROGRAM"], "up", "store", "job", *limits]
    run = subprocess.run(command, capture_output=True, timeout=60)
    assert run.returncode == int(b"\nrefused  " in b"\n" + run.stdout), (seed, run)

    tree = tree_on_disk()
    assert tree == tree_in(run.stdout), seed
    assert b"secret" not in tree.values(), seed
    assert len(tree) <= entries and all(path.count(b"/") - 1 <= depth for path in tree), seed
    total = sum(len(contents or b"") for contents in tree.values())
    assert total <= size and f"read {total} of".encode() in run.stdout, seed
    shutil.rmtree("up")
    shutil.rmtree("store/job")
