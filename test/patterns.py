#!/usr/bin/env python3
# Admits random uploads with random patterns on a real disk, with room to spare. The whole report and
# the tree have to be those of a model, which matches by regular expressions. Half of the runs are
# with --unwrap, on uploads that are mostly in one folder.
import itertools
import os
import random
import re
import shutil
import subprocess
import sys
from pathlib import Path

NAMES = ["a.pdf", "A.PDF", "a\t.pdf", "a_.pdf", "b.exe", "cad", "c\t", "junk"]
PATTERNS = ["*.pdf", "*_.pdf", "a*", "*~*", "*.exe", "JUNK", "c*", "cad/*", "*/*.pdf", "c_/*", "*"]
PATTERNS += ["C*/*.pdf", "**/*", "*a*/*/*"]
NOT_ALLOWED = "it isn't an allowed kind of file"
TO_REFUSED = "the link leads to or through an entry that's refused"


class Refused(Exception):
    pass


def build(rng, is_wrapped):
    folders, paths, files = ["up"], ["up"], []
    if is_wrapped:
        folders = [f"up/{rng.choice(NAMES)}"]
        os.mkdir(folders[0])
        paths += folders
    for number in range(25):
        parent = "up" if is_wrapped and rng.random() < 0.02 else rng.choice(folders)
        path = f"{parent}/{rng.choice(NAMES)}"
        if os.path.lexists(path):
            continue
        kind = rng.choice(["file", "file", "folder", "folder", "link", "link", "pipe", "hard link"])
        if kind == "folder":
            os.mkdir(path)
            folders.append(path)
        elif kind == "link":
            os.symlink(os.path.relpath(rng.choice(paths), parent), path)
        elif kind == "pipe":
            os.mkfifo(path)
        elif kind == "hard link" and files:
            os.link(rng.choice(files), path)
        else:
            Path(path).write_text(rng.choice(["", f"file {number}", f"file {number}"]))
            files.append(path)
        paths.append(path)


def matches(patterns, path):
    expressions = ["[^/]*".join(map(re.escape, pattern.split("*"))) for pattern in patterns]
    return any(re.fullmatch(f"(.*/)?{each}", "/".join(path), re.I | re.A) for each in expressions)


def on_disk(path):
    return Path("up", *path)


def quoted(path, slash=""):
    return '"' + "/".join(path).replace("\t", r"\x09") + slash + '"'


def repaired_names(names):
    taken, number = set(names), 0
    for name in names:
        plain = repaired = name.replace("\t", "_")
        while plain != name and repaired in taken:
            number += 1
            repaired = f"~{number}".join(os.path.splitext(plain))
        taken.add(repaired)
        yield name, repaired


def is_asked_for(folder, patterns):
    first_names = [pattern.split("/")[0] for pattern in patterns if "/" in pattern]
    return matches([name for name in first_names if name.strip("*")], [folder])


class Model:
    def __init__(self, skip, allow, require_any, unwrap):
        self.skip, self.allow = skip, allow or ["*"]
        self.lines, self.tree, self.nonempty, self.links_followed = [], {}, [], 0
        self.inodes_found = list(self.inodes_below([]))
        top = [entry for entry in os.scandir("up") if not matches(skip, [entry.name])]
        has_wrapper = unwrap and len(top) == 1 and top[0].is_dir(follow_symlinks=False)
        has_wrapper = has_wrapper and not is_asked_for(top[0].name, allow + require_any)
        self.wrapper = [top[0].name] if has_wrapper else None
        self.copy_folder([[]], [], [])

    def inodes_below(self, folder):
        for entry in os.scandir(on_disk(folder)):
            yield entry.inode()
            if entry.is_dir(follow_symlinks=False) and not matches(self.skip, folder + [entry.name]):
                yield from self.inodes_below(folder + [entry.name])

    def refusal(self, real):
        seen = on_disk(real).stat()
        if on_disk(real).is_fifo():
            return "it's a named pipe"
        if on_disk(real).is_file() and self.inodes_found.count(seen.st_ino) != seen.st_nlink:
            return "it has a hard link that wasn't found in the upload"
        if on_disk(real).is_file() and not matches(self.allow, real):
            return NOT_ALLOWED

    def follow(self, real):
        if not on_disk(real).is_symlink():
            return real
        self.links_followed += 1
        at = real[:-1]
        for name in os.readlink(on_disk(real)).split("/"):
            at = at if name == "." else at[:-1] if name == ".." else at + [name]
            if at and matches(self.skip, at):
                raise Refused("the link leads to or through an entry that's skipped")
            at = self.follow(at)
            if self.refusal(at):
                raise Refused(TO_REFUSED)
        return at

    def copy_folder(self, inside, sent, path):
        for name, repaired in repaired_names(sorted(os.listdir(on_disk(inside[-1])))):
            try:
                self.copy(inside, inside[-1] + [name], sent + [name], path + [repaired])
            except Refused as reason:
                self.lines.append(f"refused  {quoted(sent + [name])}: {reason}")

    def copy(self, inside, real, sent, path):
        if matches(self.skip, real) or matches(self.skip, sent):
            return self.lines.append(f"skipped  {quoted(sent)}")
        if sent == self.wrapper:
            self.lines.append(f"repaired {quoted(sent, '/')}: unwrapped")
            return self.copy_folder(inside + [real], sent, [])
        real = self.follow(real)
        is_file = on_disk(real).is_file()
        if reason := self.refusal(real):
            raise Refused(reason)
        if real in inside:
            raise Refused("a link would put this folder inside itself")
        if is_file and not (matches(self.allow, sent) and matches(self.allow, path)):
            raise Refused(NOT_ALLOWED)

        repairs = []
        if real != sent:
            repairs.append(f"a plain copy of {quoted(real)}")
        elif is_file and on_disk(real).stat().st_nlink > 1:
            repairs.append("no longer a hard link")
        if path[-1] != sent[-1]:
            repairs.append(f"renamed to {quoted(path[-1:])}")
        shown = quoted(sent, "" if is_file else "/")
        self.lines.append(f"repaired {shown}: {'; '.join(repairs)}" if repairs else f"accepted {shown}")

        self.tree[Path("store/job", *path)] = on_disk(real).read_text() if is_file else None
        if not is_file:
            self.copy_folder(inside + [real], sent, path)
        elif on_disk(real).read_text():
            self.nonempty.append((sent, path))

    def count(self, pattern):
        return sum(all(matches([pattern], path) for path in both) for both in self.nonempty)

    def outcome(self, require_any):
        """Returns the exit code, the report and the tree."""
        lines = self.lines + [""]
        for pattern in require_any:
            count = self.count(pattern)
            outcome = f"{count:,} survived" if count else "FAILED, no match with content survived"
            lines.append(f'required any "{pattern}": {outcome}')
        lines += [""] if require_any else []

        statuses = [line.split()[0] for line in self.lines]
        shown = ["accepted", "repaired", "refused"] + (["skipped"] if self.skip else [])
        lines.append(", ".join(f"{statuses.count(status):,} {status}" for status in shown) + ".")
        entries = len(self.lines) + self.links_followed
        size = sum(len(contents or "") for contents in self.tree.values())
        lines.append(f"Used {entries:,} of 10,000 entries, and read {size:,} of 1,073,741,824 bytes.")

        if not all(map(self.count, require_any)):
            return 3, lines + ["The upload is refused whole: a required document failed."], {}
        if "refused" in statuses:
            return 1, lines + ["The upload is admitted without its refused entries."], self.tree
        return 0, lines + ["The upload is admitted."], self.tree


os.umask(0o022)
seeds = range(int(sys.argv[1]) if sys.argv[1:] else 200)
for seed, unwrap in itertools.product(seeds, [False, True]):
    rng = random.Random(seed)
    os.mkdir("up")
    os.mkdir("store")
    build(rng, unwrap)
    skip, allow, require_any = [rng.sample(PATTERNS, rng.randint(0, most)) for most in (2, 3, 2)]
    options = [f"--skip={each}" for each in skip] + [f"--allow={each}" for each in allow]
    options += [f"--require-any={each}" for each in require_any]
    command = [os.environ["PROGRAM"], *["--unwrap"] * unwrap, "up", "store", "job", *options]
    run = subprocess.run(command, capture_output=True, text=True, timeout=60)

    tree = {path: None if path.is_dir() else path.read_text() for path in Path("store/job").rglob("*")}
    expected = Model(skip, allow, require_any, unwrap).outcome(require_any)
    assert (run.returncode, run.stdout.splitlines(), tree) == expected, (seed, run, expected)
    assert os.listdir("store") == ([] if run.returncode == 3 else ["job"]), seed
    shutil.rmtree("up")
    shutil.rmtree("store")
