#!/usr/bin/env python3
# Checks the admitted tree's modes on a real disk, since the simulated one doesn't hand a folder's
# setgid bit and group down to what's made in it.
import os
import stat
import subprocess
from pathlib import Path

os.makedirs("up/shared/inner/empty")
Path("up/shared/inner/tool").write_text("1")
os.symlink("shared", "up/copy")
os.chmod("up/shared/inner/tool", 0o6777)
os.chmod("up/shared", 0o2775)

# The store gets a group that isn't ours, if we may give it one.
store_group = 50 if os.getuid() == 0 else max(os.getgroups(), default=os.getgid())

for store_mode in [0o755, 0o2775, 0o3777]:
    for umask in [0, 0o022, 0o027, 0o077]:
        store = Path(f"store-{store_mode:o}-{umask:o}")
        store.mkdir()
        os.chown(store, -1, store_group)
        store.chmod(store_mode)

        command = [os.environ["PROGRAM"], "up", store, "job"]
        run = subprocess.run(command, capture_output=True, text=True, timeout=60, umask=umask)
        assert run.returncode == 0, run
        assert 'repaired "shared/": no longer setgid, group-writable\n' in run.stdout, run
        assert stat.S_IMODE(store.stat().st_mode) == store_mode

        admitted = {path: path.lstat() for path in store.rglob("*")}
        assert len(admitted) == 9, admitted
        for path, seen in admitted.items():
            mode = stat.S_IFREG | 0o644 if path.name == "tool" else stat.S_IFDIR | 0o755
            assert seen.st_mode == mode & ~umask, (path, oct(seen.st_mode))
            group = store_group if store_mode & stat.S_ISGID else os.getgid()
            assert seen.st_gid == group, (path, seen.st_gid)
