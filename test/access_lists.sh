#!/bin/sh
# Tests that an empty --out keeps its access lists, which the simulated disk doesn't have.
set -eu

cp "$(dirname "$0")"/../example/*.txt .

python3 - <<'END'
import errno, os, struct, subprocess

ACCESS, DEFAULT = "system.posix_acl_access", "system.posix_acl_default"

# In Linux's form: the owner and this user may do anything, and nobody else may.
entries = [(0x01, 7, -1), (0x02, 7, os.getuid()), (0x04, 0, -1), (0x10, 7, -1), (0x20, 0, -1)]
access_list = struct.pack("<I", 2) + b"".join(struct.pack("<HHi", *entry) for entry in entries)

def rights(path):
    found = os.stat(path)
    lists = {name: os.getxattr(path, name) for name in os.listxattr(path)}
    return found.st_uid, found.st_gid, oct(found.st_mode), lists

# The folder has a list, or passes one on to new files, or its parent does but it doesn't.
for number, (holder, name) in enumerate([("out", ACCESS), ("out", DEFAULT), (".", DEFAULT)]):
    out = f"{number}/out"
    os.makedirs(out)
    try:
        os.setxattr(f"{number}/{holder}", name, access_list)
    except OSError as error:
        if error.errno != errno.ENOTSUP:
            raise
        print("skipped: this disk has no access lists")
        break

    before = rights(out)
    inputs = ["dictionary.txt", "sequences.txt", "week.txt"]
    subprocess.run([os.environ["PROGRAM"], "build", *inputs, "--out", out], check=True)
    assert rights(out) == before, (holder, name, before, rights(out))

    open(f"{out}/other", "w").close()
    assert rights(f"{out}/load-001.bin") == rights(f"{out}/other"), (holder, name)
END
