#!/usr/bin/env python3
"""Has $PROGRAM write to empty folders with every mix of groups, modes and ACLs, on a real disk."""
import errno
import itertools
import os
import pathlib
import struct
import subprocess
import sys

ACCESS, DEFAULT = "system.posix_acl_access", "system.posix_acl_default"
OWNER, USER, GROUP, MASK, OTHERS = 1, 2, 4, 16, 32


def acl(rights):
    """An ACL as Linux stores it. USER is one colleague."""
    entries = (struct.pack("<HHi", tag, rights[tag], 1234 if tag == USER else -1) for tag in rights)
    return struct.pack("<I", 2) + b"".join(entries)


SHARED = acl({OWNER: 7, USER: 7, GROUP: 0, MASK: 7, OTHERS: 0})
BARRED = acl({OWNER: 7, USER: 0, GROUP: 5, MASK: 5, OTHERS: 5})
PLAIN = acl({OWNER: 7, GROUP: 7, OTHERS: 0})


def skip(reason):
    pathlib.Path(os.environ["SKIP_FILE"]).write_text(reason)
    sys.exit()


def make_folder(path, group, mode, acls):
    """Whatever is None stays as it's inherited."""
    path.mkdir()
    if group is not None:
        os.chown(path, -1, group)
    if acls is not None:
        for name in group_and_acls(path)[1]:
            os.removexattr(path, name)
        for name, value in acls.items():
            os.setxattr(path, name, value)
    if mode is not None:
        path.chmod(mode)


def group_and_acls(path):
    names = {ACCESS, DEFAULT}.intersection(os.listxattr(path))
    return path.stat().st_gid, {name: os.getxattr(path, name) for name in names}


def check(out):
    before, old = group_and_acls(out), out.stat()

    # The system itself says what a new folder would get here.
    probe = out.with_name("probe")
    probe.mkdir(old.st_mode & 0o777)
    can_be_replaced = group_and_acls(probe) == before
    probe.rmdir()

    command = [os.environ["PROGRAM"], "write", "family", "-t", "job.gjf", "-o", out]
    run = subprocess.run(command, capture_output=True, text=True)
    assert group_and_acls(out) == before, "its group or ACL changed"
    assert out.stat().st_mode & ~old.st_mode & 0o777 == 0, "its mode allows more"
    assert os.listdir(out.parent) == [out.name]
    if can_be_replaced:
        assert run.returncode == 0 and (out / "catalog.csv").exists(), run
    else:
        assert run.returncode == 3 and "name a new folder inside it" in run.stderr, run
        assert (out.stat().st_ino, out.stat().st_ctime_ns) == (old.st_ino, old.st_ctime_ns)


own = os.getegid()
others = [own + 1] if os.geteuid() == 0 else [group for group in os.getgroups() if group != own]
if sys.platform != "linux" or not others:
    skip("this needs Linux, and a user with two groups")
try:
    make_folder(pathlib.Path("trial"), None, None, {ACCESS: SHARED})
except OSError as error:
    if error.errno != errno.ENOTSUP:
        raise
    skip("this disk has no ACLs")

os.umask(0o022)
pathlib.Path("family").write_text(
    "skeleton\nF 0 0 0\nH 0 0 0.9\nsite a replaces 2\ngroup Cl\nX 0 0 0\nCl 0 0 1.6\n"
)
pathlib.Path("job.gjf").write_text("{{coordinates}}\n")
parents = itertools.product(
    [own, others[0]], [0o755, 0o2775], [{}, {DEFAULT: SHARED}, {DEFAULT: BARRED}, {DEFAULT: PLAIN}]
)
folders = itertools.product(
    [own, others[0]],
    [None, 0o700, 0o750, 0o705, 0o2770],
    [None, {}, {ACCESS: SHARED}, {DEFAULT: SHARED}, {ACCESS: BARRED, DEFAULT: SHARED}],
)
for number, (parent, folder) in enumerate(itertools.product(parents, folders)):
    out = pathlib.Path(str(number), "out")
    make_folder(out.parent, *parent)
    make_folder(out, *folder)
    try:
        check(out)
    except AssertionError as error:
        raise AssertionError(parent, folder) from error
