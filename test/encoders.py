#!/usr/bin/env python3
"""Each encoder begins on a whole frame, however soon it follows one that quit in the middle of one."""
import errno
import os
import shutil
import struct
import subprocess
import tempfile
import time
from harness import *

FRAME = struct.pack("<hh", *FILLER)

# An ACL that lets user 4321 read: the owner, that user, the group, the mask and the rest.
ENTRIES = [(1, 6, -1), (2, 4, 4321), (4, 4, -1), (16, 6, -1), (32, 0, -1)]
ACL = struct.pack("<I", 2) + b"".join(struct.pack("<HHi", *entry) for entry in ENTRIES)


def filler(size):
    return (FRAME * size)[:size]


def start(*options):
    daemon = start_daemon(*options)
    time.sleep(0.5)  # The filler fades in.
    return daemon


def permissions(path):
    stat = os.stat(path)
    return stat.st_mode, stat.st_uid, stat.st_gid, [os.getxattr(path, name) for name in os.listxattr(path)]


def set_unusual_permissions(path):
    os.chmod(path, 0o664)
    if os.geteuid() == 0:
        os.chown(path, 1234, 5678)
    try:
        os.setxattr(path, "system.posix_acl_access", ACL)
    except OSError as error:
        assert error.errno == errno.EOPNOTSUPP


def check_swaps(path):
    """Encoders of both kinds quit at each byte of a frame, or before they've read anything."""
    set_unusual_permissions(path)
    before = permissions(path)
    for mode in [os.O_RDONLY, os.O_RDWR, os.O_RDWR, os.O_RDONLY]:
        for size in [1, 0, 2, 3, 4, 4097, 1001]:
            pipe = os.open(path, mode)
            assert read_exactly(pipe, size) == filler(size), f"static from {path}"
            os.close(pipe)
    assert permissions(path) == before


def check_restarts(daemon, path, *options):
    """An encoder that opens the pipe for writing too stays connected, even in the middle of a frame."""
    pipe = os.open(path, os.O_RDWR)
    for stop in [subprocess.Popen.kill, subprocess.Popen.terminate]:
        data = read_exactly(pipe, 1001)
        stop(daemon)
        daemon.wait(30)
        daemon = start(*options)
        data += read_exactly(pipe, 4 * RATE - 1001)
        assert data.endswith(filler(4000))
    os.close(pipe)
    return daemon


daemon = start()
loop = "for n in $(seq 100); do head -c 1001 < station/air.pcm; done"
heard = subprocess.run(["sh", "-c", loop], capture_output=True, timeout=60).stdout
assert len(heard) == 100 * 1001
static = sum(heard[at:at + 1001] != filler(1001) for at in range(0, len(heard), 1001))
assert static == 0, f"{static} of 100 encoders got static"
daemon = check_restarts(daemon, "station/air.pcm")
check_swaps("station/air.pcm")

# An encoder that hangs in the middle of a frame, and never exits, doesn't spoil the next one.
hung = os.open("station/air.pcm", os.O_RDONLY)
read_exactly(hung, 1001)
pipe = os.open("station/air.pcm", os.O_RDONLY)
assert read_exactly(pipe, 4 * RATE) == filler(4 * RATE)
os.close(pipe)
os.close(hung)
daemon.terminate()
daemon.wait(30)

# A pipe that can't be replaced still gets the stream.
os.makedirs("station/.next-pipe/in the way")
daemon = check_restarts(start(), "station/air.pcm")
wait_for_log("the pipe can't be replaced, so the next encoder may get static")
daemon.terminate()
daemon.wait(30)
shutil.rmtree("station")

# The daemon is given a link to a pipe outside its folder.
os.mkfifo("outside")
os.symlink("outside", "link")
daemon = check_restarts(start("--pipe", "link"), "outside", "--pipe", "link")
check_swaps("outside")
assert os.path.islink("link") and "stay connected" not in log() and "static" not in log(), log()
daemon.terminate()
daemon.wait(30)

# On another file system, only staying connected is given up.
if os.access("/dev/shm", os.W_OK) and os.stat("/dev/shm").st_dev != os.stat(".").st_dev:
    with tempfile.TemporaryDirectory(dir="/dev/shm") as folder:
        daemon = start("--pipe", f"{folder}/air")
        check_swaps(f"{folder}/air")
        daemon.terminate()
        daemon.wait(30)
        assert os.listdir(folder) == ["air"]
        assert log().count("no encoder can stay connected through a restart") == 1, log()
