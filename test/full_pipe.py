#!/usr/bin/env python3
"""A daemon that's killed with its pipe full leaves whole frames, for the next one to follow."""
import fcntl
import os
import struct
import termios
import time
from harness import *


def unread(pipe):
    return struct.unpack("i", fcntl.ioctl(pipe, termios.FIONREAD, b"    "))[0]


# At this rate, each tick's audio takes several writes.
options = ("--rate", "192000")
daemon = start_daemon(*options)
time.sleep(0.5)  # The filler fades in.

# This encoder is too slow, so each page that it frees is filled from the daemon's backlog.
pipe = os.open("station/air.pcm", os.O_RDWR)
wait_for("the pipe to fill", lambda: unread(pipe) > 32768)
data = b""
for _ in range(10):
    data += os.read(pipe, 4096)
    time.sleep(0.05)
    assert (len(data) + unread(pipe)) % 4 == 0, "a kill now would leave part of a frame"
daemon.kill()
daemon.wait()
data += os.read(pipe, unread(pipe))
assert len(data) % 4 == 0, "the kill left part of a frame"

daemon = start_daemon(*options)
data += read_exactly(pipe, 4 * 96000)
assert set(to_frames(data)[-1000:]) == {FILLER}
