#!/usr/bin/env python3
"""Each encoder begins on a whole frame, however soon it follows one that quit in the middle of one."""
import struct
import subprocess
import time
from harness import *

FRAME = struct.pack("<hh", *FILLER)

daemon = start_daemon()
time.sleep(0.5)  # The filler fades in.
loop = "for n in $(seq 100); do head -c 1001 < station/air.pcm; done"
heard = subprocess.run(["sh", "-c", loop], capture_output=True, timeout=60).stdout
assert len(heard) == 100 * 1001
static = sum(heard[at:at + 1001] != (FRAME * 251)[:1001] for at in range(0, len(heard), 1001))
assert static == 0, f"{static} of 100 encoders got static"
