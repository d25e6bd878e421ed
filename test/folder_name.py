#!/usr/bin/env python3
"""A command runs in the station's folder, whatever that's called."""
import os
import time
from harness import *

for name in ["night shift", "it's  $HOME *"]:
    os.mkdir(name)
    os.symlink(name, "station")  # This is only for the harness.
    record("song", 1000, 1)
    write_schedule(f"{stamp(int(time.time()) + 3)} 1s pips true", "keep 1s song cat song")
    daemon = start_daemon(folder=name)
    encoder = Encoder()
    wait_for_log("end     song")
    daemon.terminate()
    assert daemon.wait(30) == 0
    assert "end     song aired 1s of 1s: complete" in log(), log()
    assert 1000 in [mark for mark, _, _ in stretches(encoder.finish())]
    os.remove("station")
