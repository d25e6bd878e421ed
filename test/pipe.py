#!/usr/bin/env python3
"""The stream keeps to the clock, and stays in whole frames however the encoder behaves."""
import os
import statistics
import time
from harness import *

daemon = start_daemon()
wait_for_log("nothing is reading the pipe")
second = playout("run")
assert second.code == 1 and "another playout" in second.err, second
time.sleep(0.5)  # The filler fades in.

# This encoder stops reading in the middle of a sample, comes back, and quits in another.
pipe = os.open("station/air.pcm", os.O_RDONLY)
data = read_exactly(pipe, 1001)
wait_for_log("the encoder has stopped reading")
data += read_exactly(pipe, 4 * RATE - 1001)
assert set(to_frames(data)) == {FILLER}
wait_for_log("the encoder is reading", 2)
read_exactly(pipe, 3)
os.close(pipe)
wait_for_log("the encoder closed the pipe")

os.remove("station/air.pcm")
wait_for("a new pipe", lambda: os.path.exists("station/air.pcm"))

encoder = Encoder()
time.sleep(4)
daemon.terminate()
assert daemon.wait(30) == 0
assert set(encoder.finish()) == {FILLER}
start = encoder.first_frame_time()
delay = statistics.median(at - frames / RATE - start for at, frames in encoder.arrivals)
assert delay < 0.02, f"the stream drifts or comes in bursts: {delay}"
assert log().endswith("daemon  - stopped\n"), log()

open("plain", "w").close()
refused = playout("run", "--pipe", "plain")
assert refused.code == 1 and "isn't a named pipe" in refused.err, refused
