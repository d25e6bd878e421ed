#!/usr/bin/env python3
"""The stream goes on, unbroken and on time, while every call that names the pipe hangs."""
import time
from harness import *

record("a", 1000, 20)
write_schedule("keep 20s a sleep 0.5; cat a")  # This gives the encoder time to connect.
daemon, encoder = start_daemon(), Encoder()
time.sleep(2)

# The hang mustn't begin just as the daemon looks for a reader, which is a known limit. So it begins
# on the other threads, and only takes in the stream's own once one of those has met it.
others = [thread for thread in os.listdir(f"/proc/{daemon.pid}/task") if int(thread) != daemon.pid]
hangs = [hang_calls("%file", "station/air.pcm", "-p", ",".join(others))]
wait_for("a call to meet the hang", lambda: 'AT_FDCWD, "station/air.pcm"' in open("strace.log").read(), seconds=5)
hangs.append(hang_calls("%file", "station/air.pcm", "-p", str(daemon.pid), messages="strace-stream.log"))
time.sleep(4)
for hang in hangs:
    hang.kill()

assert without_filler(heard_until("a", daemon, encoder)) == [(1000, 20)], log()
start = encoder.first_frame_time()
times = [at for at, _ in encoder.arrivals]
lateness = max(at - frames / RATE - start for at, frames in encoder.arrivals)
gap = max(later - earlier for earlier, later in zip(times, times[1:]))
assert max(lateness, gap) < 1, f"the stream was {lateness:.1f} s late, and had a gap of {gap:.1f} s"
