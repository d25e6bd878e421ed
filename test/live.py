#!/usr/bin/env python3
"""A real feed that's marked live airs two seconds behind, and its show ends on time despite a crash."""
import sys
import time
from harness import *

# Each frame has the time that it was written, in milliseconds.
FEED = f"""
import os, struct, time
due = time.time()
while True:
    os.write(1, struct.pack("<hh", 1000, int(due * 1000) % 30000) * {RATE // 100})
    due += 0.01
    time.sleep(max(due - time.time(), 0))
"""

record("talk", 2000, 1)
with open("station/feed.py", "w") as file:
    file.write(FEED)
start = int(time.time()) + 6
write_schedule(f"live {stamp(start)} 9s news {sys.executable} feed.py", "keep 1s talk cat talk")
daemon = start_daemon()


def check_delay(encoder):
    frames = encoder.finish()

    # A fade passes through the feed's mark too, but doesn't stay there.
    at = next(at for at in range(100, len(frames)) if frames[at][0] == frames[at - 100][0] == 1000)
    delay = ((encoder.first_frame_time() + at / RATE) * 1000 - frames[at][1]) % 30000
    assert 1900 < delay < 2500, delay


encoder = Encoder()
wait_for_log(f"{stamp(start)[:19]}.000+00:00 play    news from 0s")
time.sleep(1)
daemon.kill()
daemon.wait()
check_delay(encoder)

daemon = start_daemon()
encoder = Encoder()
wait_for_log("end     talk")
daemon.terminate()
check_delay(encoder)
assert f"{stamp(start + 9)[:19]}.000+00:00 play    talk from 0s" in log(), log()
assert "couldn't skip" not in log(), log()
