#!/usr/bin/env python3
"""A daemon that's killed takes its players with it, and the next one rejoins the schedule."""
import os
import time
from harness import *

record("jingle", 1000, 1)
record("talk", 2000, 10)
start = int(time.time()) + 4
write_schedule(
    f"{stamp(start)} 1s jingle echo ran >> runs; cat jingle",
    "keep 10s talk sleep 120 > /dev/null & echo $! > child.pid; cat talk",
)
daemon = start_daemon()

# With a writer that stays, the encoder reads both runs as one stream.
encoder = Encoder()
holder = os.open(f"/proc/self/fd/{encoder.pipe}", os.O_RDWR)
wait_for_log("play    talk from 0s")
time.sleep(1)
assert is_running("child.pid")
daemon.kill()
wait_for("the player's child to stop", lambda: not is_running("child.pid"))
time.sleep(1)

daemon = start_daemon()
wait_for_log("end     talk")
assert f"{stamp(start + 11)[:19]}.00" in log().split("end     talk")[0].splitlines()[-1], log()
daemon.terminate()
daemon.wait(30)
os.close(holder)

heard = [(mark, size) for mark, _, size in stretches(encoder.finish()) if mark != FILLER[0]]
assert [mark for mark, _ in heard] == [1000, 2000, 2000], heard
assert heard[1][1] + heard[2][1] <= 9 * RATE, heard
assert open("station/runs").read() == "ran\n"

# Joining a show two hours in takes 1.4 GB of its audio. Stopping the daemon lets its player clean up.
write_schedule(
    f"{stamp(start - 7200)} 3h long trap 'echo done > tidied' TERM; tr '\\0' A < /dev/zero & wait"
)
daemon = start_daemon()
wait_for_log("play    long from 2h0m")
daemon.terminate()
assert daemon.wait(30) == 0 and os.path.exists("station/tidied")
