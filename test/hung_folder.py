#!/usr/bin/env python3
"""The stream goes on while the station's folder hangs, even when a player has to be started."""
import subprocess
import time
from harness import *

write_schedule()
record("news", 1000, 1)
daemon = start_daemon()
encoder = Encoder()
wait_for_log("the encoder is reading")

# The simulated disk has no part in starting a player, so strace holds up the real calls.
hang = hang_calls("openat2", "station", "-f", "-p", str(daemon.pid))

# The news is so soon that its player is started at once.
start = int(time.time()) + 9
with open("new", "w") as file:
    file.write(schedule_of(f"{stamp(start)} 1s news cat news"))
loading = subprocess.Popen([PROGRAM, "load", "station", "new"])
time.sleep(4)
hang.kill()
loading.wait(30)
assert "openat2(" in open("strace.log").read(), "nothing met the hang"

wait_for_log("end     news aired 1s of 1s")
daemon.terminate()
encoder.finish()
times = [at for at, _ in encoder.arrivals]
gap = max(later - earlier for earlier, later in zip(times, times[1:]))
assert gap < 2, f"there was no stream for {gap:.1f} s"
assert f"{stamp(start)[:19]}.000+00:00 play    news" in log(), log()
