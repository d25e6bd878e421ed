#!/usr/bin/env python3
"""Real players that fail and are run again."""
import os
import sys
import time
from harness import *


@in_new_folder
def files_that_come_late():
    record("audio", 1000, 2)
    start = int(time.time()) + 7
    write_schedule(f"{stamp(start)} 2s news cat late", f"{stamp(start + 2)} 2s sport cat late; exit 0")
    daemon, encoder = start_daemon(), Encoder()
    wait_for("the warnings", lambda: status().count("NOT READY") == status().count("No such file") == 2)
    time.sleep(2)
    os.rename("station/audio", "station/late")
    wait_for("them to go", lambda: "NOT READY" not in status())
    wait_for_log("end     sport aired 2s of 2s")
    daemon.terminate()
    assert [size > 1.98 * RATE for mark, _, size in stretches(encoder.finish()) if mark == 1000] == [True] * 2
    assert f"{stamp(start)[:19]}.000+00:00 play    news from 0s" in log(), log()
    assert log().count("retry   news ") == log().count("retry   sport ") == 1, log()


@in_new_folder
def a_relay_that_drops():
    record("talk", 2000, 1)
    start = int(time.time()) + 5

    # Each try has a mark of its own. The first dies in the middle of a frame, a second into the show.
    with open("station/feed.py", "w") as file:
        file.write(f"""
import os, struct, time
is_first = not os.path.exists("tried")
open("tried", "w")
due, count = time.time(), 0
while not is_first or due < {start + 1}:
    os.write(1, b"".join(struct.pack("<hh", 1000 if is_first else 3000, (count + n) % 30000) for n in range(480)))
    due, count = due + 0.01, count + 480
    time.sleep(max(due - time.time(), 0))
os.write(1, b"x")
exit(1)
""")
    write_schedule(f"live {stamp(start)} 7s news {sys.executable} feed.py", "keep 1s talk cat talk")
    daemon, encoder = start_daemon(), Encoder()
    wait_for_log("end     talk")
    daemon.terminate()
    frames = encoder.finish()
    heard, filler = stretches(frames), FILLER[0]
    assert [mark for mark, _, _ in heard] == [filler, 1000, filler, 3000, 2000, filler][:max(len(heard), 5)], heard
    assert 2.8 * RATE < heard[1][2] < 3.3 * RATE and frames[heard[3][1]][1] < RATE // 4, heard
    assert heard[4][1] - heard[1][1] == 7 * RATE, heard
    assert len(frames) - sum(size for _, _, size in heard) < RATE, heard


@in_new_folder
def a_command_that_never_works():
    record("talk", 2000, 1)
    write_schedule("keep 6s bad echo ran >> runs; exit 1", "expendable 6s worse exit 1", "keep 1s talk cat talk")
    daemon = start_daemon("--patience", "3s")
    wait_for_log("end     talk")
    assert count_lines("runs") in (3, 4), log()
    assert "end     bad aired 0s of 6s: its player didn't recover" in log(), log()
    assert "end     worse aired 0s of 6s: its player died: exit code 1" in log(), log()
    daemon.terminate()


@in_new_folder
def tries_never_overlap_and_leave_nothing_open():
    # One closes its output and has to be killed. The other leaves a process behind, which has the lock.
    check = "flock -n 9 || echo x >> overlaps"
    write_schedule(
        f"keep 1h stubborn exec 9> a.lock; {check}; echo ran >> a.runs; trap '' TERM; exec >&-; sleep 99",
        f"{stamp(time.time() + 9)} 1s leaky exec 9> b.lock; {check}; echo ran >> b.runs; setsid sleep 99 &",
    )
    daemon = start_daemon("--patience", "1m")

    def fewest_open():
        return min(time.sleep(0.05) or len(os.listdir(f"/proc/{daemon.pid}/fd")) for _ in range(20))

    before = fewest_open()
    wait_for("more tries", lambda: count_lines("a.runs") >= 3 and count_lines("b.runs") >= 7)
    assert fewest_open() <= before and not os.path.exists("station/overlaps")
    daemon.terminate()
    daemon.wait(30)
