#!/usr/bin/env python3
"""A recording that paces itself never repeats when it's put back."""
import sys
import time
from harness import *

# Writes a recording at the real speed.
PACED = """
import sys, time
recording, start = open(sys.argv[1], "rb"), time.monotonic()
while piece := recording.read(3840):
    time.sleep(max(start + recording.tell() / 192000 - time.monotonic(), 0))
    sys.stdout.buffer.write(piece)
    sys.stdout.flush()
"""


def a_recording_that_paces_itself(has_backup):
    record("a", 1000, 20)
    record("spare", 9000, 2)
    open("station/paced.py", "w").write(PACED)
    write_schedule(f"keep 20s a {sys.executable} paced.py a", "backup cat spare" if has_backup else "")
    daemon, encoder = start_daemon(), Encoder()
    wait_for_log("play    a ")
    time.sleep(8)
    assert playout("skip").code == 0
    assert playout("unskip", "a").code == 0
    heard = [mark for mark, _ in without_filler(heard_until("a", daemon, encoder))]
    assert heard == ([1000, 9000] if has_backup else [1000]), log()
    assert "its player couldn't skip" in (log() if has_backup else last_line("a")), log()


side_by_side((a_recording_that_paces_itself, False), (a_recording_that_paces_itself, True))
