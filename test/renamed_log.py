#!/usr/bin/env python3
"""The log can be renamed while the daemon runs, and no line is lost or written twice."""
import time
from harness import *


def events(text):
    return [tuple(line.split()[1:3]) for line in text.splitlines()]


record("audio", 1000, 3)
write_schedule("keep 3s a cat audio", "keep 3s b cat audio")
daemon, encoder = start_daemon(), Encoder()
wait_for_log("play    a ")
time.sleep(1.5)
os.rename("station/aired.log", "old.log")
heard_until("b", daemon, encoder)
daemon.wait(30)

old = events(open("old.log").read())
assert [event for event, name in old if name == "a"] == ["filler", "play"], old
assert events(log()) == [("end", "a"), ("play", "b"), ("end", "b"), ("filler", "-"), ("daemon", "-")], log()
