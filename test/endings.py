#!/usr/bin/env python3
"""An item's last line in the log says how it really ended."""
import time
from harness import *


def a_show_that_is_never_ready():
    write_schedule(f"{stamp(int(time.time()) - 2)} 8s news sleep 60")
    heard_until("news", start_daemon(), Encoder())
    assert last_line("news").endswith("its player was never ready"), log()


def a_recording_that_ends_in_an_outage():
    record("a", 1000, 6)
    write_schedule("keep 1m a cat a")
    daemon = start_daemon()
    wait_for_log("play    a ")
    time.sleep(4)
    daemon.kill()
    time.sleep(5)
    heard_until("a", start_daemon(), Encoder())
    assert last_line("a").endswith("its recording ended before the place where it would have been rejoined"), log()


side_by_side((a_show_that_is_never_ready,), (a_recording_that_ends_in_an_outage,))
