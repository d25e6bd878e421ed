#!/usr/bin/env python3
"""An item's last line in the log says how it really ended."""
import time
from harness import *


def a_show_that_is_never_ready():
    write_schedule(f"{stamp(int(time.time()) - 2)} 8s news sleep 60")
    heard_until("news", start_daemon(), Encoder())
    assert last_line("news").endswith("its player was never ready"), log()


def a_recording_that_ends_in_an_outage():
    record("a", 1000, 6)
    write_schedule("keep 1m a cat a")
    daemon = start_daemon()
    wait_for_log("play    a ")
    time.sleep(4)
    daemon.kill()
    time.sleep(5)
    heard_until("a", start_daemon(), Encoder())
    assert last_line("a").endswith("its recording ended before the place where it would have been rejoined"), log()


def a_player_that_closes_its_output_but_stays():
    record("a.pcm", 1000, 3)
    record("b.pcm", 2000, 3)

    # The jingle gives the encoder time to connect, so that it gets all of `a`.
    write_schedule("keep 500ms jingle cat b.pcm", "keep 10s a cat a.pcm; exec >&-; sleep 60", "keep 3s b cat b.pcm")
    heard = without_filler_at_the_ends(heard_until("b", start_daemon(), Encoder()))

    # The filler's first 250 ms is its fade.
    assert heard[1:] == [(1000, 3), (FILLER[0], 1.8), (2000, 3)], heard
    assert last_line("a").endswith("aired 3s of 10s: its player died: it closed its output but didn't exit"), log()


side_by_side(
    (a_show_that_is_never_ready,), (a_recording_that_ends_in_an_outage,), (a_player_that_closes_its_output_but_stays,)
)
