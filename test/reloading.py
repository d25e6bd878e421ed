#!/usr/bin/env python3
"""An unchanged schedule, a hold-up or an unskip doesn't cut a song sooner, or restart a ready player."""
import signal
import time
from harness import *


def short_jingles(upset):
    for name, mark, seconds in [("song", 1000, 45), ("j1", 2000, 3), ("j2", 3000, 3), ("news", 4000, 1)]:
        record(name, mark, seconds)
    news = int(time.time()) + 45
    write_schedule(
        "expendable 1m song cat song", "keep 15s j1 cat j1", "keep 15s j2 cat j2", f"{stamp(news)} 1s news cat news"
    )
    daemon, encoder = start_daemon(), Encoder()
    if upset == "load":
        sleep_until(news - 14)
        assert playout("load", "station/schedule.txt").code == 0
    else:
        sleep_until(news - 17)
        daemon.send_signal(signal.SIGSTOP)
        time.sleep(3)
        daemon.send_signal(signal.SIGCONT)
    heard = [mark for mark, _ in heard_until("news", daemon, encoder)]
    assert heard[heard.index(1000):][:4] == [1000, 2000, 3000, 4000], heard
    assert f"{stamp(news - 6)[:19]}.000+00:00 cut     song " in log(), log()


def a_slow_starter(upset):
    for name, mark, seconds in [("a", 1000, 12), ("j", 2000, 2), ("b", 3000, 5), ("spare", 9000, 5)]:
        record(name, mark, seconds)
    write_schedule(
        "keep 12s a cat a", "keep 30s j cat j",
        "keep 5s b echo ran >> runs; sleep 7; cat b", "backup cat spare",
        "keep 2s c cat j",
    )
    daemon, encoder = start_daemon(), Encoder()
    start = time.time()
    assert playout("skip", "c").code == 0
    sleep_until(start + 11.5)
    assert playout(*upset).code == 0
    heard = heard_until("b", daemon, encoder, decimals=0)
    assert heard[heard.index((2000, 2)) + 1] == (3000, 5) and count_lines("runs") == 1, log()


side_by_side(
    (short_jingles, "load"), (short_jingles, "hold-up"),
    (a_slow_starter, ["load", "station/schedule.txt"]), (a_slow_starter, ["unskip", "c"]),
)
