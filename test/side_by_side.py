#!/usr/bin/env python3
"""Clicks, reloads, a recording that paces itself and true last lines, side by side in real time."""
import multiprocessing
import signal
import sys
import time
from harness import *

# Writes a recording at the real speed.
PACED = """
import sys, time
recording, start = open(sys.argv[1], "rb"), time.monotonic()
while piece := recording.read(3840):
    time.sleep(max(start + recording.tell() / 192000 - time.monotonic(), 0))
    sys.stdout.buffer.write(piece)
    sys.stdout.flush()
"""


def sleep_until(moment):
    time.sleep(max(moment - time.time(), 0))


def last_line(name):
    return [line for line in log().splitlines() if line.split()[2] == name][-1]


def a_dead_line(click_frames):
    record("tone", 1000, 5)
    line = bytearray(30 * RATE * 4)
    for at in range(0, len(line), 8 * RATE * 4):
        line[at:at + click_frames * 4] = struct.pack("<hh", 64, 64) * click_frames
    open("station/line", "wb").write(line)
    write_schedule("keep 35s z cat line tone")
    daemon, encoder = start_daemon(), Encoder()
    heard = heard_until("z", daemon, encoder, decimals=0, seconds=60)
    covers = [size for mark, size in heard if mark == FILLER[0] and size >= 5]
    assert covers == ([20] if click_frames == 1 else []) and log().count("is silent") == len(covers), log()
    assert [size for mark, size in heard if mark == 1000] == [5], heard


def short_jingles(upset):
    for name, mark, seconds in [("song", 1000, 45), ("j1", 2000, 3), ("j2", 3000, 3), ("news", 4000, 1)]:
        record(name, mark, seconds)
    news = int(time.time()) + 45
    write_schedule(
        "expendable 1m song cat song", "keep 15s j1 cat j1", "keep 15s j2 cat j2", f"{stamp(news)} 1s news cat news"
    )
    daemon, encoder = start_daemon(), Encoder()
    if upset == "load":
        sleep_until(news - 14)
        assert playout("load", "station/schedule.txt").code == 0
    else:
        sleep_until(news - 17)
        daemon.send_signal(signal.SIGSTOP)
        time.sleep(3)
        daemon.send_signal(signal.SIGCONT)
    heard = [mark for mark, _ in heard_until("news", daemon, encoder)]
    assert heard[heard.index(1000):][:4] == [1000, 2000, 3000, 4000], heard
    assert f"{stamp(news - 6)[:19]}.000+00:00 cut     song " in log(), log()


def a_slow_starter(upset):
    for name, mark, seconds in [("a", 1000, 12), ("j", 2000, 2), ("b", 3000, 5), ("spare", 9000, 5)]:
        record(name, mark, seconds)
    write_schedule(
        "keep 12s a cat a", "keep 30s j cat j",
        "keep 5s b echo ran >> runs; sleep 7; cat b", "backup cat spare",
        "keep 2s c cat j",
    )
    daemon, encoder = start_daemon(), Encoder()
    start = time.time()
    assert playout("skip", "c").code == 0
    sleep_until(start + 11.5)
    assert playout(*upset).code == 0
    heard = heard_until("b", daemon, encoder, decimals=0)
    assert heard[heard.index((2000, 2)) + 1] == (3000, 5) and count_lines("runs") == 1, log()


def a_recording_that_paces_itself(has_backup):
    record("a", 1000, 20)
    record("spare", 9000, 2)
    open("station/paced.py", "w").write(PACED)
    write_schedule(f"keep 20s a {sys.executable} paced.py a", "backup cat spare" if has_backup else "")
    daemon, encoder = start_daemon(), Encoder()
    wait_for_log("play    a ")
    time.sleep(8)
    assert playout("skip").code == 0
    assert playout("unskip", "a").code == 0
    heard = [mark for mark, _ in without_filler(heard_until("a", daemon, encoder))]
    assert heard == ([1000, 9000] if has_backup else [1000]), log()
    assert "its player couldn't skip" in (log() if has_backup else last_line("a")), log()


def a_show_that_is_never_ready():
    write_schedule(f"{stamp(int(time.time()) - 2)} 8s news sleep 60")
    heard_until("news", start_daemon(), Encoder())
    assert last_line("news").endswith("its player was never ready"), log()


def a_recording_that_ends_in_an_outage():
    record("a", 1000, 6)
    write_schedule("keep 1m a cat a")
    daemon = start_daemon()
    wait_for_log("play    a ")
    time.sleep(4)
    daemon.kill()
    time.sleep(5)
    heard_until("a", start_daemon(), Encoder())
    assert last_line("a").endswith("its recording ended before the place where it would have been rejoined"), log()


def run(folder, case, *args):
    os.mkdir(folder)
    os.chdir(folder)
    try:
        case(*args)
    finally:
        atexit._run_exitfuncs()  # A forked process doesn't, and they stop its daemon.


CASES = [
    (short_jingles, "load"), (short_jingles, "hold-up"),
    (a_dead_line, 1), (a_dead_line, RATE // 10),
    (a_slow_starter, ["load", "station/schedule.txt"]), (a_slow_starter, ["unskip", "c"]),
    (a_recording_that_paces_itself, False), (a_recording_that_paces_itself, True),
    (a_show_that_is_never_ready,), (a_recording_that_ends_in_an_outage,),
]
fork = multiprocessing.get_context("fork")
runs = [fork.Process(target=run, args=(str(number), *case)) for number, case in enumerate(CASES)]
for process in runs:
    process.start()
for process in runs:
    process.join()
assert all(process.exitcode == 0 for process in runs)
