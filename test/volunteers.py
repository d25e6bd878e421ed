#!/usr/bin/env python3
"""The control socket: status, skip and load, from several volunteers at once."""
import os
import socket
import time
from concurrent.futures import ThreadPoolExecutor
from harness import *


def load(name, *lines):
    with open(name, "w") as file:
        file.write(schedule_of(*lines))
    return playout("load", name)


def connect():
    caller = socket.socket(socket.AF_UNIX)
    caller.connect("station/control.sock")
    return caller


assert playout("status").code == 1
record("audio", 1000, 1)
forever = "while cat audio; do :; done"
daemon = start_daemon()
encoder = Encoder()
assert os.stat("station/control.sock").st_mode & 0o777 == 0o660

# Callers that say nothing, talk nonsense or stop halfway change nothing.
silent, rude, half = connect(), connect(), connect()
rude.sendall(b"hello\n")
assert b'"ok":false' in rude.recv(1000)
half.sendall(b'{"load":"night 2027-01-06')
half.close()
assert load("bad", "soon 1h a x") == (1, "", "playout: line 2: the start has to be a time such as 23:00, or keep, or expendable\n")
assert not os.path.exists("station/schedule.txt")
assert playout("skip") == (1, "", "playout: no item is on air\n")

assert load("first", f"keep 1h a echo $$ > a.pid; {forever}", f"keep 1h b {forever}").code == 0
wait_for_log("play    a")
assert status().startswith("playing: a\nencoder: reading\n")

with ThreadPoolExecutor(8) as pool:
    answers = list(pool.map(lambda _: playout("skip", "a"), range(8)))
    assert sorted(answers) == [(0, "skipped a\n", "")] + [(1, "", "playout: a isn't on air or to come\n")] * 7, answers
    wait_for("its player to stop", lambda: not is_running("a.pid"))
    wait_for_log("play    b")

    lines = [f"keep 1h a {forever}", f"keep 1h b {forever}"]
    answers = list(pool.map(lambda n: load(f"next{n}", *lines, f"keep 1h c{n} {forever}"), range(8)))
    assert all(answer.code == 0 for answer in answers), answers

# Whichever load came last is also the one that a restart finds.
last = status().splitlines()[-1]
daemon.kill()
daemon.wait()
assert [mark for mark, _, _ in stretches(encoder.finish()) if mark not in (1000, FILLER[0])] == []
daemon = start_daemon()
wait_for_log("play    b", 2)
assert status().splitlines()[3:] == [last]
assert log().count("play    a") == 1

# The largest schedule, nearly all of which has to be cut at once, doesn't hold up the stream.
due = int(time.time()) + 8
songs = [f"expendable 1h song{n} cat audio # {'x' * 160}" for n in range(4998)]
assert load("largest", *songs, f"keep 1h talk {forever}", f"{stamp(due)} 1s news cat audio").code == 0
assert playout("skip", "b").code == 0
wait_for_log("end     news")
assert f"{stamp(due)[:19]}.000+00:00 play    news" in log()
assert log().count(" cut     song") == 4998 and "held up" not in log()
