#!/usr/bin/env python3
"""Skips that are taken back, with real players, crashes and the largest schedule."""
import json
import socket
import time
from concurrent.futures import ThreadPoolExecutor
from harness import *


def skip(name):
    assert playout("skip", name) == (0, f"skipped {name}\n", ""), log()


def put_back(name):
    assert playout("unskip", name) == (0, f"put back {name}\n", ""), log()


def expect_refusal(name, reason):
    assert playout("unskip", name) == (1, "", f"playout: {name} can't be put back: {reason}\n"), log()


def item(start, seconds, name, mark):
    record(name, mark, seconds)
    return f"{start} {seconds}s {name} cat {name}"


def listed():
    return [line.split(":")[0].strip() for line in status().splitlines()[2:]]


def events(name):
    return [line.split()[1] for line in log().splitlines() if line.split()[2] == name]


def restart(daemon):
    daemon.kill()
    daemon.wait()
    return start_daemon()


@in_new_folder
def the_news_is_put_back_in_time():
    start = int(time.time()) + 6
    write_schedule(item("keep", 3, "a", 1000), item(stamp(start), 2, "news", 2000), item("keep", 2, "b", 3000))
    daemon, encoder = start_daemon(), Encoder()
    skip("news")
    put_back("news")
    assert listed() == ["a", "news", "b"]
    assert without_filler(heard_until("b", daemon, encoder)) == [(1000, 3), (2000, 2), (3000, 2)]
    assert events("news") == ["skip", "unskip", "filler", "play", "end"], log()
    assert f"{stamp(start)[:19]}.000+00:00 play    news from 0s\n" in log()
    assert "end     news aired 2s of 2s: complete" in log()


@in_new_folder
def its_place_has_gone_by():
    write_schedule(item("keep", 3, "a", 1000), item("keep", 3, "b", 2000), item("keep", 3, "c", 3000))
    daemon, encoder = start_daemon(), Encoder()
    skip("b")
    wait_for_log("play    c ")
    with socket.socket(socket.AF_UNIX) as caller:
        caller.connect("station/control.sock")
        caller.sendall(b'{"unskip":"b"}\n')
        assert json.loads(caller.makefile().readline()) == {"ok": True, "message": "put back b"}
    assert without_filler(heard_until("b", daemon, encoder)) == [(1000, 3), (3000, 3), (2000, 3)]


@in_new_folder
def crashes_before_and_after():
    write_schedule(item("keep", 6, "a", 1000), item("keep", 2, "b", 2000))
    daemon = start_daemon()
    skip("b")
    daemon = restart(daemon)
    assert playout("load", "station/schedule.txt").code == 0 and listed() == ["a"]
    put_back("b")
    daemon, encoder = restart(daemon), Encoder()
    [(first, _), second] = without_filler(heard_until("b", daemon, encoder))
    assert first == 1000 and second == (2000, 2)


@in_new_folder
def a_fixed_show_is_joined_in_progress_unless_it_is_over():
    start = int(time.time()) + 4
    write_schedule(item(stamp(start - 1), 1, "pips", 1000), item(stamp(start), 5, "news", 2000))
    daemon, encoder = start_daemon(), Encoder()
    skip("pips")
    skip("news")
    sleep_until(start + 2)
    put_back("news")
    expect_refusal("pips", "its time has passed")
    [(mark, size)] = without_filler(heard_until("news", daemon, encoder))
    assert mark == 2000 and 2.5 <= size <= 3, size
    assert f"{stamp(start + 5)[:19]}.000+00:00 end     news " in log(), log()


@in_new_folder
def refusals():
    start = int(time.time()) + 5
    write_schedule(
        item("keep", 3, "a", 1000), item("expendable", 3, "song", 2000),
        item(stamp(start), 3, "news", 3000), item("keep", 2, "b", 4000),
    )
    daemon, encoder = start_daemon(), Encoder()
    skip("song")
    wait_for_log("play    news ")
    expect_refusal("song", "its time has passed")
    expect_refusal("b", "it's still to come")
    expect_refusal("nosuch", "it isn't in the schedule")
    assert without_filler(heard_until("b", daemon, encoder)) == [(1000, 3), (3000, 3), (4000, 2)]
    assert " unskip " not in log()


@in_new_folder
def backups_come_back_unless_skipped_again():
    record("spare", 9000, 2)
    write_schedule(
        item("keep", 4, "a", 1000),
        "keep 2s again exit 1", "backup cat spare",
        "keep 2s b exit 1", "backup cat spare",
    )
    daemon, encoder = start_daemon(), Encoder()
    for name in ["again", "b"]:
        skip(name)
        put_back(name)
    wait_for("both backups", lambda: status().count("backup ready") == 2)
    skip("again")
    assert without_filler(heard_until("b", daemon, encoder)) == [(1000, 4), (9000, 2)]


@in_new_folder
def several_volunteers_at_once_in_the_largest_schedule():
    write_schedule(item("keep", 5, "a", 1000), *[f"keep 1h {n:0180} sleep 99" for n in range(4999)])
    daemon, encoder = start_daemon(), Encoder()
    names = [f"{n:0180}" for n in [0, 1, 2500, 4998]]
    with ThreadPoolExecutor(12) as volunteers:
        list(volunteers.map(skip, names))
        answers = list(volunteers.map(lambda name: playout("unskip", name), names * 3))
    assert sorted(said for code, said, _ in answers if code == 0) == [f"put back {name}\n" for name in names]
    assert log().count(" unskip ") == 4
    assert listed()[:3] == ["a", *names[:2]] and listed()[-1] == "and 4990 more"
    assert without_filler(heard_until("a", daemon, encoder)) == [(1000, 5)]
