#!/usr/bin/env python3
"""Real backups that take over, stand by, and are joined after a crash."""
import time
from harness import *


def backup(pid_file="backup.pid"):
    return f"backup echo $$ > {pid_file}; exec cat spare"


@in_new_folder
def players_that_hang_start_slowly_or_are_skipped():
    record("spare", 9000, 10)
    record("own", 1000, 2)
    start = int(time.time()) + 8
    write_schedule(
        f"{stamp(start)} 3s news echo $$ > news.pid; exec sleep 99", backup(),
        f"{stamp(start + 3)} 2s sport sleep 4; cat own", backup("unused.pid"),
        f"{stamp(start + 5)} 2s weather echo ran >> runs; exit 1", backup("skipped.pid"),
    )
    daemon, encoder = start_daemon(), Encoder()
    wait_for("the third backup", lambda: "backup ready, NOT READY: exit code 1" in status())
    assert playout("skip", "weather").code == 0
    wait_for("it to stop", lambda: not is_running("skipped.pid"))
    runs = count_lines("runs")

    wait_for_log(f"{stamp(start)[:19]}.000+00:00 play    news from 0s of its backup")
    assert status().startswith("playing: news (backup)\n") and is_running("unused.pid")
    wait_for("the hung player to stop", lambda: not is_running("news.pid"))
    wait_for_log("end     sport aired 2s of 2s: complete")
    wait_for("the backups to stop", lambda: not is_running("backup.pid") and not is_running("unused.pid"))
    heard = without_filler_at_the_ends(heard_until("sport", daemon, encoder))
    assert heard == [(9000, 3), (1000, 2)] and count_lines("runs") == runs


@in_new_folder
def players_that_die_or_stall():
    record("spare", 9000, 10)
    record("own", 1000, 2)
    write_schedule(
        f"{stamp(int(time.time()) + 3)} 6s dies echo ran >> runs; cat own; printf x; exit 1", backup(),
        "keep 6s hangs cat own; sleep 99", backup(),
    )
    daemon, encoder = start_daemon("--patience", "3s"), Encoder()
    wait_for_log("end     dies aired 6s of 6s, of which 4s was the backup")
    wait_for_log("end     hangs aired 6s of 6s, of which 4s was the backup")
    heard = without_filler_at_the_ends(heard_until("hangs", daemon, encoder))

    # The filler's first 250 ms is its fade.
    assert heard == [(1000, 2), (9000, 4), (1000, 2), (FILLER[0], 2.8), (9000, 4)]
    assert count_lines("runs") == 1


@in_new_folder
def a_crash_on_the_backup():
    record("spare", 9000, 10)
    record("own", 1000, 2)
    start = int(time.time()) + 3
    write_schedule(f"{stamp(start)} 1s pips cat own", "keep 8s talk echo ran >> runs; cat own; exit 1", backup())
    daemon = start_daemon()
    wait_for_log("play    talk from 0s of its backup")
    time.sleep(2)
    daemon.kill()
    daemon.wait()

    daemon, encoder = start_daemon(), Encoder()
    wait_for_log("of its backup", 2)
    assert playout("load", "station/schedule.txt").code == 0
    wait_for_log("end     talk")
    daemon.terminate()
    frames = encoder.finish()
    [(mark, at, size)] = [stretch for stretch in stretches(frames) if stretch[0] != FILLER[0]]
    assert mark == 9000 and size < 4 * RATE and frames[at + size - 1][1] == (6 * RATE - 1) % 30000, (at, size)
    assert count_lines("runs") == 1
