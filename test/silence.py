#!/usr/bin/env python3
"""Filler covers a dead line that only clicks, and not one that has pips."""
import struct
from harness import *


def a_dead_line(click_frames):
    record("tone", 1000, 5)
    line = bytearray(30 * RATE * 4)
    for at in range(0, len(line), 8 * RATE * 4):
        line[at:at + click_frames * 4] = struct.pack("<hh", 64, 64) * click_frames
    open("station/line", "wb").write(line)
    write_schedule("keep 35s z cat line tone")
    daemon, encoder = start_daemon(), Encoder()
    heard = heard_until("z", daemon, encoder, decimals=0, seconds=60)
    covers = [size for mark, size in heard if mark == FILLER[0] and size >= 5]
    assert covers == ([20] if click_frames == 1 else []) and log().count("is silent") == len(covers), log()
    assert [size for mark, size in heard if mark == 1000] == [5], heard


side_by_side((a_dead_line, 1), (a_dead_line, RATE // 10))
