#!/usr/bin/env python3
"""However readers come, go, pause and outlast restarts, the one whose turn it is gets all of the stream."""
import random
import select
import time
from harness import *


class Reader:
    def __init__(self, mode):
        self.mode, self.is_paused, self.data = mode, False, bytearray()
        self.pipe = os.open("station/air.pcm", mode | os.O_NONBLOCK)

    def read(self):
        try:
            while not self.is_paused and (piece := os.read(self.pipe, 1001)):
                self.data += piece
        except BlockingIOError:
            pass

    def pause(self):
        """Stops in the middle of a frame, if any audio comes."""
        if not self.is_paused and select.select([self.pipe], [], [], 0.1)[0]:
            self.data += os.read(self.pipe, 1)
        self.is_paused = True


def listen(line, frames, story):
    """Returns the frames that each reader gets while the first gets that many."""
    starts = [-(-len(reader.data) // 4) * 4 for reader in line]

    def has_enough():
        for reader in line:
            reader.read()
        return len(line[0].data) >= starts[0] + 4 * frames

    wait_for(f"the first in line to get the stream, after {story}", has_enough)
    return [to_frames(reader.data[start:len(reader.data) // 4 * 4]) for reader, start in zip(line, starts)]


def expect_turn(line, story):
    # A reader that hasn't stopped keeps its turn, and one that has goes to the back.
    while line[0].is_paused:
        line.append(line.pop(0))

    listen(line, RATE // 2, story)  # This is more than a pipe can hold from before.
    first, *others = listen(line, RATE // 4, story)
    assert stretches(first) == [(1000, 0, len(first))], f"the stream is broken, after {story}"
    assert not any(others), f"two readers get the stream, after {story}"
    assert "encoder: reading" in status(), story


def start():
    plays = log().count("play    a ")
    daemon = start_daemon()
    wait_for_log("play    a ", plays + 1)
    return daemon


def play_night(seed, steps):
    draw = random.Random(seed)
    record("a", 1000, 5)
    write_schedule("keep 1h a while cat a; do :; done")
    daemon, line, story = start(), [], []
    for _ in range(steps):
        moves = ["open", "open", "close", "pause", "pause", "resume", "resume", "restart"]
        move = "open" if len(line) < 3 else draw.choice(moves)
        at = draw.choice([0, draw.randrange(max(len(line), 1))])
        story.append((move, at))
        if move == "open":
            line.append(Reader(draw.choice([os.O_RDONLY, os.O_RDWR, os.O_RDWR])))
        elif move == "close":
            os.close(line.pop(at).pipe)
        elif move == "pause":
            line[at].pause()
        elif move == "resume":
            for reader in line:
                reader.is_paused = False
        else:
            draw.choice([daemon.kill, daemon.terminate])()
            daemon.wait(30)
            for reader in [reader for reader in line if reader.mode == os.O_RDONLY]:
                line.remove(reader)
                os.close(reader.pipe)
            daemon = start()

        if line and all(reader.is_paused for reader in line):
            time.sleep(3)
            draw.choice(line).is_paused = False
        if line:
            expect_turn(line, story)
    daemon.terminate()
    daemon.wait(30)


play_night(int(os.environ.get("SEED", 3)), steps=30)
