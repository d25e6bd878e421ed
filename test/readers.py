#!/usr/bin/env python3
"""One reader gets all of the stream, and the others wait their turn."""
import shutil
import signal
import subprocess
import time
from harness import *


def start_station(seconds):
    record("a", 1000, seconds)
    write_schedule(f"keep {seconds}s a cat a")
    daemon = start_daemon()
    wait_for_log("play    a ")
    return daemon


def start_reader(command):
    reader = subprocess.Popen(["sh", "-c", command])
    atexit.register(reader.kill)
    time.sleep(1)
    return reader


def stop(*processes):
    for process in processes:
        process.terminate()
        process.wait(30)


def size(name):
    return os.path.getsize(name) // 4


def wait_for_audio(name, since=0):
    wait_for(f"audio in {name}", lambda: size(name) >= since + 2 * RATE)


def expect_unbroken(name, since=0):
    frames = to_frames(open(name, "rb").read()[4 * since:4 * size(name)])
    assert stretches(frames) == [(1000, 0, len(frames))], f"{name} got a broken stream"


@in_new_folder
def two_are_waiting_when_the_encoder_exits():
    daemon = start_station(20)
    encoder, x, y = [start_reader(f"exec cat station/air.pcm > {name}") for name in ["first", "x", "y"]]
    assert size("x") == size("y") == 0
    stop(encoder)
    wait_for_audio("x")
    assert size("y") == 0, "y got some of x's stream"
    stop(x)
    wait_for_audio("y")
    stop(y, daemon)
    for name in ["first", "x", "y"]:
        expect_unbroken(name)


@in_new_folder
def one_is_waiting_when_the_daemon_restarts():
    daemon = start_station(20)
    start_reader("cat station/air.pcm > first; exec cat station/air.pcm > x")
    start_reader("exec cat station/air.pcm > y")
    daemon.kill()
    time.sleep(0.5)
    daemon = start_daemon()
    wait_for_audio("x")
    stop(daemon)
    assert size("y") == 0, "y got some of x's stream"
    expect_unbroken("x", since=RATE)  # Filler comes first, while the player is joined.


@in_new_folder
def a_paused_encoder_gets_the_stream_back():
    daemon = start_station(30)
    encoder = start_reader("exec cat <> station/air.pcm > first")
    other = start_reader("exec cat station/air.pcm > other")
    encoder.send_signal(signal.SIGSTOP)
    wait_for_audio("other")
    encoder.send_signal(signal.SIGCONT)
    wait_for_audio("other", since=size("other"))
    before, on_air = size("first"), log().count("on_air")
    stop(other)
    wait_for_audio("first", since=before)
    assert "encoder: reading" in status() and log().count("on_air") == on_air + 1, log()
    stop(encoder, daemon)
    expect_unbroken("other")
    expect_unbroken("first", since=before)


@in_new_folder
def readers_that_give_up_waiting_leave_nothing_behind():
    daemon = start_station(20)
    encoder = start_reader("exec cat station/air.pcm > first")
    for _ in range(50):
        pipe = os.open("station/air.pcm", os.O_RDONLY)
        wait_for("a new pipe", lambda: os.stat("station/air.pcm").st_ino != os.fstat(pipe).st_ino)
        os.close(pipe)
    held = [name for name in os.listdir("station") if name.startswith(".held-pipe")]
    assert len(held) == 2 and len(os.listdir(f"/proc/{daemon.pid}/fd")) < 30, held
    stop(encoder, daemon)
    expect_unbroken("first")


@in_new_folder
def readers_are_told_apart_again_once_the_pipe_can_be_replaced():
    daemon = start_station(20)
    encoder = start_reader("exec cat station/air.pcm > first")
    os.makedirs("station/.next-pipe/in the way")
    unlucky = start_reader("exec cat station/air.pcm > unlucky")
    wait_for_log("the pipe can't be replaced")
    stop(unlucky)
    shutil.rmtree("station/.next-pipe")
    time.sleep(0.5)
    x, y = [start_reader(f"exec cat station/air.pcm > {name}") for name in ["x", "y"]]
    stop(encoder)
    wait_for_audio("x")
    assert size("y") == 0, "y got some of x's stream"
    stop(daemon)
    expect_unbroken("x")
