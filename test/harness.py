"""Helpers for the scripts here, which run the built program in real time."""
import atexit
import collections
import datetime
import multiprocessing
import os
import select
import shutil
import struct
import subprocess
import sys
import threading
import time

PROGRAM = os.environ["PROGRAM"]
os.environ["TZ"] = "UTC"
RATE = 48000
FILLER = (7001, -7001)


def wait_for(what, test, seconds=30):
    deadline = time.monotonic() + seconds
    while not test():
        assert time.monotonic() < deadline, f"gave up waiting for {what}; the log has:\n{log()}"
        time.sleep(0.02)


def sleep_until(moment):
    time.sleep(max(moment - time.time(), 0))


def log():
    return open("station/aired.log").read() if os.path.exists("station/aired.log") else ""


def wait_for_log(text, count=1, seconds=30):
    wait_for(repr(text), lambda: log().count(text) >= count, seconds)


def last_line(name):
    return [line for line in log().splitlines() if line.split()[2] == name][-1]


def stamp(seconds):
    return datetime.datetime.fromtimestamp(seconds, datetime.timezone.utc).isoformat()


def schedule_of(*lines):
    return f"night {datetime.date.today()}\n" + "".join(line + "\n" for line in lines)


def write_schedule(*lines):
    os.makedirs("station", exist_ok=True)
    with open("station/schedule.txt", "w") as file:
        file.write(schedule_of(*lines))


def record(name, mark, seconds):
    """Makes a recording with `mark` in its left channel and a count in its right."""
    os.makedirs("station", exist_ok=True)
    with open(f"station/{name}", "wb") as file:
        file.write(b"".join(struct.pack("<hh", mark, n % 30000) for n in range(int(seconds * RATE))))


def stretches(frames):
    """Returns (mark, start, size) for each unbroken run of a recording or of filler."""
    found, start = [], 0
    for at in range(1, len(frames) + 1):
        left, right = frames[at - 1]
        if at < len(frames) and frames[at] == (FILLER if left == FILLER[0] else (left, (right + 1) % 30000)):
            continue
        if at - start > 1000:
            found.append((left, start, at - start))
        start = at
    return found


def is_running(pid_file):
    try:
        pid = int(open(f"station/{pid_file}").read())
        return open(f"/proc/{pid}/stat").read().rpartition(")")[2].split()[0] != "Z"
    except (FileNotFoundError, ProcessLookupError, ValueError):
        return False


def start_daemon(*options, folder="station"):
    with open("filler.pcm", "wb") as file:
        file.write(struct.pack("<hh", *FILLER))
    starts = log().count("daemon  - started")
    daemon = subprocess.Popen([PROGRAM, "run", folder, "--filler", "filler.pcm", *options])
    atexit.register(daemon.kill)
    wait_for_log("daemon  - started", starts + 1)
    return daemon


def to_frames(data):
    return list(struct.iter_unpack("<hh", data))


def read_exactly(pipe, size):
    data = b""
    while len(data) < size:
        assert select.select([pipe], [], [], 20)[0], "the encoder gets nothing"
        piece = os.read(pipe, size - len(data))
        assert piece, "the pipe ended"
        data += piece
    return data


class Encoder:
    """Reads the pipe until it ends, and notes when each piece came."""

    def __init__(self):
        self.data, self.arrivals = bytearray(), []
        self.pipe = os.open("station/air.pcm", os.O_RDONLY)
        self.thread = threading.Thread(target=self.read, daemon=True)
        self.thread.start()

    def read(self):
        while piece := os.read(self.pipe, 65536):
            self.data += piece
            self.arrivals.append((time.time(), len(self.data) // 4))

    def finish(self):
        self.thread.join(30)
        assert not self.thread.is_alive(), "the pipe didn't end"
        return to_frames(self.data)

    def first_frame_time(self):
        """A busy machine can only make a piece late, so the earliest one is the best guide."""
        return min(at - frames / RATE for at, frames in self.arrivals)


def heard_until(last, daemon, encoder, decimals=1, seconds=30):
    """Stops the daemon once that item has ended. Returns each stretch's mark, and its size in seconds."""
    wait_for_log(f"end     {last} ", seconds=seconds)
    daemon.terminate()
    return [(mark, round(size / RATE, decimals)) for mark, _, size in stretches(encoder.finish())]


def without_filler(heard):
    return [(mark, size) for mark, size in heard if mark != FILLER[0]]


def without_filler_at_the_ends(heard):
    audio = [at for at, (mark, _) in enumerate(heard) if mark != FILLER[0]]
    return heard[audio[0]:audio[-1] + 1]


Answer = collections.namedtuple("Answer", "code out err")


def playout(command, *args):
    """Runs a command on the station's folder."""
    done = subprocess.run([PROGRAM, command, "station", *args], capture_output=True, text=True)
    return Answer(done.returncode, done.stdout, done.stderr)


def status():
    return playout("status").out


def hang_calls(calls, path, *targets, messages="strace.log"):
    """Holds up the system calls that name `path`, until the strace that's returned is killed."""
    if not shutil.which("strace"):
        print("skipped: this needs strace")
        sys.exit()
    with open(messages, "w") as file:
        hang = subprocess.Popen(["strace", *targets, "-P", path, "-e", f"inject={calls}:delay_enter=60s"], stderr=file)
    atexit.register(hang.kill)
    wait_for("strace", lambda: hang.poll() is not None or "attached" in open(messages).read())
    if hang.poll() is not None:
        print("skipped: strace can't attach here")
        sys.exit()
    return hang


def count_lines(name):
    return len(open(f"station/{name}").readlines())


def in_new_folder(case):
    """Runs a case at once, in a folder of its own."""
    os.mkdir(case.__name__)
    os.chdir(case.__name__)
    case()
    os.chdir("..")


def side_by_side(*cases):
    """Runs the cases at the same time, each in a folder of its own. A case is a function and its arguments."""
    def run(folder, case, *args):
        os.mkdir(folder)
        os.chdir(folder)
        try:
            case(*args)
        finally:
            atexit._run_exitfuncs()  # A forked process doesn't, and they stop its daemon.

    fork = multiprocessing.get_context("fork")
    runs = [fork.Process(target=run, args=(str(number), *case)) for number, case in enumerate(cases)]
    for process in runs:
        process.start()
    for process in runs:
        process.join()
    assert all(process.exitcode == 0 for process in runs)
