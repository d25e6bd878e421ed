#!/usr/bin/env python3
"""Real players that write odd sizes, hang, trickle and die, with the news due in the middle."""
import os
import time
from harness import *

for name, mark, seconds in [("odd", 1000, 2), ("dies", 2000, 1), ("hangs", 3000, 2.5), ("news", 4000, 1)]:
    record(name, mark, seconds)
record("talk", 5000, 10)
with open("station/hangs.sh", "w") as script:
    script.write("""
        trap '' TERM
        echo $$ > player.pid
        (setsid sh -c 'echo $$ > orphan.pid; exec sleep 120' &)
        cat hangs; printf x
        sleep 120
    """)

# The talk starts 11.5 s in, so the news interrupts it.
start = int(time.time()) + 4
write_schedule(
    f"{stamp(start)} 3s odd test $PLAYOUT_RATE = 48000 && dd if=odd bs=333 && printf abc",
    "keep 1h dies head -c 200000 /dev/zero >&2; cat dies; printf a; printf '\\noh no\\n' >&2; exit 3",
    "keep 1h hangs exec sh hangs.sh",
    "keep 10s talk cat talk",
    "expendable 1m song cat odd",
    f"{stamp(start + 17)} 1s news cat news",
    "keep 1h trickles echo $$ > trickle.pid; while printf abcde; do sleep 0.01; done",
    "keep 1h missing ./no-such-player",
)
os.environ["CDPATH"] = "."  # This makes cd print the folder, which mustn't get into the audio.
daemon = start_daemon("--patience", "4s")
encoder = Encoder()

wait_for("the player that hangs", lambda: is_running("player.pid") and is_running("orphan.pid"))
wait_for_log("end     hangs aired 2.5s of 1h0m0s: its player didn't recover")
wait_for("its processes to stop", lambda: not is_running("player.pid") and not is_running("orphan.pid"))
wait_for_log("end     trickles aired 0s of 1h0m0s: its player didn't recover")
wait_for_log("retry   missing its player failed: exit code 127")
wait_for_log("end     missing aired 0s of 1h0m0s: its player didn't recover")
assert not is_running("trickle.pid")
daemon.terminate()
frames = encoder.finish()

assert "end     odd aired 2s of 3s: complete" in log(), log()
assert "end     dies aired 1s of 1h0m0s: its player died: exit code 3, after saying: oh no" in log(), log()
assert "cut     song aired 0s of 1m0s: it's expendable" in log(), log()
assert "end     talk aired 10s of 10s: complete" in log(), log()

heard = stretches(frames)
filler = FILLER[0]
assert [mark for mark, _, _ in heard] == [filler, 1000, 2000, filler, 3000, filler, 5000, 4000, 5000, filler], heard

# A split sample would garble all that follows it. Only the fades are left out of the stretches.
assert len(frames) - sum(size for _, _, size in heard) < 1.7 * RATE, heard

# Each stretch is found once its 10 ms blend is over.
(_, first_at, _), (_, news_at, _) = heard[1], heard[7]
assert news_at - first_at == 17 * RATE, heard
assert abs(encoder.first_frame_time() + news_at / RATE - (start + 17)) < 0.05
