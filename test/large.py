#!/usr/bin/env python3
"""Drops more files than inotify's queue holds, and the largest file, on the built program."""
import os
import signal
import subprocess

from support import paid, payout, send, start

FILES = 30_000
CAP = 2_000


def next_round(watcher):
    return next(line for line in watcher.stderr if line.startswith("info: round"))


for priority in [1, 2]:
    os.makedirs(f"office/spool/{priority}")

watcher = start("watch", "office", "--cap", str(CAP), "--gather", "0s", log=subprocess.PIPE)
try:
    next_round(watcher)
    watcher.send_signal(signal.SIGSTOP)
    for n in range(FILES):
        send(2, f"p{n:05}", reference="")
    send(1, "largest", size=1 << 20)
    send(1, "too-large", size=(1 << 20) + 1)
    watcher.send_signal(signal.SIGCONT)
    assert f"released={CAP} held={FILES + 1 - CAP} " in next_round(watcher)
    watcher.terminate()
    watcher.communicate()
finally:
    watcher.kill()

payout("round", "office", "--cap", str(CAP))
assert len(os.listdir("office/outbox")) == CAP
assert paid() == ["largest"] + [f"p{n:05}" for n in range(CAP - 1)]
assert [name.split("-", 2)[2] for name in os.listdir("office/rejected")] == ["too-large"]
