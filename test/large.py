#!/usr/bin/env python3
"""Drops more files than inotify's queue holds, and the largest file, on the built program."""
import json
import os
import signal
import subprocess
import time

PROGRAM = os.environ["PROGRAM"]
FILES = 30_000
CAP = 2_000

# It's about noon in this time zone, so the day can't end during the test.
os.environ["TZ"] = f"NOON{time.gmtime().tm_hour - 12}"


def send(priority, payment_id, size=0):
    instruction = {"id": payment_id, "payee": "Ann", "amount": 1, "reference": ""}
    instruction["reference"] = "x" * (size - len(json.dumps(instruction)))
    with open(f"office/spool/{priority}/{payment_id}", "w") as file:
        json.dump(instruction, file)


def next_round(watcher):
    return next(line for line in watcher.stderr if line.startswith("info: round"))


for priority in [1, 2]:
    os.makedirs(f"office/spool/{priority}")

command = [PROGRAM, "watch", "office", "--cap", str(CAP), "--gather", "0s"]
watcher = subprocess.Popen(command, stderr=subprocess.PIPE, text=True)
try:
    next_round(watcher)
    watcher.send_signal(signal.SIGSTOP)
    for n in range(FILES):
        send(2, f"p{n:05}")
    send(1, "largest", size=1 << 20)
    send(1, "too-large", size=(1 << 20) + 1)
    watcher.send_signal(signal.SIGCONT)
    assert f"released={CAP} held={FILES + 1 - CAP} " in next_round(watcher)
    watcher.terminate()
    watcher.communicate()
finally:
    watcher.kill()

subprocess.run([PROGRAM, "round", "office", "--cap", str(CAP)], check=True)
paid = [json.load(open(f"office/outbox/{name}"))["id"] for name in sorted(os.listdir("office/outbox"))]
assert paid == ["largest"] + [f"p{n:05}" for n in range(CAP - 1)]
assert [name.split("-", 2)[2] for name in os.listdir("office/rejected")] == ["too-large"]
