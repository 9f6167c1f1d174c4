#!/usr/bin/env python3
"""Sends files without a pause while the built program runs rounds, and checks their order."""
import json
import os
import subprocess
import time

PROGRAM = os.environ["PROGRAM"]
FILES = 20_000
PER_FOLDER = 3_000

# The folders are there from the start, since in a new one, files of one clock tick have no order.
for folder in range(FILES // PER_FOLDER + 1):
    os.makedirs(f"office/spool/1/{folder}")

ids = [f"p{n:05}" for n in range(FILES)]

# With no room everything is held, and status lists the holds in the order of their turns.
command = [PROGRAM, "watch", "office", "--cap", "0", "--gather", "20ms"]
with open("log", "w") as log:
    watcher = subprocess.Popen(command, stderr=log)


def wait_for_log(text):
    deadline = time.monotonic() + 50
    while text not in open("log").read():
        assert watcher.poll() is None and time.monotonic() < deadline, f"the log lacks {text}"
        time.sleep(0.1)


try:
    wait_for_log("info: round")
    for n, payment_id in enumerate(ids):
        with open(f"office/spool/1/{n // PER_FOLDER}/{payment_id}", "x") as file:
            json.dump({"id": payment_id, "payee": "Ann", "amount": 1}, file)
    wait_for_log(f"held={FILES} ")
finally:
    watcher.kill()
    watcher.wait()

status = subprocess.run([PROGRAM, "status", "office"], check=True, capture_output=True, text=True)
held = [line.split()[3] for line in status.stdout.splitlines()[2:]]
assert sorted(held) == ids, "a payment was lost"
passed = [(first, second) for first, second in zip(held, held[1:]) if first > second]
assert not passed, f"these went out of turn: {passed[:5]}"
