#!/usr/bin/env python3
"""Sends files without a pause while the built program runs rounds, and checks their order."""
import os
import time

from support import listed, send, start

FILES = 20_000
PER_FOLDER = 3_000

# The folders are there from the start, since in a new one, files of one clock tick have no order.
for folder in range(FILES // PER_FOLDER + 1):
    os.makedirs(f"office/spool/1/{folder}")

ids = [f"p{n:05}" for n in range(FILES)]

# With no room everything is held, and status lists the holds in the order of their turns.
with open("log", "w") as log:
    watcher = start("watch", "office", "--cap", "0", "--gather", "20ms", log=log)


def wait_for_log(text):
    deadline = time.monotonic() + 50
    while text not in open("log").read():
        assert watcher.poll() is None and time.monotonic() < deadline, f"the log lacks {text}"
        time.sleep(0.1)


try:
    wait_for_log("info: round")
    for n, payment_id in enumerate(ids):
        send(f"1/{n // PER_FOLDER}", payment_id)
    wait_for_log(f"held={FILES} ")
finally:
    watcher.kill()
    watcher.wait()

held = listed("held")
assert sorted(held) == ids, "a payment was lost"
passed = [(first, second) for first, second in zip(held, held[1:]) if first > second]
assert not passed, f"these went out of turn: {passed[:5]}"
