#!/usr/bin/env python3
"""Tries reserves on the built program: many at once, operators racing kills, and the real clock."""
import random
import time
from concurrent.futures import ThreadPoolExecutor

from support import kill, paid, payout, send, set_noon, start

OPERATORS = 40
DAILY = 1_000
PAYMENTS = 10_000
CAP = OPERATORS * 10 + DAILY + 25


def operate(priority):
    for amount in [500, 0, 10]:
        time.sleep(random.uniform(0, 0.1))
        payout("reserve", "office", f"{priority}={amount}")


# Each operator's last change counts, however they and the kills fall.
options = ["--cap", str(CAP)] + [f"--reserve={OPERATORS + n}=1" for n in range(DAILY)]
payout("round", "office", *options)
with ThreadPoolExecutor(8) as pool:
    operators = [pool.submit(operate, priority) for priority in range(OPERATORS)]
    while not all(operator.done() for operator in operators):
        watcher = start("watch", "office", *options)
        time.sleep(random.uniform(0, 0.08))
        kill(watcher)
    for operator in operators:
        operator.result()

for n in range(PAYMENTS):
    send(9999, f"p{n}")
payout("round", "office", *options)
status = payout("status", "office")
assert len(paid()) == 25 and status.count("behind a reserve") == PAYMENTS - 25
assert status.count("kept 10.00") == OPERATORS and status.count("kept 1.00") == DAILY

# A hold goes at the reserve's time and no sooner, though nothing arrives.
noon = set_noon(4)
send(9999, "a", 500, office="timed")
watcher = start("watch", "timed", "--cap", "1000", "--reserve", "1=800@12:00")
try:
    while not paid("timed/outbox"):
        assert time.time() < noon + 30, "no round ran at the reserve's time"
        time.sleep(0.05)
    assert time.time() >= noon, "the reserve ended early"
finally:
    watcher.kill()
    watcher.wait()
