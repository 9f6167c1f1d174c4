#!/usr/bin/env python3
"""Tries reserves on the built program: many at once, operators racing kills, and the real clock."""
import json
import os
import random
import subprocess
import time
from concurrent.futures import ThreadPoolExecutor

PROGRAM = os.environ["PROGRAM"]
OPERATORS = 40
DAILY = 1_000
PAYMENTS = 10_000
CAP = OPERATORS * 10 + DAILY + 25


def payout(*arguments):
    return subprocess.run([PROGRAM, *arguments], check=True, capture_output=True, text=True).stdout


def set_clock(seconds_to_noon):
    """Picks a time zone in which noon is that near, and returns when it comes."""
    noon = int(time.time()) + seconds_to_noon
    behind = noon % 86_400 - 43_200
    minutes, seconds = divmod(abs(behind), 60)
    os.environ["TZ"] = f"NOON{'-' if behind < 0 else ''}{minutes // 60}:{minutes % 60:02}:{seconds:02}"
    return noon


def send(office, payment_id, amount):
    os.makedirs(f"{office}/spool/9999", exist_ok=True)
    with open(f"{office}/spool/9999/{payment_id}", "x") as file:
        json.dump({"id": payment_id, "payee": "Ann", "amount": amount}, file)


def paid_count(office):
    return sum(not name.startswith(".") for name in os.listdir(f"{office}/outbox"))


def start_watch(office, *options):
    return subprocess.Popen([PROGRAM, "watch", office, *options], stderr=subprocess.DEVNULL)


def operate(priority):
    for amount in [500, 0, 10]:
        time.sleep(random.uniform(0, 0.1))
        payout("reserve", "office", f"{priority}={amount}")


# Each operator's last change counts, however they and the kills fall.
set_clock(0)
options = ["--cap", str(CAP)] + [f"--reserve={OPERATORS + n}=1" for n in range(DAILY)]
payout("round", "office", *options)
with ThreadPoolExecutor(8) as pool:
    operators = [pool.submit(operate, priority) for priority in range(OPERATORS)]
    while not all(operator.done() for operator in operators):
        watcher = start_watch("office", *options)
        time.sleep(random.uniform(0, 0.08))
        watcher.kill()
        assert watcher.wait() == -9, "the program had stopped by itself"
    for operator in operators:
        operator.result()

for n in range(PAYMENTS):
    send("office", f"p{n}", 1)
payout("round", "office", *options)
status = payout("status", "office")
assert paid_count("office") == 25 and status.count("behind a reserve") == PAYMENTS - 25
assert status.count("kept 10.00") == OPERATORS and status.count("kept 1.00") == DAILY

# A hold goes at the reserve's time and no sooner, though nothing arrives.
noon = set_clock(4)
send("timed", "a", 500)
os.makedirs("timed/outbox")
watcher = start_watch("timed", "--cap", "1000", "--reserve", "1=800@12:00")
try:
    while paid_count("timed") == 0:
        assert time.time() < noon + 30, "no round ran at the reserve's time"
        time.sleep(0.05)
    assert time.time() >= noon, "the reserve ended early"
finally:
    watcher.kill()
    watcher.wait()
