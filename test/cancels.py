#!/usr/bin/env python3
"""Has operators cancel holds on the built program, racing each other, releases and kills."""
import json
import os
import random
import subprocess
import time
from concurrent.futures import ThreadPoolExecutor

PROGRAM = os.environ["PROGRAM"]
HOLDS = 3_000
TRIED = 100

# It's about noon in this time zone, so the day can't end during the test.
os.environ["TZ"] = f"NOON{time.gmtime().tm_hour - 12}"


def payout(*arguments):
    return subprocess.run([PROGRAM, *arguments], check=True, capture_output=True, text=True).stdout


def send(payment_id, amount, size=0):
    instruction = {"id": payment_id, "payee": "Ann", "amount": amount, "reference": ""}
    instruction["reference"] = "x" * (size - len(json.dumps(instruction)))
    with open(f"office/spool/1/{payment_id}", "x") as file:
        json.dump(instruction, file)


def cancel(payment_id):
    result = subprocess.run([PROGRAM, "cancel", "office", payment_id], capture_output=True, text=True)
    if result.returncode == 0:
        assert result.stdout == f"canceled {payment_id}, 1.00 to Ann\n"
    else:
        assert result.returncode == 1 and "nothing is held" in result.stderr, result.stderr
    return result.returncode == 0


def listed(state):
    rows = [line.split() for line in payout("status", "office", "--all").splitlines()]
    return [row[3] for row in rows if row[0] == state]


os.makedirs("office/spool/1")
ids = [f"p{n:04}" for n in range(HOLDS)]
for payment_id in ids:
    send(payment_id, 1)
send("largest", 1, size=1 << 20)
payout("round", "office", "--cap", "0")
assert cancel("largest")

# Two operators try each id, while ever higher caps release the same holds.
tries = random.sample(ids[:TRIED] * 2, TRIED * 2)
cap = 0
with ThreadPoolExecutor(4) as pool:
    results = [pool.submit(cancel, payment_id) for payment_id in tries]
    while not all(result.done() for result in results):
        cap = min(cap + 1, TRIED // 2)
        command = [PROGRAM, "watch", "office", "--cap", str(cap)]
        watcher = subprocess.Popen(command, stderr=subprocess.DEVNULL)
        time.sleep(random.uniform(0, 0.15))
        watcher.kill()
        assert watcher.wait() == -9, "the program had stopped by itself"
    confirmed = [payment_id for payment_id, result in zip(tries, results) if result.result()]

# Sending a canceled instruction again doesn't bring it back.
for payment_id in set(confirmed):
    send(payment_id, 1)
payout("round", "office", "--cap", str(TRIED // 2))
paid = [json.load(open(f"office/outbox/{name}"))["id"] for name in os.listdir("office/outbox")]
assert sorted(listed("canceled")) == sorted(["largest"] + confirmed)
assert sorted(paid + confirmed + listed("held")) == ids, "a payment has no state, or two"
assert len(paid) == TRIED // 2 and len(confirmed) >= TRIED // 2
assert set(ids[:TRIED]) <= set(paid + confirmed), "a hold's cancel was refused"
