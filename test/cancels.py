#!/usr/bin/env python3
"""Has operators cancel holds on the built program, racing each other, releases and kills."""
import os
import random
import time
from concurrent.futures import ThreadPoolExecutor

from support import kill, listed, paid, payout, run, send, start

HOLDS = 3_000
TRIED = 100


def cancel(payment_id):
    result = run("cancel", "office", payment_id)
    if result.returncode == 0:
        assert result.stdout == f"canceled {payment_id}, 1.00 to Ann\n"
    else:
        assert result.returncode == 1 and "nothing is held" in result.stderr, result.stderr
    return result.returncode == 0


ids = [f"p{n:04}" for n in range(HOLDS)]
for payment_id in ids:
    send(1, payment_id, reference="")
send(1, "largest", size=1 << 20)
payout("round", "office", "--cap", "0")
assert cancel("largest")

# Two operators try each id, while ever higher caps release the same holds.
tries = random.sample(ids[:TRIED] * 2, TRIED * 2)
cap = 0
with ThreadPoolExecutor(4) as pool:
    results = [pool.submit(cancel, payment_id) for payment_id in tries]
    while not all(result.done() for result in results):
        cap = min(cap + 1, TRIED // 2)
        watcher = start("watch", "office", "--cap", str(cap))
        time.sleep(random.uniform(0, 0.15))
        kill(watcher)
    confirmed = [payment_id for payment_id, result in zip(tries, results) if result.result()]

# Sending a canceled instruction again doesn't bring it back.
for payment_id in set(confirmed):
    send(1, payment_id, reference="")
payout("round", "office", "--cap", str(TRIED // 2))
sent = paid()
assert len(os.listdir("office/outbox")) == len(sent), "a hidden file was left"
assert sorted(listed("canceled")) == sorted(["largest"] + confirmed)
assert sorted(sent + confirmed + listed("held")) == ids, "a payment has no state, or two"
assert len(sent) == TRIED // 2 and len(confirmed) >= TRIED // 2
assert set(ids[:TRIED]) <= set(sent + confirmed), "a hold's cancel was refused"
