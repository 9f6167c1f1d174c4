#!/usr/bin/env python3
"""Kills the built program again and again, while three senders, an operator and a bank use it."""
import json
import os
import random
import subprocess
import threading
import time

PROGRAM = os.environ["PROGRAM"]
CAP = 20_000
PER_SENDER = 300
SENDERS = ["north", "south", "west"]

# It's about noon in this time zone, so the day can't end during the test.
os.environ["TZ"] = f"NOON{time.gmtime().tm_hour - 12}"

amounts = {f"{sender}-{n}": n % 97 + 1 for sender in SENDERS for n in range(PER_SENDER)}
orders = []


def payout(*arguments):
    return subprocess.run([PROGRAM, *arguments], check=True, capture_output=True, text=True).stdout


def send(sender):
    for n in range(PER_SENDER):
        payment_id = f"{sender}-{n}"
        folder = f"office/spool/{n % 3 + 1}/{sender}"
        os.makedirs(folder, exist_ok=True)
        for name in [f"{n}", f"{n}-again"] if n % 10 == 0 else [f"{n}"]:
            with open(f"{folder}/{name}", "x") as file:
                json.dump({"id": payment_id, "payee": "Ann", "amount": amounts[payment_id]}, file)
        time.sleep(0.01)


def collect():
    for name in sorted(os.listdir("office/outbox")):
        if not name.startswith("."):
            with open(f"office/outbox/{name}") as file:
                orders.append(json.load(file))
            os.remove(f"office/outbox/{name}")


payout("round", "office", "--cap", str(CAP))
senders = [threading.Thread(target=send, args=[sender]) for sender in SENDERS]
for thread in senders:
    thread.start()

while any(thread.is_alive() for thread in senders):
    command = [PROGRAM, "watch", "office", "--cap", str(CAP), "--gather", "5ms"]
    watcher = subprocess.Popen(command, stderr=subprocess.DEVNULL)
    try:
        payout("cap", "office", str(random.choice([0, CAP // 2, CAP])))
        time.sleep(random.uniform(0, 0.08))
        collect()
    finally:
        watcher.kill()
    assert watcher.wait() == -9, "the program had stopped by itself"

payout("cap", "office", str(CAP))
payout("round", "office", "--cap", str(CAP))
collect()

paid = [order["id"] for order in orders]
held = [line.split()[3] for line in payout("status", "office").splitlines()[2:]]
room = CAP - sum(order["amount"] for order in orders)
assert sorted(paid + held) == sorted(amounts), "a payment was lost or paid twice"
assert 0 <= room < min(amounts[payment_id] for payment_id in held)
assert sorted(order["release"] for order in orders) == list(range(1, len(orders) + 1))
assert os.listdir("office/rejected") == []
