#!/usr/bin/env python3
"""Kills the built program again and again, while three senders, an operator and a bank use it."""
import json
import os
import random
import threading
import time

from support import kill, listed, payout, send, start

CAP = 20_000
PER_SENDER = 300
SENDERS = ["north", "south", "west"]

amounts = {f"{sender}-{n}": n % 97 + 1 for sender in SENDERS for n in range(PER_SENDER)}
orders = []


def send_all(sender):
    for n in range(PER_SENDER):
        payment_id = f"{sender}-{n}"
        for name in [f"{n}", f"{n}-again"] if n % 10 == 0 else [f"{n}"]:
            send(f"{n % 3 + 1}/{sender}", payment_id, amounts[payment_id], name=name)
        time.sleep(0.01)


def collect():
    for name in sorted(os.listdir("office/outbox")):
        if not name.startswith("."):
            with open(f"office/outbox/{name}") as file:
                orders.append(json.load(file))
            os.remove(f"office/outbox/{name}")


payout("round", "office", "--cap", str(CAP))
senders = [threading.Thread(target=send_all, args=[sender]) for sender in SENDERS]
for thread in senders:
    thread.start()

while any(thread.is_alive() for thread in senders):
    watcher = start("watch", "office", "--cap", str(CAP), "--gather", "5ms")
    try:
        payout("cap", "office", str(random.choice([0, CAP // 2, CAP])))
        time.sleep(random.uniform(0, 0.08))
        collect()
    finally:
        kill(watcher)

payout("cap", "office", str(CAP))
payout("round", "office", "--cap", str(CAP))
collect()

paid = [order["id"] for order in orders]
held = listed("held")
room = CAP - sum(order["amount"] for order in orders)
assert sorted(paid + held) == sorted(amounts), "a payment was lost or paid twice"
assert 0 <= room < min(amounts[payment_id] for payment_id in held)
assert sorted(order["release"] for order in orders) == list(range(1, len(orders) + 1))
assert os.listdir("office/rejected") == []
