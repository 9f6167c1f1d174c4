#!/usr/bin/env python3
"""Tries the built program with real files, inotify and signals."""
import os
import signal
import time

from support import instruction, paid, payout, run, send, start


def wait_for_paid(ids):
    deadline = time.monotonic() + 20
    while paid() != ids.split():
        assert time.monotonic() < deadline, f"expected {ids} in the outbox, but got {paid()}"
        time.sleep(0.1)


send(2, "a", 60)
send(1, "b", 50)
send(3, "c", 50)
os.mkfifo("office/spool/1/pipe")
with open(b"office/spool/1/not\xffutf8", "x") as file:
    file.write("nonsense\n")
payout("round", "office", "--cap", "100")
wait_for_paid("b c")
assert len(os.listdir("office/rejected")) == 2

watcher = start("watch", "office", "--cap", "100", "--gather", "100ms", log=None)
try:
    payout("cap", "office", "1000")
    wait_for_paid("b c a")
    assert run("round", "office", "--cap", "100").returncode == 1, "a second copy ran"

    # These arrive within a tick of the clock, so only the watch knows their order.
    for payment_id in ["z", "y", "x"]:
        send(1, payment_id)
    wait_for_paid("b c a z y x")

    # A half-written file is left alone while a round takes one from a new folder.
    with open("office/spool/1/slow", "x") as file:
        file.write(instruction("slow")[:14])
        file.flush()
        send("7/new/deep", "d")
        wait_for_paid("b c a z y x d")
        file.write(instruction("slow")[14:])
    wait_for_paid("b c a z y x d slow")

    with open("elsewhere", "x") as file:
        file.write(instruction("linked"))
    os.link("elsewhere", "office/spool/1/linked")
    wait_for_paid("b c a z y x d slow linked")

    # A file in a folder that was made while the watch was stopped doesn't get the folder's place.
    watcher.send_signal(signal.SIGSTOP)
    os.mkdir("office/spool/1/today")
    send(1, "first")
    time.sleep(0.1)
    send("1/today", "second")
    watcher.send_signal(signal.SIGCONT)
    wait_for_paid("b c a z y x d slow linked first second")

    watcher.terminate()
    assert watcher.wait(60) == -signal.SIGTERM
finally:
    watcher.kill()
    watcher.wait()

assert "cap 1000.00, released 168.00, room 832.00" in payout("status", "office")
