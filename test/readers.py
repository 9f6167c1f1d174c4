#!/usr/bin/env python3
"""Has a reader move or remove the real outbox while the built program is delivering."""
import glob
import os
import re
import shutil
import signal
import time

from support import paid, run, send, start

IDS = [f"p{n:03}" for n in range(500)]


def run_round(office):
    return run("round", office, "--cap", "1000")


def stop_in_delivery(office, command):
    """Returns the program, stopped when some payments have appeared and some haven't."""
    for _ in range(20):
        shutil.rmtree(office, ignore_errors=True)
        for payment_id in IDS:
            send(1, payment_id, office=office)
        process = start(command, office, "--cap", "1000")
        while not os.path.exists(f"{office}/outbox/000000000001.json"):
            assert process.poll() in (None, 0)
        process.send_signal(signal.SIGSTOP)
        time.sleep(0.2)
        if len(paid(f"{office}/outbox")) < len(IDS):
            return process
        process.kill()
        process.wait()
    raise AssertionError("the delivery was always too quick to stop")


for command in ["round", "watch"]:
    for is_moved in [True, False]:
        for is_killed in [False, True]:
            office = f"{command}-{is_moved}-{is_killed}"
            process = stop_in_delivery(office, command)
            try:
                taken = []
                if is_moved:
                    os.rename(f"{office}/outbox", f"{office}/batch")
                else:
                    taken = paid(f"{office}/outbox")
                    shutil.rmtree(f"{office}/outbox")
                os.mkdir(f"{office}/outbox")  # This often has the removed one's inode.

                if not is_killed:
                    process.send_signal(signal.SIGCONT)
                    if command == "watch":
                        process.terminate()  # It finishes its round first.
                    assert process.wait(60) == (0 if command == "round" else -signal.SIGTERM)
            finally:
                process.kill()
                process.wait()

            taken += paid(f"{office}/batch")
            if is_killed:
                for _ in range(2):
                    result = run_round(office)
                    doubts = re.findall(r'in doubt id="(\w+)" amount=1.00 file="(.*)"', result.stderr)
                    assert result.returncode == 1 and [each for each, _ in doubts] == IDS
                for payment_id, name in doubts:
                    settled = name.replace(".doubt", ".sent" if payment_id in taken else ".json")
                    os.rename(f"{office}/{name}", f"{office}/{settled}")

            assert run_round(office).returncode == 0
            assert taken + paid(f"{office}/outbox") == IDS, f"{office} lost or repeated a payment"
            assert not glob.glob(f"{office}/outbox/.*") and not os.listdir(f"{office}/staging")
            assert is_killed or not glob.glob(f"{office}/batch/.*")
