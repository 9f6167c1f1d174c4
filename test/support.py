"""What the scripts share. Importing it puts the program in a time zone where it's about noon."""
import glob
import json
import os
import subprocess
import time

PROGRAM = os.environ["PROGRAM"]


def set_noon(seconds_from_now):
    """Picks a time zone in which noon is that near, and returns when it comes."""
    noon = int(time.time()) + seconds_from_now
    behind = noon % 86_400 - 43_200
    minutes, seconds = divmod(abs(behind), 60)
    os.environ["TZ"] = f"NOON{'-' if behind < 0 else ''}{minutes // 60}:{minutes % 60:02}:{seconds:02}"
    return noon


set_noon(0)  # So the day can't end during a test.


def run(*arguments):
    return subprocess.run([PROGRAM, *arguments], capture_output=True, text=True)


def payout(*arguments):
    """Runs a command that has to succeed, and returns what it prints."""
    result = run(*arguments)
    assert result.returncode == 0, result.stderr
    return result.stdout


def start(*arguments, log=subprocess.DEVNULL):
    return subprocess.Popen([PROGRAM, *arguments], stderr=log, text=True)


def kill(process):
    process.kill()
    assert process.wait() == -9, "the program had stopped by itself"


def instruction(payment_id, amount=1, size=None, **extra):
    """With a size, it's given a reference that makes it that many bytes long."""
    fields = {"id": payment_id, "payee": "Ann", "amount": amount, **extra}
    if size is not None:
        fields["reference"] = ""
        fields["reference"] = "x" * (size - len(json.dumps(fields)))
    return json.dumps(fields)


def send(folder, payment_id, amount=1, size=None, name=None, office="office", **extra):
    """Drops a payment in a folder of the spool, as a file that's named for its id by default."""
    os.makedirs(f"{office}/spool/{folder}", exist_ok=True)
    with open(f"{office}/spool/{folder}/{name or payment_id}", "x") as file:
        file.write(instruction(payment_id, amount, size, **extra))


def paid(outbox="office/outbox"):
    """The ids in an outbox, in order. Like its reader, this leaves hidden files alone."""
    return [json.load(open(path))["id"] for path in sorted(glob.glob(f"{outbox}/*"))]


def listed(state):
    """The ids that `status --all` has in this state, in its order."""
    rows = [line.split() for line in payout("status", "office", "--all").splitlines()]
    return [row[3] for row in rows if row[0] == state]
