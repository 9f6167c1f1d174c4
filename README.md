# payout

Releases payments from a spool tree by priority, under a daily cap. A payment that doesn't fit is
held until it does, and those behind it still go. It runs on Linux.

    stet build -o payout

    mkdir -p office/spool/1 office/spool/2
    echo '{"id":"rent","payee":"Ann","amount":700}' > office/spool/1/rent.json
    echo '{"id":"van","payee":"Bo","amount":400,"reference":"May"}' > office/spool/2/van.json
    echo '{"id":"ink","payee":"Cy","amount":19.99}' > office/spool/2/ink.json

    ./payout round office --cap 1000    # releases rent and ink, and holds van
    ./payout status office              # shows the room and the holds, or with --all everything
    ./payout cap office 1200            # changes the cap for the rest of today
    ./payout watch office --cap 1000    # releases van, and keeps running until Ctrl-C

`watch` runs a round when it starts, 5 seconds after a file arrives (`--gather`), when the cap is
changed, and at local midnight. Each round is logged to standard error. If the disk fails, it exits
with 1, so run it under a supervisor. The next start carries on from where it stopped.

## The office's folder
All of it has to be on one local file system.

| Folder | What's there |
|-|-|
| spool/N/ | New instructions of priority N, at any depth. A lower number goes first. |
| outbox/ | A JSON file for each release, numbered in order, with its instruction, priority and day. |
| rejected/ | The malformed files. The log and `status --all` say what's wrong with each. |
| journal/ | Every release, hold and change of cap. It's the only record of the holds, so keep it. |
| intake/, staging/ | A round's work in progress. Leave them alone, even after a crash. |

**Senders** give each payment an `id` that's never used for another, a `payee`, a positive `amount`
in whole cents, and optionally a `reference`. It's safe to send a file again. A name that begins
with a dot is ignored, so write under one and then rename.

**The outbox's reader** has to ignore names that begin with a dot. To pay a file just once, it
should move the file out and sync the outbox before it pays.

## What's proved
Of the ledger, which every decision goes through before it's journaled:
- A release never takes the sum of its day's releases past the cap that's then in force.
- No id is released twice, a release is never undone, and no payment is both held and released.
- A hold lasts until that same payment is released.
- An operator's cap lasts until it's changed again or the day ends, and a day is never reopened.

Of a round's plan:
- Each payment that it's given gets one turn, by priority and then by arrival number.
- A payment is held exactly if it's more than the room that the earlier turns left.

That the ledger accepts each decision is checked at run time, as it is when the journal is replayed.

## What's only tested
Everything to do with files and time: reading and rejecting instructions, the order of arrival, which
day it is, passing the holds, arrivals and room to the plan, syncing the journal before the outbox,
and delivering each release once. The tests compare the whole program with a model of the spec, and
simulate kills, power cuts and disk failures throughout a round. The scripts in test/ use real
files and kills, with several senders at once.
