# payout

A payments office can send out only so much money in a day. `payout` is a Linux program that decides
which payments go. Other systems drop payment instructions as files into a *spool*, which has a
folder for each priority. In each *round*, the program releases them to an *outbox* by priority, and
then by arrival, while the day's *cap* has room for them. A payment that doesn't fit is *held* until
it does, even on a later day, and those behind it still go. The program records all of this in a
*journal*, so that a crash neither pays anyone twice nor loses a hold.

## A first round
Build the program, and send three payments to an *office*, which is the folder that it works in.

    stet build -o payout

    mkdir -p office/spool/1 office/spool/2 office/spool/3
    echo '{"id":"rent","payee":"Ann","amount":700}' > office/spool/1/rent.json
    echo '{"id":"van","payee":"Bo","amount":400,"reference":"May"}' > office/spool/2/van.json
    echo '{"id":"ink","payee":"Cy","amount":19.99}' > office/spool/3/ink.json

Run a round under a cap of 1000. It logs what it does to standard error, with today's date.

    $ ./payout round office --cap 1000
    journal: journal wasn't in office/journal, so a new empty one was created there
    info: released id="rent" amount=700.00 priority=1
    info: held id="van" amount=400.00 priority=2
    info: released id="ink" amount=19.99 priority=3
    info: round day="2027-01-07" released=2 held=1 cap=1000.00 room=280.01

The outbox now has a numbered file for each release, and `status` shows the hold.

    $ ls office/outbox
    000000000001.json  000000000002.json
    $ cat office/outbox/*
    {"release":1,"day":"2027-01-07","priority":1,"id":"rent","payee":"Ann","amount":700.00}
    {"release":2,"day":"2027-01-07","priority":3,"id":"ink","payee":"Cy","amount":19.99}
    $ ./payout status office
    2027-01-07: cap 1000.00, released 719.99, room 280.01
    STATE  PRIORITY  AMOUNT  ID OR FILE
    held          2  400.00  van

The hold would go tomorrow. To send it today, raise today's cap and run another round.

    $ ./payout cap office 1200
    the cap is 1200.00 for the rest of the day
    $ ./payout round office --cap 1000
    info: the cap is changed for the rest of the day cap=1200.00
    info: released id="van" amount=400.00 priority=2
    info: round day="2027-01-07" released=1 held=0 cap=1200.00 room=80.01

## Daily use
Leave `watch` running, and it runs the rounds for you until it's stopped by Ctrl-C or SIGTERM.

    ./payout watch office --cap 1000

It runs a round when it starts, 5 seconds after a file arrives (`--gather`), when the cap or a
reserve is changed, at a reserve's time, and at local midnight. If the disk fails, it exits with 1,
so run it under a supervisor. Only one `watch` or `round` can run in an office at a time.

The other commands work whether or not `watch` is running. `status` shows the room and the holds as
of the last round, less any that have been canceled since. `status --all` also lists what's been
released, canceled and rejected. `cap` raises or lowers the cap for the rest of the day.

### Sending payments
An instruction is a JSON file with an `id`, a `payee`, a positive `amount` in whole cents, and
optionally a `reference`. The `id` tells payments apart, and the file's name doesn't. Never use an
id for another payment, except to correct a canceled one.

Put the file anywhere below spool/N/, where N is its priority, and a lower number goes first. A name
that begins with a dot is ignored, so write under one and then rename. It's safe to send a file
again, since a repeat is only logged and removed. A malformed file is moved to rejected/, and the
log and `status --all` say what's wrong with it.

### Reading the outbox
The outbox's *reader* is whatever passes the releases on to the bank. It has to ignore names that
begin with a dot. To pay a file just once, it should move the file out and sync the outbox before it
pays. It may take the whole folder, and a round makes a new one if it's missing, but there are
limits to that unless no round is running:
- **A folder that's moved may go on filling,** since a delivery ends where it began. Keep taking
  files out of it, and remove it only by `rmdir`, which fails until it's finished. `rm -r` can
  delete a payment that has only just appeared, and the program can't know that it went unread.
- **Taking the folder from a round that then crashes, or has crashed, stops the office** until the
  releases in doubt are settled.
- **Never remove or rename just some of the dot names.** After a crash, a file that's gone while the
  `.batch` mark is still there is taken to have appeared.

### Keeping room for urgent payments
A *reserve* keeps room back for one priority, so that less urgent payments can't use it all first.

    ./payout watch office --cap 1000 --reserve 1=800@16:00 --reserve 2=100    # for every day
    ./payout reserve office 1=400    # replaces priority 1's amount and time for the rest of today
    ./payout reserve office 2=0      # drops priority 2's for the rest of today

It keeps its amount, less that day's releases of just that priority. If it has a time, it keeps
nothing from then until the day ends. The room that's *open* to a payment is the day's room less all
that's kept for more urgent priorities, and the payment goes exactly if it fits that. `status` shows
what each reserve keeps, and which holds are `behind a reserve`.

### Canceling a hold
If `van` were still held, this would print `canceled van, 400.00 to Bo`.

    ./payout cancel office van

It cancels the hold that has exactly that id, at once and for good. If nothing is held under that
id, it exits with 1. It has to read the journal, so run it as the office's own user.

The sender may then send a corrected instruction under the same id, which is a new arrival. **It has
to differ** in its payee, amount or reference, and an empty reference is the same as none. An
unchanged one is a repeat, from any folder, and stays canceled.

## The office's folder
The whole office has to be on one local file system.

| Name | What's there |
|-|-|
| spool/N/ | New instructions of priority N, at any depth. |
| outbox/ | A JSON file for each release, numbered in order, with its instruction, priority and day. |
| rejected/ | The malformed files. |
| journal/ | Every release, hold, cancel, cap and reserve. No other file has the holds, so keep it. |
| journal.count | How many records the journal has, which shows if it has lost any. |
| cap.json, reserve-N.json | An operator's changes that are waiting for the next round. |
| cancels.json | The cancels since the last round. They're in force already, so keep it. |
| intake/, staging/ | A round's work in progress. Leave them alone, even after a crash, except as below. |

## Recovery
After a crash, start the program again. It carries on from where it stopped, and logs each release
that it has yet to deliver as `released by an earlier round`. The log may then have a payment more
than once, though it's only paid once. The cases below are the ones that need an operator.

### A damaged request
Nothing is released while the file of a waiting request is damaged. For cap.json or a
reserve-N.json, give that `cap` or `reserve` command again. For cancels.json, stop `watch`, remove
the file, cancel again each hold that was canceled since the last round, and only then start it.

### Releases in doubt
If the program can't tell whether a release appeared, `round` and `watch` release nothing and exit
with 1. At every start they log a line for each such release:

    error: in doubt id="rent" amount=700.00 file="staging/000000000001.doubt"

Stop the supervisor, find out whether the reader got each one, and rename its file to say so:

    cd office/staging
    mv 000000000001.doubt 000000000001.sent    # the reader got it, so it isn't sent again
    mv 000000000001.doubt 000000000001.json    # it didn't, so the next round sends it

In a folder that was moved, one that never appeared is still there under a dot name, such as
.000000000001.json. If the folder was removed, only the reader or the bank can say. Don't pay
a dot name, or put the folder back. Once a later round has succeeded, delete any dot names that a
crash left in a moved folder.

### Restoring the journal
A journal that's behind its count, as a restored backup may be, is refused. It would pay again what
it doesn't know was paid. Removing journal.count accepts it as it is. Nothing can tell if the whole
office is restored. Either way, do all of this before the next `round` or `watch`:
1. **Let the reader empty the outbox, and check `status --all` against the bank.** Cancel each hold
   that has been paid since the backup. Today's payments since then are missing from the day's
   total, so take them off with `cap`.
2. **A restore undoes the cancels since the backup, and the bank can't show them.** Find them in the
   log's `canceled` lines and the operators' own records, and cancel each of those holds again. If
   cancels.json is refused, note its holds too, and remove it.
3. **A restore uses release numbers again,** from the last one that the backup has. Tell the reader,
   which has to tell payments apart by `id`, and mustn't skip or overwrite a file for its number.
   If the outbox still has an earlier file of that number, the round exits with 1.
4. The payments that arrived since the backup are forgotten. Have the senders send again just those
   that were neither paid nor canceled, since any other would be paid as new. For the same reason,
   remove any file of a paid or canceled one that's in spool/, or that a kill left in intake/.

If the backup doesn't have a release that a killed round had yet to deliver, its file is discarded,
and the payment gets a new turn. A backup that was made during a delivery may leave some in doubt.

## Upgrading
The program has no version number, so each change below is named by the commit that made it. Before
any upgrade, let the old version finish a round, and afterward restart `watch`.
- **Reserves (3597ba8).** Once an office has had a reserve, a version from before reserves refuses
  its journal.
- **Cancels (1d3c77a).** Restart `watch` before the first cancel. A version from before cancels
  ignores cancels.json, and would pay its holds, and nothing checks for that. If it has paid one,
  the new version says that cancels.json has a payment `which the journal doesn't hold`. Treat that
  file as damaged. Once a round has journaled a cancel, the old version refuses the journal.
- **The `.batch` mark (6a8bb5f).** A version from before the mark leaves none. So if it was killed
  while delivering, each of that round's files that the reader has taken since is in doubt.
- **Empty references (707bd28).** A version from before this told an empty reference from none, so
  it may have taken a canceled payment's repeat for a correction. Such a hold stays held, and is
  paid once it fits. Look for one in `status --all`, and cancel it too.

## Limits

### What the cap doesn't cover
A release is made once it's journaled. If a crash or a slow round keeps it from the outbox until
after midnight, it takes up the new day's room too, but there are two limits to that.
- **Late releases all go, even past the new day's cap or its reserves.** If a round releases 3,000
  and is killed, a restart the next day sends all of it under a cap of 100, even after `cap 0`.
- **One file can go uncharged.** If midnight comes just as a file appears in the outbox, and the
  program crashes before it has journaled the charge, that file takes none of the new day's room.

The day comes from the time zone of `watch` or `round`, so always use the same one. One round in a
zone that's ahead can spend tomorrow's cap today, with no warning, and the office stays on that day.

### Cancels
- A cancel's only record until the next round is cancels.json, and an idle `watch` may not run one
  until midnight. If that file is removed, its holds are paid once they fit, with no warning. If
  it's damaged, neither the log nor the journal says which they were.
- A correction of just the priority is a repeat. Its file is removed with only a line in the log, so
  the sender may think that it's queued.
- An id with an invisible character looks like another in `status`, and only the log shows it. One
  that has a NUL, or is too long for a command line, can't be canceled, and is paid once it fits.

### Senders
- A file that its sender never closes waits unseen. It's in neither the log nor `status`, `round`
  exits with 0, and other payments take its room.
- If another user's file stalls for a minute while it's being written, it's rejected, even if the
  sender goes on to finish it.
- Empty folders in the spool are never removed. Once Linux has no more watches for them, `watch`
  exits with `too many files are open`.

### Running it
- `status` can exit with 1 and `try again: busy` while a `watch` or a `round` is starting.
- A kill can keep a `held`, `canceled` or `rejected` line out of the log. `status --all` has it.
- Anyone who can read the office's folder can make a round wait, by holding a `flock` on it. A round
  exits with 1 if it may not read a request, as when another user ran `cap` under umask 077.
- Ids are remembered for good, so the journal and the program's memory grow with each payment. After
  a million releases, an idle round took 0.8 s and 290 MB. One round of 2,200 files of 1 MiB took
  11 GB, and searching folders that were 3,000 deep took 3 minutes.

## What's proved and what's only tested
A proof holds for every input, while a test tries only some. It's proved that the program's
decisions keep the rules: no release takes the day past its cap, no id is released twice, payments
take their turns by priority and arrival, and one is held only if it doesn't fit. It's only tested
that the program reads the files and the clock correctly, and carries out its decisions on the disk.
That includes the promise that nobody is paid twice, and no hold or cancel is lost, across crashes
and restarts. The rest of this section has the detail.

### What's proved
The proofs cover the program's decisions, and the order of its steps within one run. They stop at
the calls that read, write, move and lock files, and don't cover a crash. They say what holds of a
round that succeeds, and not that it will.

The *ledger* is the program's record of the payments, the cap and the reserves. It changes by
*events*, such as a release or a new day, and those are what the journal keeps. These hold of it:
- A release never takes its day's total past the cap that's then in force, even counting the late
  releases that were charged to that day.
- A release leaves room for all that's kept for more urgent priorities. That room can still be lost
  to an even more urgent payment, a lower cap or a late release.
- A reserve keeps its amount less the day's releases of just its priority, and never less than 0.
  Once its time is recorded as having come, it keeps nothing until it's replaced or the day ends.
- An operator's cap or reserve takes the place of the daily one until it's changed again or the day
  ends. A day is never reopened.
- No id is released twice, a release is never undone, and no payment is both held and released.
- A hold lasts until that same payment is released or canceled, and it can be released once it fits
  the room that's open to it.
- Any hold can be canceled, and nothing else can. That frees its id, and changes no other payment,
  nor the room or the reserves.
- The ledger keeps its cancels for good and in order, and never again holds or releases an
  instruction with the same id, payee, amount and reference. **A cancel only reaches the ledger at
  the next round.** That it lasts until then is only tested.
- A rejection lasts.
- Nothing is held, released, canceled or rejected without an event that says so. The same goes for a
  change to the daily cap, a daily reserve or a day's charge for late releases, and for a reserve's
  time coming.
- Releases are numbered 1, 2, 3 and so on. Each is queued for the outbox once, in that order, and
  stays queued until its delivery is recorded.

These hold of a round, given the files that it reads, and what they were read to say:
- Each of those files is a new payment, says what a known one does, or is rejected. None is passed
  over.
- None is a new payment if it has a canceled one's id, payee, amount and reference, where an empty
  reference is the same as none.
- Every hold and every new payment gets one turn, by priority and then by the order of arrival that
  it was given.
- A payment is held exactly if it's more than the room that the earlier turns left open to it. Once
  the round is decided, nothing is held that fits the room that's open to it.
- All that a round decides keeps the ledger's rules above.

These hold of the steps within one run:
- Every event that changes the ledger was read from the journal, or is queued for its next write.
- A round decides nothing until the ledger has every cancel that it read from cancels.json.
- A release is put in staging/ before it's journaled. The outbox is given just the queued releases,
  and only after the journal's write has succeeded. Their delivery is only recorded after that.
- A picked-up file or an operator's request is only cleared away after its round is journaled.
- The text that's made for an outbox file reads back as its release's id, payee, amount, reference,
  priority, day and number, and no two releases get the same file name.

### What's checked at run time
Each event is checked against the ledger's rules as the journal is replayed, and a journal that
breaks them is refused. So is one with fewer records than journal.count says.

### What's only tested
Everything else to do with files and time is only tested:
- Finding files, telling a valid instruction from a malformed one, and each one's priority and order
  of arrival.
- Which day it is, which cap and reserves an operator or the command line has set, when a reserve's
  time has come, and which releases count as late.
- That a restart gets the same ledger back, and that journal.count keeps up with the journal.
- Writing each release's text to its own file, the moves that deliver it once, and telling whether
  it has appeared or is in doubt.
- That the `cancel` command saves the right hold, and that this outlasts a crash.
- That a `cancel`, `cap` or `reserve` which meets a round comes wholly before its decisions or after
  them, so that it isn't lost and a canceled hold isn't released meanwhile.
- What `status` and the log say.

The tests compare the whole program with a model of the spec, over generated runs of payments,
repeats, clashing ids, malformed files, caps, reserves, cancels, hours, days, kills and power cuts,
and check that each file ends in one state. Others simulate kills, power cuts and disk failures
throughout a round and a cancel, and delay releases over one or two midnights and a change of cap.
They also damage and restore the journal, open one from before reserves, and have files arrive,
senders write, operators cancel, readers take the outbox and midnight come at each file operation of
a round. Generated runs mix kills and power cuts with restores, and with readers that take the
outbox. The scripts in test/ use real files and kills, with several senders or operators at once.
Nobody has tried a real power cut, a disk that's really full, a second user or a mount in an office.

`stet prove --thorough` checks the proofs, and `stet test --thorough --scripts` runs the tests.
