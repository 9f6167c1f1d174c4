# Reviews

## 2027-01-07, after "Cancel a hold"
**No bug found.** The gaps below are for the owner to decide.

### What was tried, on the built program
- **Cancels:** 50 odd ids, the largest amount and priority, corrections before and after a cancel,
  repeats, a reserve, midnight under `watch`, a linked office and a damaged cancels.json.
- **Crashes:** a kill and a disk error at each file call of `cancel`, and of the round that takes up
  a cancel, its correction and a repeat. No confirmed cancel was lost, and nothing was paid twice.
- **Races:** two operators and `status` against rounds that kept being killed, with 30,000 holds.
  12,000 files into new folders under `watch`, which all kept their order. A sender that kept
  rewriting its files.
- **The spool:** long and non-UTF-8 names, links, pipes, sockets, odd JSON, another office, the
  outbox's own files, and removing the spool under `watch`.
- **Size:** 300 files of 1 MiB, and 200,000 holds, where a cancel takes 0.2 s. A run of 400 cancels
  delayed an urgent payment by under 2 s. Folders 1,500 deep take 0.3 s, but 3,000 deep take 3
  minutes, which no real sender would need.
- **Not tried:** real power cuts, and other users' files.

### For the owner to decide
Each was seen, and the worst come first. Unless it says otherwise, `rent` (700) has been released
under a cap of 1000, and `van` (400) and `ink` (350) are held at priority 2.

1. **A `watch` from before the upgrade pays a canceled hold.** With one running, `cancel office van`
   prints `canceled` and exits with 0, and `cap office 2000` then sends `van` out. After that, the
   new `round`, `status` and `cancel` all exit with 1, saying `cancels.json has van, which the
   journal doesn't hold`. README.md says to restart first, but nothing checks it, and it doesn't say
   how to get out of this.
2. **A cancel has only one record until the next round,** which under an idle `watch` may be at
   midnight. If cancels.json is removed, the next round with room pays `van` without a warning. If
   it's damaged, README.md says to cancel those holds again, but neither the log nor the journal says
   which they were.
3. **A restored backup brings back canceled holds.** Copy journal/, cancel `van`, run a round,
   restore the copy and remove journal.count. A round with `--cap 2000` pays `van`. README.md says to
   check against the bank first, but the bank never hears of a cancel. If the whole office is
   restored, `van` is paid with no refusal at all, and so is anything released since the copy.
4. **Correcting only the priority drops the payment.** Cancel `van`, and send the same file to
   spool/1. It's deleted, with only `info: sent again, and ignored` in the log. It isn't in rejected/,
   and `status` shows nothing new, so the sender may take it as queued. This is the open question in
   NOTES.md.
5. **One round in another time zone can spend tomorrow's cap today.** At 15:30 UTC, a `round` with
   `TZ=JST-9` opens the next day and sends both holds, without a warning. So 1,450 goes out in one
   afternoon under a cap of 1000, and the office stays on that later day.
6. **Some holds are hard or impossible to cancel,** and they're paid once they fit. `status` shows
   the id `"ink\u200e"` (with an invisible direction mark) as `ink`, and `cancel office ink` says
   that nothing is held. Only the log shows the mark. An id with a NUL, or of 140,000 bytes, is
   accepted from a sender but can't be put on a command line.
7. **A file that its sender never closes waits unseen.** A whole instruction for 900, left open in
   spool/1, is in neither the log nor `status --all`. `round` exits with 0, and others take its room.
8. **`status` can fail while a `watch` or a `round` starts.** It exited with 1 and `try again: busy`
   in 9 of 671 runs during constant restarts. It never listed a canceled payment as held.

The two limits at midnight, which the owner has accepted, are as README.md says. 3,000 of late
releases went out after `cap 0`, and `cancel` refused one that was still waiting. With a kill just as
a file of 1000 appeared after midnight, 2,000 reached the outbox that day under a cap of 1000.

## 2027-01-07, a second look, where the first didn't
**Three bugs found,** each on the built program. The first two send the wrong money without a
warning. Each needs a kill or a replaced folder at a bad moment, and none showed in ordinary use.

The steps below use these, and each begins in an empty folder:

    send() {  # FOLDER ID AMOUNT
      mkdir -p o/spool/$1
      echo "{\"id\":\"$2\",\"payee\":\"Ann\",\"amount\":$3}" > o/spool/$1/$2
    }
    kill_at() {  # N COMMAND…, which is killed just before its Nth move of a file
      n=$1; shift
      strace -f -o /dev/null -e inject=renameat2:signal=KILL:when=$n "$@"
    }

### Bugs
**1. After a crash and a restored journal, one payment goes twice and another never goes.**

    send 1 rent 700; send 2 van 400
    payout round o --cap 1000              # releases rent, and holds van
    cp -a o/journal backup
    kill_at 2 payout round o --cap 1200    # van hasn't appeared in the outbox
    rm -r o/journal; cp -a backup o/journal; rm o/journal.count
    payout status o                        # released 700.00, and van is held
    send 1 tax 100
    payout round o --cap 1200

- **Right answer:** the outbox has `rent`, `tax` and `van` once each, or the round refuses. This is
  README.md's way to accept a backup, and its check against the bank passes, since the bank has only
  seen `rent`. SPEC.md says that a payment is released at most once, and never past the cap.
- **What it did:** it exited with 0, and the outbox has `rent`, `van` and `van`, which is 1,500
  under a cap of 1200. The log and `status --all` say that `tax` was released and `van` just once.
  Sending `tax` again is ignored as a repeat.
- If `payout cancel o van` is given before `tax` is sent, it's confirmed. `van` is still paid, in
  place of `tax`, and `status --all` lists it as canceled.

**2. Releases are lost if the outbox is taken away as a folder.**

    send 1 rent 700
    kill_at 3 payout round o --cap 1000    # `ls o/outbox` shows nothing
    mv o/outbox batch                      # `rm -r o/outbox` does the same
    payout round o --cap 1000

- **Right answer:** `rent` appears in the outbox, or the program says that it can't deliver it.
  NOTES.md says that no payment is forgotten. README.md's reader moves files out singly, but nothing
  warns against taking the folder, as it does for intake/ and staging/. The program even makes a new
  outbox without a word.
- **What it did:** it exited with 0, and `status --all` lists `rent` as released. There's only a
  file in batch/ whose name begins with a dot, which the reader has to ignore. Sending `rent` again
  is ignored as a repeat.
- It needs no crash. With 500 payments of 1.00, a reader ran `mv o/outbox batch; mkdir o/outbox`
  while they were appearing. `round` exited with 0 and said that 500 were released, but only 212
  ever appeared. Under `watch`, 161 of 500 were lost, and it carried on.

**3. After a crash, one folder that can't be listed stops every payment.** Run this without root's
right to read everything.

    send 1/a a 1; send 2 b 1
    kill_at 2 payout round o --cap 10
    chmod 311 o/spool/1/a                  # or 711, if it's a sender's own folder
    payout round o --cap 10

- **Right answer:** `a` and `b` are released. NOTES.md says that a folder that's out of reach is
  logged and left, and the round goes on. It does so if the sender's folder has mode 700.
- **What it did:** every `round` and `watch` exits with 1, saying `"o/spool/1/a": access is denied`,
  and releases nothing until that folder's mode is changed back. Nothing is lost.

### For the owner to decide
Each was seen, and the worst come first.

1. **The log can leave out a release, and say that it was ignored.** Kill a round just after
   it has journaled `rent`. The restart delivers it, but logs only `sent again, and ignored
   id="rent"` and `released=0`, though nobody sent it again. Someone who goes by the log may pay it
   by hand. `status --all` is right.
2. **A slow sender's valid payment is rejected, if the file is another user's.** One that stalled
   for a minute in mid-write went to rejected/ as `ends too soon`. The sender's last write
   succeeded, so the file there is whole. NOTES.md gives the minute.
3. **A restored journal uses release numbers again.** If the outbox still has the earlier file of
   that number, `round` exits with 1, saying `it already exists`.
4. **`watch` exits once Linux has no more watches for it,** saying `too many files are open`. Empty
   folders in the spool are never removed, so a sender that makes one for each payment gets there in
   the end. This was seen by injecting the error.
5. **Others can stop the payments.** A round waits while anyone who can read the office's folder
   holds a `flock` on it, and says so. It exits with 1 if it may not read cap.json, as when another
   user ran `cap` under umask 077.

### What else was tried, and was right
- **The rules:** 400 random runs of payments, repeats, clashing ids, cancels, caps, reserves, hours
  and days, against a model written for this review. Clocks that skip or repeat an hour, at midnight
  and at a reserve's time, under `watch`.
- **Input:** 20 ways to write an amount, 10 to write a cap, odd values of `TZ` and `--gather`, and
  odd names for the office.
- **Senders:** other owners' files, unreadable, read-only and sticky folders, a file under a lease,
  folders that are renamed or become readable under `watch`, and folders removed as soon as they're
  empty. Permissions were tried as root with no capabilities, and not as a second user.
- **Replaced while in use:** the spool, the journal, the folder above the office and a link to the
  office. `watch` carried on or exited with 1, and the next round paid each payment once.
- **Size:** after a million releases, an idle round takes 0.8 s and 290 MB. 20,000 priorities with
  2,000 reserves take 3 s. One round of 2,200 files of 1 MiB takes 17 s, and 11 GB.
- **Not tried:** real power cuts, a disk that's really full, and a mount inside the office.
