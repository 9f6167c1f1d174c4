# Reviews

## 2027-01-07, after "Cancel a hold"
**No bug found.** The gaps below are for the owner to decide.

### What was tried, on the built program
- **Cancels:** 50 odd ids, the largest amount and priority, corrections before and after a cancel,
  repeats, a reserve, midnight under `watch`, a linked office and a damaged cancels.json.
- **Crashes:** a kill and a disk error at each file call of `cancel`, and of the round that takes up
  a cancel, its correction and a repeat. No confirmed cancel was lost, and nothing was paid twice.
- **Races:** two operators and `status` against rounds that kept being killed, with 30,000 holds.
  12,000 files into new folders under `watch`, which all kept their order. A sender that kept
  rewriting its files.
- **The spool:** long and non-UTF-8 names, links, pipes, sockets, odd JSON, another office, the
  outbox's own files, and removing the spool under `watch`.
- **Size:** 300 files of 1 MiB, and 200,000 holds, where a cancel takes 0.2 s. A run of 400 cancels
  delayed an urgent payment by under 2 s. Folders 1,500 deep take 0.3 s, but 3,000 deep take 3
  minutes, which no real sender would need.
- **Not tried:** real power cuts, and other users' files.

### For the owner to decide
Each was seen, and the worst come first. Unless it says otherwise, `rent` (700) has been released
under a cap of 1000, and `van` (400) and `ink` (350) are held at priority 2.

1. **A `watch` from before the upgrade pays a canceled hold.** With one running, `cancel office van`
   prints `canceled` and exits with 0, and `cap office 2000` then sends `van` out. After that, the
   new `round`, `status` and `cancel` all exit with 1, saying `cancels.json has van, which the
   journal doesn't hold`. README.md says to restart first, but nothing checks it, and it doesn't say
   how to get out of this.
2. **A cancel has only one record until the next round,** which under an idle `watch` may be at
   midnight. If cancels.json is removed, the next round with room pays `van` without a warning. If
   it's damaged, README.md says to cancel those holds again, but neither the log nor the journal says
   which they were.
3. **A restored backup brings back canceled holds.** Copy journal/, cancel `van`, run a round,
   restore the copy and remove journal.count. A round with `--cap 2000` pays `van`. README.md says to
   check against the bank first, but the bank never hears of a cancel. If the whole office is
   restored, `van` is paid with no refusal at all, and so is anything released since the copy.
4. **Correcting only the priority drops the payment.** Cancel `van`, and send the same file to
   spool/1. It's deleted, with only `info: sent again, and ignored` in the log. It isn't in rejected/,
   and `status` shows nothing new, so the sender may take it as queued. This is the open question in
   NOTES.md.
5. **One round in another time zone can spend tomorrow's cap today.** At 15:30 UTC, a `round` with
   `TZ=JST-9` opens the next day and sends both holds, without a warning. So 1,450 goes out in one
   afternoon under a cap of 1000, and the office stays on that later day.
6. **Some holds are hard or impossible to cancel,** and they're paid once they fit. `status` shows
   the id `"ink\u200e"` (with an invisible direction mark) as `ink`, and `cancel office ink` says
   that nothing is held. Only the log shows the mark. An id with a NUL, or of 140,000 bytes, is
   accepted from a sender but can't be put on a command line.
7. **A file that its sender never closes waits unseen.** A whole instruction for 900, left open in
   spool/1, is in neither the log nor `status --all`. `round` exits with 0, and others take its room.
8. **`status` can fail while a `watch` or a `round` starts.** It exited with 1 and `try again: busy`
   in 9 of 671 runs during constant restarts. It never listed a canceled payment as held.

The two limits at midnight, which the owner has accepted, are as README.md says. 3,000 of late
releases went out after `cap 0`, and `cancel` refused one that was still waiting. With a kill just as
a file of 1000 appeared after midnight, 2,000 reached the outbox that day under a cap of 1000.
