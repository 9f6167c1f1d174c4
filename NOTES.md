# Notes

## Open questions about the spec
- **When does a file in the spool become a payment with a state?** We take it to be when a round
  picks it up. That same round releases, holds or rejects it, so there's no fourth, waiting state.
  Only a file that a sender is writing again has to wait, since it isn't an instruction yet.
- **What makes two files the same payment?** We take it to be an `id` inside the file, and not the
  file's name, so that an upstream system can safely send a file again.
- **Which day does a release belong to, if a crash or a slow round keeps it from the outbox until
  after midnight?** It's made once it's journaled, so it stays its own day's, and no later cap takes
  it back. But the bank pays it on the day that it goes out, so it also takes up that day's room. A
  file that may have appeared on either side of midnight is charged to both days. But if the program
  also crashes before it has journaled that charge, that one file goes uncharged.
- **Should late releases wait if they're more than the new day's cap?** Today they all go, which
  breaks rule 1 as the bank sees it. Say the cap is raised to 3,000 for a day, and a round releases
  that much and is killed. If it's restarted after midnight, 3,000 goes out under a cap of 100, and
  even `cap 0` doesn't stop it. We follow the spec, where a lower cap doesn't apply to a release
  that's been made. The alternative is to keep them from the outbox until a day has room, so that a
  payment could be released and still unpaid for days.

## Rules that must always hold
1. We never send out more in a day than that day's cap, as it stood at each release.
2. Nobody is paid twice, whatever crashes and however often we restart.
3. A payment is held only if it's more than the room that was left when its turn came.
4. No payment is forgotten: each is released, held or rejected, and only one of those.
5. Payments take their turns by priority, and then by arrival, so yesterday's holds go ahead of
   today's arrivals of the same priority.
6. A payment reaches the outbox only after the journal has its release on disk.

## Other rules
- A file that repeats an earlier payment's instruction is logged and removed. The payment keeps its
  state, its priority and its place. A file with the same id and any other difference is rejected.
- A rejected file doesn't use up its id, so it can be corrected and sent again.
- A file is also rejected if it has an unknown or repeated field, is outside a numbered folder, may
  not be read, isn't a regular file, or is over 1 MiB. Links are never followed.
- A file arrives when it's closed, or moved or linked in. Files that no watch saw arrive go by their
  change time, and then by their path. So do those in a new folder that a busy watch hadn't got to,
  but they stay ahead of any folder that was moved in after theirs was made.
- A file that arrives while a round is searching the spool may wait for the next round.
- A file that's open for writing waits. An empty file gets a minute before it's rejected, and so
  does a malformed one of another user's, since Linux won't say whether that's still open.
- A file that's opened again just as it's picked up waits in intake/ until it's finished, and keeps
  its place. `watch` looks at it every minute.
- A file or a folder that's out of reach is logged and left, and the round goes on. `watch` tries it
  again every minute, and `round` exits with 1. Once it's picked up, it goes by its change time.
- The day is the date in the time zone of `watch` or `round`. If the clock goes back, or had jumped
  ahead, the latest day seen goes on until the clock passes it. `cap` can give it more room.
- Unused room doesn't carry over. A payment that's larger than the cap is held until a cap fits it.
- `cap` works whether or not `watch` is running. Once it returns, no release is made under the
  earlier cap. If no round runs for the rest of that day, the change lapses.
- A restart with another `--cap` takes effect at once, unless an operator has set that day's cap.
- Only one `watch` or `round` runs in an office at a time. `status` shows it as of the last round.
- Nothing is released if the journal is missing or damaged, or if journal.count or cap.json is
  damaged.
- Ids are remembered for good, so the journal and the program's memory grow with each payment.
