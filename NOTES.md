# Notes

## Rules that must always hold
1. A day's releases never pass that day's cap, as it stood at each release. A release is made when
   it's journaled, and belongs to that day even if it reaches the outbox on a later one.
2. Nobody is paid twice, whatever crashes and however often we restart.
3. A payment is held only if it's more than the room that was open to it when its turn came. That's
   the day's room, less all that's kept for more urgent priorities.
4. No payment is forgotten: from the round that picks it up, each is released, held, canceled or
   rejected, and only one of those.
5. Payments take their turns by priority, and then by arrival, so yesterday's holds go ahead of
   today's arrivals of the same priority.
6. A payment reaches the outbox only after the journal has its release on disk.
7. No release takes room that's being kept for a more urgent priority, even across crashes and
   restarts.
8. Canceling a hold changes no other payment's state or place, and neither the day's room nor what a
   reserve keeps.
9. A cancel that has been confirmed isn't lost in a crash or a restart, so that payment never goes.
   Only restoring a journal from before it undoes it.
10. What appears in the outbox is exactly the payment that was released under that number, and it
    appears at most once.
11. A release that never appeared is never passed over in silence. Where the program can't tell
    whether one did, it never guesses.
12. Every payment that reaches the outbox is in the log, even across a kill.

## Other rules
- The `id` inside a file tells payments apart, and not the file's name.
- A file that repeats an earlier payment's instruction is logged and removed. The payment keeps its
  state, even if that's canceled, and its priority and its place. A file with the id of a held or
  released payment and any other difference is rejected.
- A payment's own file, which a crash left in intake/, isn't a repeat, and is removed with no line
  in the log. A round's `released=` counts just the releases that it made itself.
- In telling a repeat, an empty reference is the same as none. The outbox gives it as it was first
  sent.
- A cancel frees its id for a different instruction, which is a new arrival. That may have been sent
  before the cancel, if no round had picked it up. One that was rejected has to be sent again.
- A rejected file doesn't use up its id, so it can be corrected and sent again.
- A file is also rejected if it has an unknown or repeated field, is outside a numbered folder, may
  not be read, isn't a regular file, or is over 1 MiB. Links are never followed.
- A file arrives when it's closed, or moved or linked in. Files that no watch saw arrive go by their
  change time, and then by their path. So do those in a new folder that a busy watch hadn't got to,
  but they stay ahead of any folder that was moved in after theirs was made.
- A file that arrives while a round is searching the spool may wait for the next round.
- A file that's open for writing waits. An empty file gets a minute before it's rejected, and so
  does a malformed one of another user's, since Linux won't say whether that's still open.
- A file that's opened again just as it's picked up waits in intake/ until it's finished, and keeps
  its place. `watch` looks at it every minute.
- A file or a folder that's out of reach is logged and left, and the round goes on. `watch` tries it
  again every minute, and `round` exits with 1. Once it's picked up, it goes by its change time.
- The day is the date in the time zone of `watch` or `round`. If the clock goes back, or had jumped
  ahead, the latest day seen goes on until the clock passes it. `cap` can give it more room.
- A file that may have appeared on either side of midnight is charged to both days.
- Unused room doesn't carry over. A payment that's larger than the cap is held until a cap fits it.
- `cap` works whether or not `watch` is running. Once it returns, no release is made under the
  earlier cap. If no round runs for the rest of that day, the change lapses.
- A restart with another `--cap` takes effect at once, unless an operator has set that day's cap.
- A reserve keeps its amount less the day's releases of exactly its priority, even those from before
  it was set, and never less than 0. An earlier day's late releases use up no reserve.
- Reserves may add up to more than the cap. They never add room or undo a release.
- A reserve keeps nothing from its time until the day ends, and `watch` runs a round at that time.
  A time that the clocks show twice comes the first time, and one that they skip comes as they jump.
- Once a round has seen a reserve's time come, setting the clock back doesn't bring it back. Giving
  it again with `reserve` does.
- `--reserve` applies afresh every day. A restart with other ones, or none, takes effect at once,
  except for a priority that an operator has set that day, even to 0.
- `reserve` replaces one priority's amount and time for the rest of the day, and works as `cap`
  does. Changes to different priorities, and to the cap, all count.
- A reserve that's badly written, or a priority that's given twice, exits with 2 and changes
  nothing. A time has two digits on each side of its colon.
- `status` says that a hold is `behind a reserve` if it fits the day's room, but not the room that's
  open to it. One that fits both, on a day that has had no round yet, has no note.
- Only a hold can be canceled: not a file that no round has picked up, nor a release that has yet to
  reach the outbox. A cancel that meets a round comes wholly before its decisions or after them.
- A cancel starts no round, since that would cut short other files' `--gather`. The next round
  journals it and logs it.
- Only one `watch` or `round` runs in an office at a time. `status` shows it as of the last round,
  with the cancels that have been made since.
- Nothing is released if the journal is missing or damaged, or if journal.count, cap.json, a
  reserve-N.json or cancels.json is damaged. Nor is it if cancels.json has a payment that the
  journal has neither held nor canceled.
- If the outbox is removed under a running round, the releases that hadn't appeared go to a new one.
- While any release is in doubt, no file is picked up and nothing is delivered. `status` lists it as
  released. One that's settled as never sent is late, like any other, if its day has ended.
- Ids are remembered for good, so the journal and the program's memory grow with each payment.
