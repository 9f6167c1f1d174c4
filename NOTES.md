# Notes

## Rules that must always hold
1. A day's releases never pass that day's cap, as it stood at each release. A release is made when
   it's journaled, and belongs to that day even if it reaches the outbox on a later one.
2. A payment is held exactly if it's more than the room that's open to it when its turn comes.
   That's the day's room, less all that's kept for more urgent priorities. So no release takes room
   that's being kept for one, even across crashes and restarts.
3. Payments take their turns by priority, and then by arrival, so yesterday's holds go ahead of
   today's arrivals of the same priority.
4. No payment is forgotten: from the round that picks it up, each is released, held, canceled or
   rejected, and only one of those.
5. Nobody is paid twice, whatever crashes and however often we restart. What appears in the outbox
   is exactly the payment that was released under that number, and it appears at most once.
6. A payment reaches the outbox only after the journal has its release on disk, and every one that
   reaches it is in the log, even across a kill.
7. A release that never appeared is never passed over in silence. Where the program can't tell
   whether one did, it never guesses.
8. A cancel that has been confirmed isn't lost in a crash or a restart, so that payment never goes.
   Only restoring a journal from before it undoes it.
9. Canceling a hold changes no other payment's state or place, and neither the day's room nor what a
   reserve keeps.

## Other rules
These are the ones that neither SPEC.md nor README.md gives.

### Files in the spool
- A file arrives when it's closed, or moved or linked in. Files that no watch saw arrive go by their
  change time, and then by their path. So do those in a new folder that a busy watch hadn't got to,
  but they stay ahead of any folder that was moved in after theirs was made.
- A file that arrives while a round is searching the spool may wait for the next round.
- A file that's open for writing waits, and an empty one gets a minute before it's rejected. One
  that's opened again just as it's picked up waits in intake/ until it's finished, and keeps its
  place. `watch` looks at it every minute.
- A file or a folder that's out of reach is logged and left, and the round goes on. `watch` tries it
  again every minute, and `round` exits with 1. Once it's picked up, it goes by its change time.
- A file is rejected if it has an unknown or repeated field, is outside a numbered folder, may not
  be read, isn't a regular file, or is over 1 MiB. Links are never followed.
- A file with the id of a held or released payment is rejected unless it's a repeat. A repeat leaves
  the payment its state, its priority, its place, and its reference as it was first sent.
- A rejected file doesn't use up its id, so it can be corrected and sent again.
- A payment's own file, which a crash left in intake/, isn't a repeat, and is removed with no line
  in the log.

### The day, its cap and its reserves
- If the clock goes back, or had jumped ahead, the latest day seen goes on until the clock passes
  it. `cap` can give it more room.
- Unused room doesn't carry over. A payment that's larger than the cap is held until a cap fits it.
- Once `cap` or `reserve` returns, no release is made under what it replaced. If no round runs for
  the rest of that day, the change lapses. Changes to the cap and to different priorities all count.
- A restart with another `--cap`, or with other reserves or none, takes effect at once, except for a
  cap or a priority that an operator has set that day, even to 0.
- A reserve counts the day's releases from before it was set, but not an earlier day's late ones.
- Reserves may add up to more than the cap. They never add room or undo a release.
- A reserve's time that the clocks show twice comes the first time, and one that they skip comes as
  they jump. Once a round has seen it come, setting the clock back doesn't bring the reserve back.
  Giving it again with `reserve` does.
- A reserve that's badly written, or a priority that's given twice, exits with 2 and changes
  nothing. A time has two digits on each side of its colon.
- `status` says that a hold is `behind a reserve` if it fits the day's room, but not the room that's
  open to it. One that fits both, on a day that has had no round yet, has no note.

### Cancels
- A file that no round has picked up isn't a hold, and nor is a release that has yet to reach the
  outbox, so neither can be canceled.
- A cancel starts no round, since that would cut short other files' `--gather`. The next round
  journals it and logs it.
- A correction may be sent before the cancel, if no round picks it up first. One that was rejected
  has to be sent again.

### Deliveries and damage
- A file that may have appeared on either side of midnight is charged to both days, unless the
  program crashes before it has journaled that.
- A round's `released=` counts just the releases that it made itself.
- If the outbox is removed under a running round, the releases that hadn't appeared go to a new one.
- While any release is in doubt, no file is picked up and nothing is delivered. `status` lists it as
  released. One that's settled as never sent is late, like any other, if its day has ended.
- Nothing is released if the journal is missing or damaged, or if journal.count is damaged. Nor is
  it if cancels.json has a payment that the journal has neither held nor canceled.
