# Notes

## Open questions about the spec
- **When does a file in the spool become a payment with a state?** We take it to be when a round
  picks it up. That same round releases, holds or rejects it, so there's no fourth, waiting state.
- **What makes two files the same payment?** We take it to be an `id` inside the file, and not the
  file's name, so that an upstream system can safely send a file again.
- **Which day does a release belong to, if a crash keeps it from the outbox until after midnight?**
  It's made once it's journaled, so it stays its own day's, and no later cap takes it back. But the
  bank pays it on the day that it goes out, so it also takes up that day's room.

## Rules that must always hold
1. We never send out more in a day than that day's cap, as it stood at each release.
2. Nobody is paid twice, whatever crashes and however often we restart.
3. A payment is held only if it's more than the room that was left when its turn came.
4. No payment is forgotten: each is released, held or rejected, and only one of those.
5. Payments take their turns by priority, and then by arrival, so yesterday's holds go ahead of
   today's arrivals of the same priority.
6. A payment reaches the outbox only after the journal has its release on disk.
