// An office's folder, and the order in which a round changes what's in it. A crash may come between
// any two steps, and the next round then finishes the work.
import io
import logging
import time { Date }
import zone { Zone }
import ./intake
import ./journal { Journal }
import ./ledger { Cap, Event }
import ./outbox
import ./report
import ./round
import ./spool

pub unique type Office { folder: io.Folder, journal: Journal, daily_cap: Cap, zone: Zone }

pub fn Office.open(top: Path, daily_cap: Cap, take local_zone: Zone) -> Office {
  folder = io.Folder.open_or_create(top)

  // The journal's lock keeps a second copy of the program out, so it comes before any other change.
  opened = Journal.open("{top}/journal")
  outbox.prepare(folder, opened.ledger.released.size)
  for name in ["spool", "intake", "rejected"] { folder.make_folders(name) }
  Office { folder, journal: opened, daily_cap, zone: local_zone }
}

pub fn Office.today(self) -> Date { @zone.to_local(Clock.now()).date }

pub fn Office.run_round(edit self) -> spool.Leftovers {
  @deliver()  // An earlier run may have been cut short.

  leftovers = spool.pick_up(@folder, @journal.ledger.last_arrival)
  files = intake.list(@folder)
  batch = intake.read_batch(@folder, files, @journal.ledger)

  @update_day()
  if @journal.ledger.daily_cap != @daily_cap { @journal.add(:daily_cap_set(@daily_cap)) }
  decisions = batch.rejections.map(rejection => Event.rejected(rejection))
    + round.decide(@journal.ledger, batch.arrivals.values())
  @commit(decisions)
  report.log_round(decisions, batch.repeats, @journal.ledger)

  @deliver()
  intake.clear(@folder, files, @journal.ledger)
  leftovers
}

fn Office.update_day(edit self) {
  today = @today()
  day = @journal.ledger.day
  if today > day { @journal.add(:day_opened(today)) }
  if today < day {
    logging.warn("the clock has gone back, so the later day goes on", [("day", "{day}")])
  }
}

// Journals a round's decisions, with the files of its releases ready to be delivered.
fn Office.commit(edit self, take decisions: List<Event>) {
  // Staging an earlier release again could pay it twice.
  require @journal.ledger.undelivered.is_empty()

  for event in take decisions { @journal.add(event) }
  outbox.stage(@folder, @journal.ledger.undelivered)
  @journal.commit()
}

fn Office.deliver(edit self) {
  if @journal.ledger.undelivered.is_empty() { return }
  outbox.deliver(@folder, @journal.ledger.undelivered)

  // A damaged record at the end of the log is taken for a torn write, and dropped. With this one
  // after it, damage to the record of these releases is noticed, and they can't be made again.
  @journal.add(:delivered)
  @journal.commit()
}
