// An office's folder, and the order in which a round changes what's in it. A crash may come between
// any two steps, and the next round then finishes the work.
import error
import io
import logging
import time { Date }
import zone { Zone }
import ./arrivals { Arrivals }
import ./intake
import ./journal { Journal }
import ./ledger { Cap, Event, Release, paid_by }
import ./outbox
import ./report
import ./requests { Change }
import ./reserve { Reserve }
import ./round
import ./spool

pub unique type Office {
  folder: io.Folder,
  journal: Journal,
  daily_cap: Cap,
  daily_reserves: List<Reserve>,
  zone: Zone,
}

pub fn has_journal(folder: io.Folder) -> Bool {
  folder.exists("journal") and not folder.list_names("journal").is_empty()
}

pub fn Office.open(
  top: Path,
  daily_cap: Cap,
  daily_reserves: [Reserve],
  take local_zone: Zone,
) -> Office {
  folder = io.Folder.open_or_create(top)

  // A new journal would forget the holds, and what has been paid. staging/ is only made after it.
  if folder.exists("staging") and not has_journal(folder) {
    fail error.other("{top.display()} has been used before, but its journal is missing")
  }

  // The journal's lock keeps a second copy of the program out, so it comes before any other change.
  opened = Journal.open(top)
  outbox.prepare(folder, opened.ledger)
  for name in ["spool", "intake", "rejected"] { folder.make_folders(name) }
  Office { folder, journal: opened, daily_cap, daily_reserves, zone: local_zone }
}

pub fn Office.today(self) -> Date { @zone.to_local(Clock.now()).date }

pub fn Office.time_left_today(self) -> Duration {
  now = Clock.now()
  tomorrow = @zone.to_local(now).date.plus_days(1) else panic("the clock is at the end of time")
  @zone.start_of_day(tomorrow) - now
}

// The priority of each reserve that has yet to be ended, and when its time comes. That's on the
// ledger's day, which is ahead of the clock's if the clock has gone back.
fn Office.reserve_ends(self) -> List<(Int, Moment)> {
  ledger = @journal.ledger
  running = ledger.reserves.list().filter(each => not ledger.reserves.ended.has(each.priority))
  running.filter_map(each => (each.priority, (try each.until).moment_on(ledger.day, @zone)))
}

pub fn Office.next_reserve_end(self) -> Moment? { @reserve_ends().map(each => each.1).min() }

pub fn Office.run_round(edit self, seen: Arrivals = Arrivals.new()) -> spool.Leftovers {
  claim if succeeds { @journal.ledger.undelivered.is_empty() }

  // A file is only cleared away once it has been read, and its batch is in the journal.
  claim before intake.clear(_, cleared, _) {
    any intake.read_batch(_, listed, _) returned found {
      listed == cleared and any Office.decide(_, decided) returned _ { identical(decided, found) }
    }
  }

  // Nothing is decided until every waiting cancel is in the ledger, and they wait until it's saved.
  claim before Office.decide(current, _) {
    any requests.load_cancels(_) returned cancels {
      every hold in requests.holds_of(cancels) {
        current.journal.ledger.canceled.has(hold.instruction)
      }
    }
  }

  claim before requests.remove_cancels(_) { Office.decide returned _ }

  @resume_delivery()

  var leftovers = spool.pick_up(@folder, @journal.ledger.last_arrival, seen)
  files = spool.finished_files(@folder, edit leftovers)

  // Cancels come before the files are read, since each frees an id for a correction.
  lock = requests.lock(@folder)
  cancels = requests.load_cancels(@folder)
  canceled = requests.unjournaled(cancels, @journal.ledger)
  @journal.add_cancels(canceled)
  batch = intake.read_batch(@folder, files, @journal.ledger)
  decisions = @decide(batch)
  if cancels is not none { requests.remove_cancels(@folder) }
  _ = take lock
  report.log_round(canceled.values(), batch, decisions, @journal.ledger)

  @deliver_new_releases()
  intake.clear(@folder, files, @journal.ledger)
  leftovers
}

// Decides the round under the cap and the reserves as they now stand, and journals that. Returns
// its releases and holds. The caller has to hold the requests' lock.
fn Office.decide(edit self, batch: intake.Batch) -> List<Event> {
  proved require batch.is_new_to(@journal.ledger) and @journal.ledger.undelivered.is_empty()

  claim if succeeds { @journal.is_committed() }
  claim before requests.remove_changes(_, _) { Office.commit returned _ }

  // What's journaled is the round that round.stet has claims about, on the ledger as it then
  // stands.
  claim before Office.commit(current, decided) {
    any round.decide(given, arrivals) returned events {
      identical(given, current.journal.ledger)
        and arrivals == batch.arrivals.values()
        and events == decided
    }
  }

  // Everything in the batch now has its state, and no payment waits that there's room for.
  claim if succeeds {
    every _, payment in batch.arrivals { @journal.ledger.has(payment) }
  }

  claim if succeeds {
    every name, _ in batch.rejections { @journal.ledger.rejected.has(name) }
  }

  claim if succeeds {
    every _, payment in @journal.ledger.held { payment.amount() > @journal.ledger.open_to(payment) }
  }

  today = @today()
  @update_day(today, _ => false)
  if today < @journal.ledger.day {
    logging.warn("the clock has gone back, so the later day goes on", [
      ("day", "{@journal.ledger.day}"),
    ])
  }

  if @journal.ledger.daily_cap != @daily_cap { @journal.add(:daily_cap_set(@daily_cap)) }
  cap_changes = requests.load_cap_changes(@folder)
  @take_up(cap_changes, today)
  prove batch.is_new_to(@journal.ledger) and @journal.ledger.undelivered.is_empty()
  reserve_changes = requests.load_reserve_changes(@folder)
  @update_reserves(reserve_changes, today)

  prove batch.is_new_to(@journal.ledger) and @journal.ledger.undelivered.is_empty()
  @journal.add_rejections(batch.rejections)
  prove round.are_new(batch.arrivals.values(), @journal.ledger)
  decisions = round.decide(@journal.ledger, batch.arrivals.values())
  spec decided_on = @journal.ledger
  @commit(decisions)
  proof reserve.keeps_the_same(@journal.ledger.reserves, decided_on.reserves, paid_by(decisions))
  requests.remove_changes(@folder, cap_changes + reserve_changes)
  decisions
}

// A change lapses if its day ended before any round saw it.
fn Office.take_up(edit self, changes: [Change], today: Date) {
  claim @journal.ledger.has_states_of(old @journal.ledger)

  for change in changes {
    invariant @journal.ledger.has_states_of(old @journal.ledger)

    if @zone.to_local(change.made_at).date < today {
      report.log_lapsed(change.setting)
      continue
    }

    match change.setting {
      :cap(cap) => @journal.add(:cap_changed(cap))
      :reserve(reserve) => @journal.add(:reserve_changed(reserve))
    }

    report.log_change(change.setting)
  }
}

fn Office.update_reserves(edit self, changes: [Change], today: Date) {
  claim @journal.ledger.has_states_of(old @journal.ledger)

  for reserve in @journal.ledger.reserves.changes_to(@daily_reserves) {
    invariant @journal.ledger.has_states_of(old @journal.ledger)

    @journal.add(:daily_reserve_set(reserve))
  }

  @take_up(changes, today)
  now = Clock.now()
  for (priority, end) in @reserve_ends() {
    invariant @journal.ledger.has_states_of(old @journal.ledger)

    if end <= now { @journal.add(:reserve_ended(priority)) }
  }
}

// A new day is charged for the undelivered releases that are late.
fn Office.update_day(edit self, today: Date, is_late: fn(Release) -> Bool) {
  claim @journal.ledger.has_states_of(old @journal.ledger)

  if today > @journal.ledger.day {
    charge = @journal.ledger.undelivered.filter(is_late).sum(release => release.payment.amount())
    @journal.add(:day_opened(today, charge))
  }
}

// Journals a round's decisions, with the files of its releases ready to be delivered.
fn Office.commit(edit self, decisions: [Event]) {
  proved require @journal.ledger.accepts_in_turn(decisions)
  proved require @journal.ledger.undelivered.is_empty()

  // Staging an earlier release again could pay it twice.
  require @journal.ledger.undelivered.is_empty()

  claim if succeeds {
    @journal.ledger.follows(old @journal.ledger, decisions) and @journal.is_committed()
  }

  // A release with no staged file would be in doubt.
  claim before Journal.commit(synced) {
    last outbox.stage_new(_, staged) returned _ and staged == synced.ledger.undelivered
  }

  @journal.add_in_turn(decisions)
  outbox.stage_new(@folder, @journal.ledger.undelivered)
  @journal.commit()
}

// Finishes the delivery of an earlier run that was cut short, if there is one.
fn Office.resume_delivery(edit self) {
  claim if succeeds { @journal.ledger.undelivered.is_empty() }
  claim if succeeds {
    (old @journal.ledger.undelivered).is_empty() or Office.deliver returned _
  }

  claim never uses Journal.add except [Office.deliver]

  if @journal.ledger.undelivered.is_empty() { return }
  delivery = outbox.begin(@folder, @journal.ledger.undelivered)
  report.log_resumed(@journal.ledger.undelivered.filter(release => delivery.is_waiting(release)))
  @deliver(delivery)
}

fn Office.deliver_new_releases(edit self) {
  claim if succeeds { @journal.ledger.undelivered.is_empty() }
  claim if succeeds {
    (old @journal.ledger.undelivered).is_empty() or Office.deliver returned _
  }

  claim never uses Journal.add except [Office.deliver]

  if @journal.ledger.undelivered.is_empty() { return }
  @deliver(outbox.begin(@folder, @journal.ledger.undelivered))
}

fn Office.deliver(edit self, take delivery: outbox.Delivery) {
  spec waiting = old @journal.ledger.undelivered

  // The outbox is given just the waiting releases, and only once the journal has them on disk.
  claim before outbox.deliver(_, releases, _, _) { releases == waiting }
  claim before outbox.deliver(_, releases, _, _) {
    last Journal.commit(synced) returned _ and synced.ledger.undelivered == releases
  }

  // They wait until it has taken them, and what shows that is kept until the journal has it.
  claim before outbox.finish(_, _) {
    last Journal.commit(synced) returned _ and synced.ledger.undelivered.is_empty()
  }

  claim before Journal.add(_, event) { event is not :delivered or outbox.deliver returned :done }
  claim if succeeds {
    @journal.ledger.undelivered.is_empty() and outbox.deliver returned :done
  }

  // If midnight has passed since these releases, or passes while they're going out, the new day is
  // charged before any more of them go.
  var just_gone: Int? = none
  loop {
    @update_day(@today(), release => delivery.is_waiting(release) or release.number == just_gone)
    @journal.commit()
    ledger = @journal.ledger
    match outbox.deliver(@folder, ledger.undelivered, edit delivery, () => @today() <= ledger.day) {
      :done => break
      :out_of_time(number) => just_gone = number
    }
  }

  @journal.add(:delivered)
  @journal.commit()
  outbox.finish(@folder, delivery)
}
