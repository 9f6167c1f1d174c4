// An office's folder, and the order in which a round changes what's in it. A crash may come between
// any two steps, and the next round then finishes the work.
import error
import io
import time { Date }
import zone { Zone }
import ./arrivals { Arrivals }
import ./intake
import ./journal { Journal }
import ./ledger { Cap, Event, Release, paid_by }
import ./outbox
import ./report
import ./requests { Change }
import ./reserve { Reserve }
import ./round
import ./spool

pub unique type Office {
  folder: io.Folder,
  journal: Journal,
  daily_cap: Cap,
  daily_reserves: List<Reserve>,
  zone: Zone,
}

pub fn has_journal(folder: io.Folder) -> Bool {
  folder.exists("journal") and not folder.list_names("journal").is_empty()
}

pub fn Office.open(
  top: Path,
  daily_cap: Cap,
  daily_reserves: [Reserve],
  take local_zone: Zone,
) -> Office {
  folder = io.Folder.open_or_create(top)

  // A new journal would forget the holds, and what has been paid. staging/ is only made after it.
  if folder.exists("staging") and not has_journal(folder) {
    fail error.other("{top.display()} has been used before, but its journal is missing")
  }

  // The journal's lock keeps a second copy of the program out, so it comes before any other change.
  opened = Journal.open(top)
  outbox.prepare(folder, opened.ledger)
  for name in ["spool", "intake", "rejected"] { folder.make_folders(name) }
  Office { folder, journal: opened, daily_cap, daily_reserves, zone: local_zone }
}

pub fn Office.today(self) -> Date { @zone.to_local(Clock.now()).date }

pub fn Office.time_left_today(self) -> Duration {
  now = Clock.now()
  tomorrow = @zone.to_local(now).date.plus_days(1) else panic("the clock is at the end of time")
  @zone.start_of_day(tomorrow) - now
}

// The priority of each reserve that has yet to be ended, and when its time comes. That's on the
// ledger's day, which is ahead of the clock's if the clock has gone back.
fn Office.reserve_ends(self) -> List<(Int, Moment)> {
  ledger = @journal.ledger
  running = ledger.reserves.list().filter(each => not ledger.reserves.ended.has(each.priority))
  running.filter_map(each => (each.priority, (try each.until).moment_on(ledger.day, @zone)))
}

pub fn Office.next_reserve_end(self) -> Moment? { @reserve_ends().map(each => each.1).min() }

pub fn Office.run_round(edit self, seen: Arrivals = Arrivals.new()) -> spool.Leftovers {
  claim if succeeds { @journal.ledger.undelivered.is_empty() }

  // A file is only cleared away once it has been read, and its batch is in the journal.
  claim before intake.clear(_, cleared, _) {
    any intake.read_batch(_, listed, _) returned found {
      listed == cleared and any Office.decide(_, decided) returned _ { identical(decided, found) }
    }
  }

  // Nothing is decided until every waiting cancel is in the ledger.
  claim before Office.decide(current, _) {
    any requests.load_cancels(_) returned cancels {
      every hold in requests.holds_of(cancels) {
        current.journal.ledger.canceled.has(hold.instruction)
      }
    }
  }

  // A request is only cleared away once the round that took it up is in the journal.
  claim before Office.update_limits(_) { Office.decide never called }
  claim before requests.clear(_, cleared, _) {
    Office.decide returned _ and any Office.update_limits(_) returned taken { taken == cleared }
  }

  @resume_delivery()

  var leftovers = spool.pick_up(@folder, @journal.ledger.last_arrival, seen)
  files = spool.finished_files(@folder, edit leftovers)

  lock = requests.lock(@folder)

  // Cancels come before the files are read, since each frees an id for a correction.
  cancels = requests.load_cancels(@folder)
  canceled = requests.unjournaled(cancels, @journal.ledger)
  @journal.add_cancels(canceled)
  batch = intake.read_batch(@folder, files, @journal.ledger)
  changes = @update_limits()
  decisions = @decide(batch)
  requests.clear(@folder, changes, cancels)
  _ = take lock
  report.log_round(canceled.values(), batch, decisions, @journal.ledger)

  @deliver_new_releases()
  intake.clear(@folder, files, @journal.ledger)
  leftovers
}

// Brings the day, its cap and its reserves up to date. Returns the operator's changes that it has
// taken up or let lapse.
fn Office.update_limits(edit self) -> List<Change> {
  proved require @journal.ledger.undelivered.is_empty()

  claim @journal.ledger.has_states_of(old @journal.ledger)

  today = @today()
  if today > @journal.ledger.day {
    @journal.add(:day_opened(today, late: 0))  // Nothing is undelivered, so nothing is late.
  } else if today < @journal.ledger.day {
    report.log_clock_gone_back(@journal.ledger.day)
  }

  if @journal.ledger.daily_cap != @daily_cap { @journal.add(:daily_cap_set(@daily_cap)) }
  cap_changes = requests.load_cap_changes(@folder)
  @take_up(cap_changes, today)

  reserve_changes = requests.load_reserve_changes(@folder)
  @set_daily_reserves()
  @take_up(reserve_changes, today)
  @end_due_reserves()
  cap_changes + reserve_changes
}

// A change lapses if its day ended before any round saw it.
fn Office.take_up(edit self, changes: [Change], today: Date) {
  claim @journal.ledger.has_states_of(old @journal.ledger)

  for change in changes {
    invariant @journal.ledger.has_states_of(old @journal.ledger)

    if @zone.to_local(change.made_at).date < today {
      report.log_lapsed(change.setting)
      continue
    }

    match change.setting {
      :cap(cap) => @journal.add(:cap_changed(cap))
      :reserve(reserve) => @journal.add(:reserve_changed(reserve))
    }

    report.log_change(change.setting)
  }
}

fn Office.set_daily_reserves(edit self) {
  claim @journal.ledger.has_states_of(old @journal.ledger)

  for reserve in @journal.ledger.reserves.changes_to(@daily_reserves) {
    invariant @journal.ledger.has_states_of(old @journal.ledger)

    @journal.add(:daily_reserve_set(reserve))
  }
}

fn Office.end_due_reserves(edit self) {
  claim @journal.ledger.has_states_of(old @journal.ledger)

  now = Clock.now()
  for (priority, end) in @reserve_ends() {
    invariant @journal.ledger.has_states_of(old @journal.ledger)

    if end <= now { @journal.add(:reserve_ended(priority)) }
  }
}

// Gives the batch's files their states and the holds their turns, and journals the round. Returns
// its releases and holds. The caller has to hold the requests' lock.
fn Office.decide(edit self, batch: intake.Batch) -> List<Event> {
  proved require batch.is_new_to(@journal.ledger) and @journal.ledger.undelivered.is_empty()

  claim if succeeds { @journal.is_committed() and Office.commit returned _ }

  // What's journaled is the round that round.stet has claims about, on the ledger as it then
  // stands.
  claim before Office.commit(current, decided) {
    any round.decide(given, arrivals) returned events {
      identical(given, current.journal.ledger)
        and arrivals == batch.arrivals.values()
        and events == decided
    }
  }

  // Everything in the batch now has its state, and no payment waits that there's room for.
  claim if succeeds {
    every _, payment in batch.arrivals { @journal.ledger.has(payment) }
  }

  claim if succeeds {
    every name, _ in batch.rejections { @journal.ledger.rejected.has(name) }
  }

  claim if succeeds {
    every _, payment in @journal.ledger.held { payment.amount() > @journal.ledger.open_to(payment) }
  }

  @journal.add_rejections(batch.rejections)
  prove round.are_new(batch.arrivals.values(), @journal.ledger)
  decisions = round.decide(@journal.ledger, batch.arrivals.values())
  spec decided_on = @journal.ledger
  @commit(decisions)
  proof reserve.keeps_the_same(@journal.ledger.reserves, decided_on.reserves, paid_by(decisions))
  decisions
}

// Journals a round's decisions, with the files of its releases ready to be delivered.
fn Office.commit(edit self, decisions: [Event]) {
  proved require @journal.ledger.accepts_in_turn(decisions)

  // Staging an earlier release again could pay it twice, so this is required in two ways. Callers
  // have to prove the first, and the second guards a build that's made without the proofs.
  proved require @journal.ledger.undelivered.is_empty()
  require @journal.ledger.undelivered.is_empty()

  claim if succeeds {
    @journal.ledger.follows(old @journal.ledger, decisions) and @journal.is_committed()
  }

  // A release with no staged file would be in doubt.
  claim before Journal.commit(synced) {
    last outbox.stage_new(_, staged) returned _ and staged == synced.ledger.undelivered
  }

  @journal.add_in_turn(decisions)
  outbox.stage_new(@folder, @journal.ledger.undelivered)
  @journal.commit()
}

// Finishes the delivery of an earlier run that was cut short, if there is one.
fn Office.resume_delivery(edit self) {
  claim if succeeds { @journal.ledger.undelivered.is_empty() }
  claim if succeeds {
    (old @journal.ledger.undelivered).is_empty() or Office.deliver returned _
  }

  claim never uses Journal.add except [Office.deliver]

  if @journal.ledger.undelivered.is_empty() { return }
  delivery = outbox.begin(@folder, @journal.ledger.undelivered)
  report.log_resumed(@journal.ledger.undelivered.filter(release => delivery.is_waiting(release)))
  @deliver(delivery)
}

fn Office.deliver_new_releases(edit self) {
  claim if succeeds { @journal.ledger.undelivered.is_empty() }
  claim if succeeds {
    (old @journal.ledger.undelivered).is_empty() or Office.deliver returned _
  }

  claim never uses Journal.add except [Office.deliver]

  if @journal.ledger.undelivered.is_empty() { return }
  @deliver(outbox.begin(@folder, @journal.ledger.undelivered))
}

fn Office.deliver(edit self, take delivery: outbox.Delivery) {
  spec waiting = old @journal.ledger.undelivered

  // The outbox is given just the waiting releases, and only once the journal has them on disk.
  claim before outbox.deliver(_, releases, _, _) { releases == waiting }
  claim before outbox.deliver(_, releases, _, _) {
    last Journal.commit(synced) returned _ and synced.ledger.undelivered == releases
  }

  // They wait until it has taken them, and what shows that is kept until the journal has it.
  claim before outbox.finish(_, _) {
    last Journal.commit(synced) returned _ and synced.ledger.undelivered.is_empty()
  }

  claim before Journal.add(_, event) { event is not :delivered or outbox.deliver returned :done }
  claim if succeeds {
    @journal.ledger.undelivered.is_empty() and outbox.deliver returned :done
  }

  // If midnight has passed since these releases, or passes while they're going out, the new day is
  // charged before any more of them go.
  var just_gone: Int? = none
  loop {
    @charge_new_day(release => delivery.is_waiting(release) or release.number == just_gone)
    @journal.commit()
    ledger = @journal.ledger
    match outbox.deliver(@folder, ledger.undelivered, edit delivery, () => @today() <= ledger.day) {
      :done => break
      :out_of_time(number) => just_gone = number
    }
  }

  @journal.add(:delivered)
  @journal.commit()
  outbox.finish(@folder, delivery)
}

// If a new day has begun, opens it with a charge for the undelivered releases that are late.
fn Office.charge_new_day(edit self, is_late: fn(Release) -> Bool) {
  claim @journal.ledger.has_states_of(old @journal.ledger)

  today = @today()
  if today > @journal.ledger.day {
    charge = @journal.ledger.undelivered.filter(is_late).sum(release => release.payment.amount())
    @journal.add(:day_opened(today, charge))
  }
}
