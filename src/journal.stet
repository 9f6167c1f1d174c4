// The ledger, kept as a log of its events in the office whose folder is `top`.
import bytes { Bytes }
import error
import io
import server/wal
import ./ledger { Event, Ledger, Rejection, id_of, paid_by }
import ./payment { Payment }
import ./reserve

// The events of one commit. A crash keeps all of them or none.
data Record { events: List<Event> }

Record is Bytes { is_saved = true }

const log_name = "journal"

// The log is never checkpointed, since it's also the office's audit trail.
pub unique type Journal {
  pub readonly ledger: Ledger,
  log: wal.BlockingLog,
  top: Path,
  record_count: Int,
  uncommitted: List<Event> = [],
}

// The log was copied after a crash, and the disk had no room for the copy.
pub data NoRoom {}

NoRoom is Shown {
  fn text(self) -> LogLine { "the disk has no room to recover the journal" }
}

fn replay(edit ledger: Ledger, saved: [u8]) -> Bool {
  record = bytes.try_decode<Record>(saved) else return false
  for event in record.events {
    if not ledger.apply(event) { return false }
  }

  true
}

// A log that has lost its end, or is an older copy, reads as a shorter one. So the number of its
// records is saved outside its folder, before anything is done on the strength of them.
fn count_path(top: Path) -> Path { "{top}/journal.count" }

fn save_count(top: Path, count: Int) { io.save(count_path(top), "{count}\n") }

fn load_count(top: Path) -> Int {
  path = count_path(top)
  saved = io.read_text(path) catch io.Error { reason: :missing, .. } { return 0 }
  saved.trim().parse_digits(10) else fail error.other("{path.display()} is damaged")
}

fn check_count(found: Int, saved: Int) {
  if found < saved {
    fail error.other("the journal has only {found} of its {saved} records, so it could pay twice")
  }
}

// Reads the ledger without changing the journal, even while another process has it open.
pub fn read_ledger(top: Path) -> Ledger {
  saved_count = load_count(top)  // This comes first, since a round may add records meanwhile.
  var ledger = Ledger.new(), record_count = 0
  wal.read("{top}/journal", log_name, saved => {
    record_count += 1
    replay(edit ledger, saved)
  })

  check_count(record_count, saved_count)
  ledger
}

// Fails with the cause :busy if another process has this journal open.
pub fn Journal.open(top: Path) -> Journal {
  var ledger = Ledger.new(), record_count = 0
  log = wal.open_blocking("{top}/journal", log_name, saved => {
    record_count += 1
    replay(edit ledger, saved)
  })

  saved_count = load_count(top)
  check_count(record_count, saved_count)

  // Otherwise a release that was replayed might be paid, and then lost in a power failure.
  if not log.is_ok() { fail NoRoom {} }
  if record_count > saved_count { save_count(top, record_count) }
  Journal { ledger, log, top, record_count }
}

pub spec fn Journal.is_committed(self) -> Bool { @uncommitted.is_empty() }

// Changes the ledger at once, and the disk at the next `commit`.
pub fn Journal.add(edit self, take event: Event) {
  proved require @ledger.accepts(event)

  claim @uncommitted == old @uncommitted + [event]

  if not @ledger.apply(event) { panic("an event would break the ledger's rules") }
  @uncommitted.push(event)
}

// Adds an operator's cancels, which are keyed by the payment's id.
pub fn Journal.add_cancels(edit self, holds: Map<Text, Payment>) {
  proved require every id, hold in holds { @ledger.held.get(id) == hold }

  claim every _, hold in holds { @ledger.canceled.has(hold.instruction) }
  claim every instruction, _ in (old @ledger).canceled { @ledger.canceled.has(instruction) }
  claim @ledger.undelivered == (old @ledger).undelivered

  for _, hold in holds {
    invariant every instruction, _ in (old @ledger).canceled { @ledger.canceled.has(instruction) }
    invariant @ledger.undelivered == (old @ledger).undelivered
    invariant every id, each in holds {
      if _rest.has(id) {
        @ledger.held.get(id) == each
      } else {
        @ledger.canceled.has(each.instruction)
      }
    }

    @add(:canceled(hold))
  }
}

// Adds a round's rejections, which are keyed by the file's name.
pub fn Journal.add_rejections(edit self, rejections: Map<Text, Rejection>) {
  proved require every name, rejection in rejections {
    rejection.file_name == name and not @ledger.rejected.has(name)
  }

  claim every name, _ in rejections { @ledger.rejected.has(name) }
  claim identical(@ledger.held, (old @ledger).held)
    and identical(@ledger.released, (old @ledger).released)
    and identical(@ledger.canceled, (old @ledger).canceled)
    and @ledger.undelivered == (old @ledger).undelivered

  for _, rejection in rejections {
    // The prover can find these itself, but takes much longer.
    invariant identical(@ledger.held, (old @ledger).held)
      and identical(@ledger.released, (old @ledger).released)
      and identical(@ledger.canceled, (old @ledger).canceled)
      and @ledger.undelivered == (old @ledger).undelivered
    invariant every name, _ in rejections { @ledger.rejected.has(name) == not _rest.has(name) }

    @add(:rejected(rejection))
  }
}

// Adds a round's releases and holds.
pub fn Journal.add_in_turn(edit self, events: [Event]) {
  proved require @ledger.accepts_in_turn(events)

  claim @ledger.follows(old @ledger, events)
  claim @uncommitted == old @uncommitted + events

  spec first = @ledger
  for at, event in events {
    invariant @ledger.follows(first, events[..at])
    invariant @uncommitted == old @uncommitted + events[..at]
    invariant every i in at..events.size {
      if events[i] is :released(payment) | :held(payment) {
        @ledger.held.get(payment.id()) == first.held.get(payment.id())
          and @ledger.released.has(payment.id()) == first.released.has(payment.id())
      }
    }

    proof reserve.keeps_the_same(@ledger.reserves, first.reserves, paid_by(events[..at]))
    @add_turn(event)
  }
}

// This states the effect of one release or hold, which keeps the proof above small.
fn Journal.add_turn(edit self, event: Event) {
  proved require @ledger.accepts(event) and event is :released(_) | :held(_)

  claim @ledger.follows(old @ledger, [event])
  claim @uncommitted == old @uncommitted + [event]
  claim every id: Text {
    id_of(event) == id
      or (@ledger.held.get(id) == (old @ledger).held.get(id)
        and @ledger.released.get(id) == (old @ledger).released.get(id))
  }

  @add(event)
}

// Returns once the added events are on disk. After a failure the ledger is ahead of the disk, so
// the program has to stop.
pub fn Journal.commit(edit self) {
  claim identical(@ledger, old @ledger)
  claim if succeeds { @is_committed() }
  claim if succeeds and not (old self).is_committed() {
    any wal.BlockingLog.append(_, saved) returned _ {
      saved == bytes.encode(Record { events: old @uncommitted })
    }
  }

  if @uncommitted.is_empty() { return }
  @log.append(bytes.encode(Record { events: replace(edit @uncommitted, []) }))
  @record_count += 1
  save_count(@top, @record_count)
}
