import error
import system { FakeDisk, FakeLog }
import ./sample_values { march, payment_of }

with Fs, Disk, FileInfo, FileControl = FakeDisk.new(), Log = FakeLog.new()

fn first_day() -> Journal {
  var journal = Journal.open("office")
  journal.add(:day_opened(march(1), 0))
  journal.add(:daily_cap_set(100))
  journal.add(:released(payment_of("a", 60)))
  journal.add(:held(payment_of("b", 50)))
  journal.commit()
  journal
}

fn reopened(take journal: Journal, seed: Int = 0) -> Journal {
  wal.ended(journal.log)
  Disk.restart(seed)
  Journal.open("office")
}

test "what was committed outlasts a power failure, and nothing else does" {
  var journal = first_day()
  committed = copy journal.ledger
  journal.add(:released(payment_of("c", 1)))
  expect reopened(journal, each(0..10)).ledger == committed
}

test "a journal that pays twice is refused as damaged" {
  var journal = first_day()
  journal.log.append(bytes.encode(Record { events: [:released(payment_of("a", 1))] }))
  expect reopened(journal) fails error.Error { cause: :damaged, .. }
}
