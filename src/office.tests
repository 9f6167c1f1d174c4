import system { FakeDisk, FakeLog }
import ./sample_values { march, payment_of }

with Fs, Disk, FileInfo, FileControl = FakeDisk.new(), Log = FakeLog.new()

const first_order =
  `{"release":1,"day":"2027-03-01","priority":1,"id":"a","payee":"Ann","amount":60.00}`

fn open_office() -> Office { Office.open("office", 100, [], Zone.new_utc()) }

fn with_two_releases() -> Office {
  var office = open_office()
  office.journal.add(:day_opened(march(1), 0))
  office.journal.add(:daily_cap_set(100))
  office.commit([:released(payment_of("a", 60)), :released(payment_of("b", 40))])
  office
}

test "releases reach the outbox as numbered files" {
  var office = with_two_releases()
  expect io.list_names("office/outbox").is_empty()
  office.deliver_new_releases()
  expect io.list_names("office/outbox") == ["000000000001.json", "000000000002.json"]
  expect io.read_text("office/outbox/000000000001.json") == "{first_order}\n"
}

fn restarted(take office: Office) -> Office {
  Disk.kill_process()
  _ = take office
  open_office()
}

// Delivers the first release, which the reader takes, and stops at the second.
fn with_first_taken() -> Office {
  var office = with_two_releases()
  io.save("office/outbox/000000000002.json", "in the way")
  expect office.deliver_new_releases() fails io.Error { reason: :exists, .. }
  io.remove("office/outbox/000000000002.json")
  io.rename("office/outbox/000000000001.json", "taken")
  office
}

test "a restart delivers what's still waiting, and not what the outbox's reader has taken" {
  var next = restarted(with_first_taken())
  next.resume_delivery()
  expect io.list_names("office/outbox") == ["000000000002.json"]
}

fn doubts() -> List<Text> {
  io.list_names("office/staging").filter(it => it.ends_with(".doubt"))
}

test "a file that has gone from staging, and never appeared, is in doubt until it's settled" {
  office = with_two_releases()
  io.remove("office/staging/000000000001.json")
  var next = restarted(office)
  expect next.resume_delivery() fails _
  expect doubts() == ["000000000001.doubt"] and io.list_names("office/outbox").is_empty()
  io.rename("office/staging/000000000001.doubt", "office/staging/000000000001.json")
  next.resume_delivery()
  expect io.list_names("office/outbox") == ["000000000001.json", "000000000002.json"]
}

test "if a hidden file has gone out of turn, the mark doesn't show that it appeared" {
  var office = with_two_releases()
  io.save("office/outbox/000000000001.json", "in the way")
  expect office.deliver_new_releases() fails io.Error { reason: :exists, .. }
  for name in ["000000000001.json", ".000000000002.json"] { io.remove("office/outbox/{name}") }
  var next = restarted(office)
  expect next.resume_delivery() fails _
  expect doubts() == ["000000000002.doubt"]
}

test "with no mark, as an older version leaves it, only a file that can't be found is in doubt" {
  office = with_first_taken()
  io.remove("office/outbox/.000000000002.batch")
  var next = restarted(office)
  expect next.resume_delivery() fails _
  expect doubts() == ["000000000001.doubt"]
  io.rename("taken", "office/outbox/000000000001.json")
  next.resume_delivery()
  expect io.list_names("office/outbox") == ["000000000001.json", "000000000002.json"]
}

test "a file that a crash left under both names is delivered once" {
  var office = with_two_releases()
  io.save("office/outbox/.000000000001.json", "{first_order}\n")
  office.deliver_new_releases()
  expect io.list_names("office/outbox").size == 2 and io.list_names("office/staging").is_empty()
}

test "some other file in the outbox isn't replaced, and the release isn't lost" {
  var office = with_two_releases()
  io.save("office/outbox/000000000001.json", "another")
  expect office.deliver_new_releases() fails io.Error { reason: :exists, .. }
  io.remove("office/outbox/000000000001.json")
  office.deliver_new_releases()
  expect io.read_text("office/outbox/000000000001.json") == "{first_order}\n"
}

test "what was staged but never journaled is discarded" {
  var office = open_office()
  office.journal.add(:daily_cap_set(100))
  Disk.sync.answer_next(:failed(:other))
  expect office.commit([:released(payment_of("a", 60))]) fails _
  expect io.list_names("office/staging").size == 1
  var next = restarted(office)
  next.resume_delivery()
  expect io.list_names("office/staging").is_empty() and io.list_names("office/outbox").is_empty()
}

fn with_one_arrival() -> Office {
  Fs.files["office/spool/1/x"] = copy `{"id":"invoice-7","payee":"Ann","amount":5}`.bytes
  open_office()
}

// The staged file has the id too, but it's JSON.
fn is_journal_entry(write: CallOf<Disk.write_at>) -> Bool {
  write.args.data.contains("invoice-7") and not write.args.data.starts_with("\{")
}

// The journal is the only file that's synced by the blocking `Disk.sync`.
fn is_entry_synced() -> Bool {
  entry = Disk.write_at.calls.first_where(is_journal_entry) else return false
  Disk.sync.calls.any(sync => sync.start_index > entry.start_index and sync.result == :done)
}

test "the journal's entry is synced before the payment reaches the outbox" {
  var office = with_one_arrival()
  _ = office.run_round()
  expect FileControl.rename_new_in(to: "000000000001.json") called
  expect before FileControl.rename_new_in(to: name) {
    not name.ends_with(".json") or is_entry_synced()
  }
}

test "if the journal can't be synced, nothing is paid until a later run" {
  var office = with_one_arrival()
  Disk.sync.answer_next(:failed(:other))
  expect office.run_round() fails _
  expect io.list_names("office/outbox").is_empty()
  var next = restarted(office)
  _ = next.run_round()
  expect io.list_names("office/outbox") == ["000000000001.json"]
}
