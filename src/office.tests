import system { FakeDisk, FakeLog }
import ./helpers { march, payment_of }

with Fs, Disk, FileInfo, FileControl = FakeDisk.new(), Log = FakeLog.new()

const first_order =
  `{"release":1,"day":"2027-03-01","priority":1,"id":"a","payee":"Ann","amount":60.00}`

fn with_two_releases() -> Office {
  var office = Office.open("office")
  office.commit([
    :day_opened(march(1)),
    :daily_cap_set(100),
    :released(payment_of("a", 60)),
    :released(payment_of("b", 40)),
  ])
  office
}

test "releases reach the outbox as numbered files" {
  var office = with_two_releases()
  expect io.list_names("office/outbox").is_empty()
  office.deliver()
  expect io.list_names("office/outbox") == ["000000000001.json", "000000000002.json"]
  expect io.read_text("office/outbox/000000000001.json") == "{first_order}\n"
}

fn restarted(take office: Office) -> Office {
  Disk.kill_process()
  _ = take office
  Office.open("office")
}

test "a restart delivers what's still staged, and not what the outbox's reader has taken" {
  office = with_two_releases()
  io.rename("office/staging/000000000001.json", "taken")
  var next = restarted(office)
  next.deliver()
  expect io.list_names("office/outbox") == ["000000000002.json"]
}

test "a file that a crash left under both names is delivered once" {
  var office = with_two_releases()
  io.save("office/outbox/000000000001.json", "{first_order}\n")
  office.deliver()
  expect io.list_names("office/outbox").size == 2 and io.list_names("office/staging").is_empty()
}

test "some other file in the outbox isn't replaced, and the release isn't lost" {
  var office = with_two_releases()
  io.save("office/outbox/000000000001.json", "another")
  expect office.deliver() fails io.Error { reason: :exists, .. }
  expect io.list_names("office/staging").size == 2
}

test "what was staged but never journaled is discarded" {
  var office = Office.open("office")
  Disk.sync.answer_next(:failed(:other))
  expect office.commit([:daily_cap_set(100), :released(payment_of("a", 60))]) fails _
  expect io.list_names("office/staging").size == 1
  var next = restarted(office)
  next.deliver()
  expect io.list_names("office/staging").is_empty() and io.list_names("office/outbox").is_empty()
}
