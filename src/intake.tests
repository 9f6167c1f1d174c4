import file_details
import system { FakeDisk }
import ./sample_values { payment_of }

with Fs, Disk, FileInfo, FileControl = FakeDisk.new()

const ten = `{"id":"a","payee":"Ann","amount":10}`
const eleven = `{"id":"a","payee":"Ann","amount":11}`

fn office_with(files: [(Str, Str)]) -> io.Folder {
  office = io.Folder.open_or_create("office")
  for folder in ["intake", "rejected"] { office.make_folders(folder) }
  for (name, contents) in files { office.save("intake/{name}", contents) }
  office
}

fn reasons(batch: Batch) -> List<Text> { batch.rejections.map((_, rejection) => rejection.reason) }

test "an id belongs to its first file, and a later one is a repeat or is rejected" {
  office = office_with([("1-2-x", ten), ("2-1-y", ten), ("3-2-z", eleven)])
  batch = read_batch(office, list(office), Ledger.new())
  expect batch.arrivals.values() == [payment_of("a", 10, priority: 2, arrival: 1)]
  expect batch.repeats == ["a"] and reasons(batch) == ["another payment has its id"]
}

test "the same goes for an id that's held or released already" {
  var ledger = Ledger.new()
  expect ledger.apply(:held(payment_of("a", 10)))
  if each(true, false) {
    expect ledger.apply(:daily_cap_set(10)) and ledger.apply(:released(payment_of("a", 10)))
  }

  office = office_with([("2-1-y", ten), ("3-1-z", eleven)])
  batch = read_batch(office, list(office), ledger)
  expect batch.arrivals.is_empty() and batch.repeats == ["a"] and batch.rejections.size == 1
}

test "a canceled id is free for a correction, and the canceled instruction is still a repeat" {
  var ledger = Ledger.new()
  expect ledger.apply(:held(payment_of("a", 10))) and ledger.apply(:canceled(payment_of("a", 10)))

  // The first is the hold's own file, which wasn't sent again.
  office = office_with([("1-1-w", ten), ("2-1-x", ten), ("3-3-y", eleven), ("4-2-z", ten)])
  batch = read_batch(office, list(office), ledger)
  expect batch.arrivals.values() == [payment_of("a", 11, priority: 3, arrival: 3)]
  expect batch.repeats == ["a", "a"] and batch.rejections.is_empty()
}

test "a payment's own file is no repeat, even if an older version has both of its spellings" {
  first = payment_of("a", 10, arrival: 1)
  second = Payment {
    ..first,
    instruction: Instruction { ..first.instruction, reference: "" },
    arrival: 2,
  }

  var ledger = Ledger.new()
  expect ledger.apply(:held(first)) and ledger.apply(:canceled(first))
  expect ledger.apply(:held(second))
  if each(true, false) { expect ledger.apply(:canceled(second)) }

  respelled = ten.replace("}", `,"reference":""}`)
  office = office_with([("1-1-w", ten), ("2-1-x", respelled), ("3-1-y", ten), ("4-1-z", respelled)])
  expect read_batch(office, list(office), ledger) == Batch { repeats: ["a", "a"] }
}

test "what can't be a payment is rejected, and a link isn't followed" {
  padding = " ".repeat(max_file_bytes - ten.size)
  office =
    office_with([("1-none-x", ten), ("2-1-big", "{ten}{padding} "), ("3-1-fits", "{ten}{padding}")])
  file_details.make_symlink_below(office, "intake/4-1-link", "3-1-fits")
  file_details.make_pipe("office/intake/5-1-pipe", 0o600)
  batch = read_batch(office, list(office), Ledger.new())
  expect batch.arrivals.size == 1
  expect reasons(batch) == [
    "it isn't in a priority's folder",
    "it's larger than 1 MiB",
    "it isn't a regular file",
    "it isn't a regular file",
  ]
}

test "a file that the journal has as rejected stays rejected, and is kept" {
  var ledger = Ledger.new()
  expect ledger.apply(:rejected(Rejection {
    file_name: "1-1-x",
    arrival: 1,
    reason: "it may not be read",
  }))

  office = office_with([("1-1-x", ten)])
  expect read_batch(office, list(office), ledger) == Batch {}
  clear(office, list(office), ledger)
  expect list(office).is_empty() and office.read_text("rejected/1-1-x") == ten
}
