import system { FakeDisk, FakeLog }
import tasks

with Fs, Disk, FileInfo, FileControl = FakeDisk.new(), Log = FakeLog.new()

const whole = `{"id":"a","payee":"Ann","amount":1}`

fn empty_office() -> io.Folder {
  office = io.Folder.open_or_create("office")
  for folder in ["intake", "spool/1/bank", "spool/1/.draft", "spool/02", "spool/soon"] {
    office.make_folders(folder)
  }

  office
}

fn drop_file(office: io.Folder, path: Str, contents: Str = whole) {
  _ = tasks.sleep(1s)
  Fs.time = Clock.now().ms() * 1_000_000
  office.save("spool/{path}", contents)
}

test "files are numbered as they arrived, from any depth, and hidden ones are left" {
  office = empty_office()
  for path in ["02/z", "1/bank/y", "1/.part", "1/.draft/d", "soon/x", "7"] {
    drop_file(office, path)
  }

  expect pick_up(office, 4) == Leftovers {}
  expect office.list_names("intake")
    == ["000000000005-2-z", "000000000006-1-y", "000000000007-none-x", "000000000008-none-7"]
  expect intake.list(office).map(file => file.priority) == [2, 1, none, none]
  expect office.exists("spool/1/.part") and office.exists("spool/1/.draft/d")
}

test "a file with the longest name is picked up" {
  office = empty_office()
  drop_file(office, "1/{"é".repeat(127)}")
  expect pick_up(office, 0) == Leftovers {} and intake.list(office).size == 1
}

test "a file that's still open is left until it's closed" {
  office = empty_office()
  file = office.open_to_write("spool/1/a")
  file.add(whole)
  expect pick_up(office, 0) == Leftovers { unfinished: 1 }
  file.close()
  expect pick_up(office, 0) == Leftovers {} and intake.list(office).size == 1
}

test "an empty file is left for a minute" {
  office = empty_office()
  drop_file(office, "1/a", "")
  expect pick_up(office, 0) == Leftovers { unfinished: 1 }
  _ = tasks.sleep(59s)
  expect pick_up(office, 0) == Leftovers { unfinished: 1 }
  _ = tasks.sleep(2s)
  expect pick_up(office, 0) == Leftovers {} and intake.list(office).size == 1
}

test "another user's file is taken once it's whole, or has had a minute" {
  office = empty_office()
  drop_file(office, "1/half", whole[..20])
  drop_file(office, "1/whole")
  Fs.user = 1000
  expect pick_up(office, 0) == Leftovers { unfinished: 1 }
  expect office.list_names("intake") == ["000000000001-1-whole"]
  _ = tasks.sleep(1m)
  expect pick_up(office, 0) == Leftovers {} and intake.list(office).size == 2
}

test "a folder that can't be read or emptied doesn't hold up the others" {
  office = empty_office()
  for path in ["1/bank/a", "02/b"] { drop_file(office, path) }
  file_details.chmod("office/spool/1/bank", each(0, 0o400, 0o500))
  expect pick_up(office, 0) == Leftovers { stuck: 1 }
  expect intake.list(office).map(file => file.priority) == [2]
}

test "a plan that a crash left is finished first, whatever upstream has done since" {
  office = empty_office()
  for path in ["1/bank/a", "02/b"] { drop_file(office, path) }
  var leftovers = Leftovers {}
  office.save(plan_path, bytes.encode(plan_moves(office, 0, Arrivals.new(), edit leftovers)))
  office.remove_tree("spool/1")
  drop_file(office, "1")
  expect pick_up(office, 0) == Leftovers {}
  expect office.list_names("intake") == ["000000000002-2-b", "000000000003-none-1"]
}
