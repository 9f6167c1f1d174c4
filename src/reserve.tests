import ./sample_values { march }

test "a reserve reads back as it's written" (reserve: Reserve) {
  expect Reserve.read("{reserve}") == reserve
}

test "a priority is read like a folder's name, and an amount like a cap" {
  expect Reserve.read("01=.5") == Reserve { priority: 1, amount: 0.50 }
  expect Reserve.read("0=1e3@23:59")
    == Reserve { priority: 0, amount: 1000, until: Time { hour: 23, minute: 59 } }
}

test "anything else isn't a reserve" {
  expect Reserve.read(each("", "1", "1=", "=5", "+1=5", "1=5=6", "1=@16:00", " 1=5")) is none
  expect Reserve.read("{each("9".repeat(20), "1")}={"9".repeat(20)}") is none
  until = each("16", "9:00", "16:0", "16:60", "16:00:00", "+1:00", "16:00@17:00", "1600")
  expect Reserve.read("1=5@{until}") is none
}

test "a time that the clocks skip comes as they jump, and one that they repeat comes at first" {
  berlin = zone.parse_posix("CET-1CEST,M3.5.0,M10.5.0/3") else panic("that's a zone")
  for minute in [0, 30] {
    expect "{Time { hour: 2, minute }.moment_on(march(28), berlin)}" == "2027-03-28T01:00:00.000Z"
  }

  autumn = time.Date { year: 2027, month: 10, day: 31 }
  expect "{Time { hour: 2, minute: 30 }.moment_on(autumn, berlin)}" == "2027-10-31T00:30:00.000Z"
}
