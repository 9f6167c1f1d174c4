// An operator's changes to the cap.
import server/scenarios { check_concurrent, day, move_clock, run_command, write_file }
import ./office_helpers { paid, round, send, set_cap, with_tool }

with scenarios

// The office has released 60 of its daily 100, and holds a payment of 50.
fn with_office(scene: fn()) {
  with_tool(() => {
    send("1", "a", "60")
    send("1", "hold", "50")
    _ = round()
    scene()
  })
}

test "a higher cap releases a hold, and ends with the day" {
  with_office(() => {
    set_cap("110")
    _ = round()
    expect paid() == "a hold"
    expect round().contains("cap=110.00 room=0.00")
    move_clock(day)
    expect round().contains("cap=100.00 room=100.00")
  })
}

test "a lower cap stops later releases, and takes back none" {
  with_office(() => {
    set_cap(each("0", "59", "60.99"))
    send("1", "b", "1")
    _ = round()
    _ = run_command("round office --cap 500")
    expect paid() == "a"
  })
}

test "a change that no round saw on its own day doesn't apply to the next" {
  with_office(() => {
    set_cap("0")
    move_clock(day)
    expect round().contains("too late") and paid() == "a hold"
  })
}

test "a damaged request stops all releases until the cap is set again" {
  with_office(() => {
    write_file("office/cap.json", "")
    send("1", "b", "1")
    expect run_command("round office --cap 100").exit_code == 1 and paid() == "a"
    set_cap("61")
    _ = round()
    expect paid() == "a b"
  })
}

test "a wrong folder or amount is refused" {
  with_office(() => {
    expect run_command("cap {each("offce", "office/spool")} 5").exit_code == 1
    expect run_command("cap office {each("-5", "1.234")}").exit_code == 2
  })
}

test "a lower cap isn't lost, whatever fails in the round that takes it up" {
  with_office(() => {
    set_cap("60")
    send("1", "b", "1")
    _ = simulate(() => run_command("round office --cap 100"))
    expect round().contains("cap=60.00") and paid() == "a"
  })
}

test "a change that's made during a round comes wholly before it or after it" {
  with_office(() => {
    set_cap("110")
    check_concurrent("round office --cap 100", "cap office 0", reads: ["status office --all"])
  })
}

test "a change belongs to the day that it is in the office's time zone, and not the operator's" {
  with_tool(settings: ["TZ=JST-9"], () => {
    _ = round()
    move_clock(7h)  // It's now 01:00 on March 2 in the office, and still March 1 in UTC.
    expect run_command("TZ=UTC0 cap office 0").exit_code == 0
    send("1", "a", "1")
    expect round().contains("cap=0.00") and paid() == ""
  })
}

test "a change applies to the later day that goes on after the clock has gone back" {
  with_office(() => {
    move_clock(-24h)
    set_cap("110")
    expect round().contains(`day="2027-03-01"`) and paid() == "a hold"
  })
}
