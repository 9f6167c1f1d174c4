// An operator's changes to the reserves.
import server/scenarios {
  check_all_or_nothing, check_concurrent, day, move_clock, read_file, run_command, start_command,
  wait, write_file,
}
import ./office_helpers {
  names_in, paid, round_with, send, set_cap, set_reserve, status, with_tool,
}

with scenarios

// It's 09:00. Under 1=800@16:00, the office has released 300 at priority 1, and holds 600.
fn with_office(scene: fn()) {
  with_tool(() => {
    send("1", "a", "300")
    send("3", "hold", "600")
    _ = round_with("1=800@16:00")
    scene()
  })
}

test "a change replaces its priority's amount and time, and ends with the day" {
  with_office(() => {
    set_reserve("2=50")
    expect run_command("reserve office 1=400").stdout
      == "the reserve for priority 1 is 400.00 for the rest of the day\n"
    expect status() == """
      2027-03-01: cap 1000.00, released 300.00, room 700.00
      priority 1: reserve 800.00, kept 500.00, until 16:00
      a reserve of 400.00 for priority 1 is waiting for the next round
      a reserve of 50.00 for priority 2 is waiting for the next round
      STATE  PRIORITY  AMOUNT  ID OR FILE
      held          3  600.00  hold        behind a reserve

      """

    for (later, reserves) in [(0h, "1=800@16:00"), (8h, "1=800@16:00"), (0h, "")] {
      move_clock(later)
      _ = round_with(reserves)
      expect status() == """
        2027-03-01: cap 1000.00, released 300.00, room 700.00
        priority 1: reserve 400.00, kept 100.00
        priority 2: reserve 50.00, kept 50.00
        STATE  PRIORITY  AMOUNT  ID OR FILE
        held          3  600.00  hold        behind a reserve

        """
    }

    set_reserve("2=0")
    _ = round_with("")
    expect paid() == "a hold" and not status().contains("priority 2")

    move_clock(16h)
    _ = round_with("1=800@16:00")
    expect status().lines()[1..] == ["priority 1: reserve 800.00, kept 800.00, until 16:00"]
  })
}

test "a change to 0 outlasts a restart with another reserve" {
  with_office(() => {
    set_reserve("1=0")
    _ = round_with("1=800@16:00")
    expect not round_with("1=900").contains("kept")
  })
}

test "a change starts a round of watch's, and so does its time" {
  with_office(() => {
    _watcher = start_command("watch office --cap 1000 --reserve 1=800@16:00")
    wait(1s)
    expect run_command("reserve office 1=500@09:05").stdout
      == "the reserve for priority 1 is 500.00 until 09:05\n"
    wait(1s)
    expect paid() == "a" and status().contains("kept 200.00, until 09:05")
    wait(5m)
    expect paid() == "a hold"
  })
}

test "changes to the cap and to each priority all count, and the last to one priority" {
  with_office(() => {
    for reserve in ["10=1", "2=500", "2=2"] { set_reserve(reserve) }
    set_cap("1402")
    expect status().lines()[1..5] == [
      "a cap of 1402.00 is waiting for the next round",
      "priority 1: reserve 800.00, kept 500.00, until 16:00",
      "a reserve of 2.00 for priority 2 is waiting for the next round",
      "a reserve of 1.00 for priority 10 is waiting for the next round",
    ]
    expect round_with("1=800@16:00").ends_with("room=502.00 kept=503.00\n")
  })
}

test "a change that no round saw on its own day lapses, and a later one doesn't" {
  with_office(() => {
    set_reserve("1=1000")
    move_clock(day)
    set_reserve("2=7")
    log = round_with("")
    expect log.contains("too late") and log.ends_with("kept=7.00\n") and paid() == "a hold"
  })
}

test "a change can bring back a reserve that a clock which was ahead has ended" {
  with_office(() => {
    move_clock(8h)
    _ = round_with("0=1000 1=800@16:00")
    move_clock(-8h)
    set_reserve("1=800@16:00")
    expect round_with("1=800@16:00").ends_with("kept=500.00\n") and paid() == "a"
  })
}

test "a damaged request stops all releases until that reserve is set again" {
  with_office(() => {
    set_reserve("2=100")
    other = read_file("office/reserve-2.json") else panic("it was just saved")
    write_file("office/reserve-1.json", each("", other))
    expect run_command("round office --cap 1000").exit_code == 1 and paid() == "a"
    set_reserve("1=0")
    expect round_with("").ends_with("kept=100.00\n") and paid() == "a hold"
  })
}

test "a badly written reserve or a wrong folder is refused, and changes nothing" {
  with_office(() => {
    before = names_in("")
    reserve = each("1=-5", "1=1.001", "x=5", "-1=5", "1=5@24:00", "1=5@", "1=5 01=6")
    folder = each("offce", "office/spool")
    expect run_command("reserve office {reserve}").exit_code == 2
    expect run_command("reserve {folder} {reserve}").exit_code == 2
    expect run_command("reserve {folder} 1=5").exit_code == 1
    expect names_in("") == before
  })
}

test "a change is saved whole or not at all" {
  with_office(() => {
    set_reserve("1=5")
    check_all_or_nothing("reserve office 1=400", reads: ["status office"])
  })
}

test "no change is lost, whatever fails in the round that takes it up" {
  set_time_limit(120s)
  with_office(() => {
    set_reserve("1=400")
    set_reserve("2=0.01")
    _ = simulate(() => run_command("round office --cap 1000"))
    expect round_with("").ends_with("kept=100.01\n") and paid() == "a"
  })
}

test "a change that's made during a round or another change comes wholly before it or after it" {
  with_office(() => {
    set_reserve("1=0")
    first = each("round office --cap 1000", "reserve office 2=5", "cap office 900")
    check_concurrent(first, "reserve office 1=900", reads: ["status office --all"])
  })
}
