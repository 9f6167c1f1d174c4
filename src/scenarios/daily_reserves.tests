// Room that's kept back for urgent payments, on a simulated machine that starts at 09:00 UTC.
import server/scenarios { day, move_clock, power_loss, run_command, start_command, wait }
import ./office_helpers {
  collect, exists, kill_round, names_in, paid, round_with, send, status, sync_office, with_tool,
}

with scenarios

test "routine payments leave room for the payroll" {
  with_tool(() => {
    for n in 1..=9 { send("3", "r{n}", "100") }
    expect round_with("1=800").ends_with("held=7 cap=1000.00 room=800.00 kept=800.00\n")
    expect paid() == "r1 r2"
    expect status() == """
      2027-03-01: cap 1000.00, released 200.00, room 800.00
      priority 1: reserve 800.00, kept 800.00
      STATE  PRIORITY  AMOUNT  ID OR FILE
      held          3  100.00  r3          behind a reserve
      held          3  100.00  r4          behind a reserve
      held          3  100.00  r5          behind a reserve
      held          3  100.00  r6          behind a reserve
      held          3  100.00  r7          behind a reserve
      held          3  100.00  r8          behind a reserve
      held          3  100.00  r9          behind a reserve

      """

    send("1", "payroll", "800")
    expect round_with("1=800").ends_with("room=0.00 kept=0.00\n")
    expect paid() == "r1 r2 payroll"
    expect status() == """
      2027-03-01: cap 1000.00, released 1000.00, room 0.00
      priority 1: reserve 800.00, kept 0.00
      STATE  PRIORITY  AMOUNT  ID OR FILE
      held          3  100.00  r3
      held          3  100.00  r4
      held          3  100.00  r5
      held          3  100.00  r6
      held          3  100.00  r7
      held          3  100.00  r8
      held          3  100.00  r9

      """
  })
}

test "each payment is kept from just what the more urgent reserves have left" {
  with_tool(() => {
    send("0", "a", "100")
    send("1", "b", "120")
    for amount in ["650", "50"] { send("2", "for-{amount}", amount) }
    for amount in ["401", "400"] { send("3", "for-{amount}", amount) }
    expect round_with(each("1=300 2=200", "2=200 5=0 1=300")).ends_with("kept=330.00\n")
    expect paid() == "a b for-50 for-400"
    expect status() == """
      2027-03-01: cap 1000.00, released 670.00, room 330.00
      priority 1: reserve 300.00, kept 180.00
      priority 2: reserve 200.00, kept 150.00
      STATE  PRIORITY  AMOUNT  ID OR FILE
      held          2  650.00  for-650
      held          3  401.00  for-401

      """
  })
}

test "reserves may be more than the cap, and add no room" {
  with_tool(() => {
    send("2", "a", "700")
    send("3", "cent", "0.01")
    _ = round_with("1=300 2=900")
    send("0", "b", "250")
    send("1", "c", "300")
    _ = round_with("1=300 2=900")
    expect paid() == "a b"
    expect status() == """
      2027-03-01: cap 1000.00, released 950.00, room 50.00
      priority 1: reserve 300.00, kept 300.00
      priority 2: reserve 900.00, kept 200.00
      STATE  PRIORITY  AMOUNT  ID OR FILE
      held          1  300.00  c
      held          3    0.01  cent        behind a reserve

      """
  })
}

test "reserves may add up to more than any amount" {
  with_tool(() => {
    send("1", "a", "0.10")
    send("3", "b", "0.01")
    log = round_with("1=92233720368547758.07 2=92233720368547758.07")
    expect log.ends_with("kept=184467440737095516.04\n") and paid() == "a"
  })
}

test "a reserve of 0, or one that has been dropped, is shown nowhere" {
  with_tool(() => {
    _ = round_with("1=800")
    expect round_with(each("", "1=0")).ends_with("room=1000.00\n")
    expect status() == "2027-03-01: cap 1000.00, released 0.00, room 1000.00\n"
  })
}

test "a reserve counts the day's earlier releases, and applies afresh the next day" {
  with_tool(() => {
    send("1", "a", "300")
    _ = round_with("")
    for amount in ["500.01", "500"] { send("3", "for-{amount}", amount) }
    _ = round_with("1=500")
    expect paid() == "a for-500"

    move_clock(day)
    _ = round_with("1=500")
    expect paid() == "a for-500"
  })
}

test "a restart with other reserves, or none, takes effect at once" {
  with_tool(() => {
    send("3", "a", "600")
    _ = round_with("1=800")
    _ = round_with("2=400.01")
    expect paid() == ""
    _ = round_with(each("", "2=0", "2=400", "1=400", "3=800 4=800"))
    expect paid() == "a"
  })
}

test "a badly written reserve, or a priority that's given twice, makes no office" {
  with_tool(() => {
    reserve = each("1=-5", "1=1.001", "x=5", "-1=5", "1=5@24:00", "1=5@", "1=5 --reserve 01=6")
    command = each("round", "watch")
    expect run_command("{command} office --cap 1000 --reserve {reserve}").exit_code == 2
    expect not exists("office")
  })
}

test "watch runs one round at a reserve's time, and the reserve is back after midnight" {
  with_tool(() => {
    move_clock(6h + 30s)
    watcher = start_command("watch office --cap 1000 --reserve 1=800@16:00 --reserve 2=0@15:30")
    wait(1s)
    send("3", "a", "500")
    wait(59m + 28s)
    expect paid() == "" and watcher.stderr().count("info: round") == 2
    wait(2s)
    expect paid() == "a"
    expect status().contains("\npriority 1: reserve 800.00, kept 0.00, until 16:00\n")

    wait(7h + 59m)
    expect watcher.stderr().count("info: round") == 3
    wait(1m)
    expect status().contains("\npriority 1: reserve 800.00, kept 800.00, until 16:00\n")
  })
}

test "a time that comes while watch is stopped is seen when it starts" {
  with_tool(() => {
    move_clock(6h)
    send("3", "a", "500")
    first = start_command("watch office --cap 1000 --reserve 1=800@16:00")
    wait(59m)
    first.signal(:term)
    wait(31m)
    expect paid() == "" and status().contains("kept 800.00")
    _second = start_command("watch office --cap 1000 --reserve 1=800@16:00")
    wait(1s)
    expect paid() == "a"
  })
}

test "watch notices a reserve's time when the clock jumps past it" {
  with_tool(() => {
    send("3", "a", "500")
    _watcher = start_command("watch office --cap 1000 --reserve 1=800@16:00")
    wait(1s)
    move_clock(8h)
    wait(1m)
    expect paid() == "a"
  })
}

test "a reserve's time is in the office's time zone" {
  with_tool(settings: ["TZ=JST-9"], () => {
    send("3", "a", "500")
    _ = round_with("1=800@18:01")
    expect paid() == ""
    move_clock(1m)
    _ = round_with("1=800@18:01")
    expect paid() == "a"
  })
}

test "a reserve that has ended stays so if the clock goes back, until another replaces it" {
  with_tool(() => {
    _ = round_with("1=800@09:00")
    move_clock(each(-1h, -24h))
    expect round_with("1=800@09:00").ends_with("kept=0.00\n")
    expect round_with("1=800@09:30").ends_with("kept=800.00\n")
  })
}

test "a clock that goes back to the evening before doesn't end the day's reserve" {
  with_tool(() => {
    _ = round_with("1=800@16:00")
    move_clock(-10h)
    expect round_with("1=800@16:00").ends_with("kept=800.00\n")
  })
}

// Releases 300 at priority 1 and whatever else is in the spool, and is killed before any goes out.
fn kill_after_release(reserve: Str) {
  send("1", "late", "300")
  kill_round("1000", 0, reserves: reserve, () => not names_in("outbox").is_empty())
  expect paid() == ""
}

test "an earlier day's late release takes room, and uses up no reserve" {
  with_tool(() => {
    _ = round_with("1=500")
    kill_after_release("1=500")
    move_clock(day)
    for amount in ["201", "200"] { send("3", "for-{amount}", amount) }
    expect round_with("1=500").ends_with("room=500.00 kept=500.00\n")
    expect paid() == "late for-200"
  })
}

test "late releases go, even past the new day's reserves" {
  with_tool(() => {
    _ = round_with("")
    kill_after_release("1=500")
    move_clock(day)
    expect round_with("0=1000").ends_with("room=700.00 kept=1000.00\n") and paid() == "late"
  })
}

test "a hold has no note on a day that a late release has opened, unless a reserve is in its way" {
  with_tool(() => {
    (reserve, is_in_the_way) = each(("1=0", false), ("1=100", false), ("1=100.01", true))
    send("1", "a", "500")
    send("3", "hold", "600")
    _ = round_with(reserve)
    expect collect() == ["a"]
    kill_after_release(reserve)
    move_clock(day)
    kill_round("1000", 0, () => paid() == "late")
    expect status().starts_with("2027-03-02") and status().contains("hold")
    expect status().contains("behind a reserve") == is_in_the_way
  })
}

test "whatever fails in a round, a restart keeps back just the same room" {
  set_time_limit(120s)
  with_tool(() => {
    _ = round_with("")
    send("1", "a", "300")
    for amount in ["500.01", "500"] { send("3", "for-{amount}", amount) }
    sync_office()
    _ = simulate(() => run_command("round office --cap 1000 --reserve 1=500 --reserve 2=1@09:00"))
    power_loss()
    expect round_with("1=500 2=1@09:00").ends_with("held=1 cap=1000.00 room=200.00 kept=200.00\n")
    expect paid() == "a for-500"
  })
}
