// The round and status commands, when nothing goes wrong.
import server/scenarios { day, move_clock, read_file, run_command }
import ./office_helpers {
  instruction, names_in, orders, paid, round, send, send_file, set_cap, status, status_all,
  with_tool,
}

with scenarios

test "a round releases by priority and arrival, holds what doesn't fit, and logs it" {
  with_tool(() => {
    send("2", "z", "30")
    send("2", "large", "20.01")
    send("2", "small", "15")
    send("1", "urgent", "50")
    send_file("1/note.txt", "pay Bo")
    expect round().lines().last_items(6).join("\n") == """
      warn: rejected file="000000000005-1-note.txt" reason="must be JSON, but has a syntax error at byte 0"
      info: released id="urgent" amount=50.00 priority=1
      info: released id="z" amount=30.00 priority=2
      info: held id="large" amount=20.01 priority=2
      info: released id="small" amount=15.00 priority=2
      info: round day="2027-03-01" released=3 held=1 cap=100.00 room=5.00
      """
    expect paid() == "urgent z small"
    expect read_file("office/rejected/000000000005-1-note.txt") == "pay Bo"
    expect names_in("spool/1").is_empty() and names_in("intake").is_empty()
  })
}

test "a hold carries over, ahead of the next day's arrivals of its priority" {
  with_tool(() => {
    send("2", "a", "70")
    send("2", "hold", "60")
    _ = round()
    _ = round()
    expect paid() == "a"

    move_clock(day)
    send("2", "new", "50")
    send("1", "urgent", "10")
    _ = round()
    expect paid() == "a urgent hold"
  })
}

test "setting the clock back doesn't bring back a day's room" {
  with_tool(() => {
    _ = round()
    move_clock(day)
    send("1", "a", "100")
    _ = round()
    move_clock(each(-24h, -48h))
    send("1", "b", "1")
    expect round().contains("the clock has gone back")
    expect paid() == "a"
  })
}

test "a day begins at midnight in the local time zone" {
  with_tool(settings: ["TZ=JST-9"], () => {
    for id in ["a", "b"] { send("1", id, "100") }
    _ = round()
    move_clock(5h + 59m)
    _ = round()
    expect paid() == "a"
    move_clock(1m)
    _ = round()
    expect orders().map(order => "{order.day}") == ["2027-03-01", "2027-03-02"]
  })
}

test "the cap has to be given, in whole cents" {
  with_tool(() => {
    options = each("", " --cap -1", " --cap 1.001", " --cap lots")
    expect run_command("round office{options}").exit_code == 2
  })
}

test "status shows the room and the holds, and with --all the state of everything" {
  with_tool(() => {
    expect run_command("status office").exit_code == 1
    send("2", "later", "1000")
    send("1", "a", "60")
    send("1", "sooner", "50")
    send("soon", "lost", "1")
    _ = round()
    set_cap("70")
    expect status_all() == """
      2027-03-01: cap 100.00, released 60.00, room 40.00
      a cap of 70.00 is waiting for the next round
      STATE     PRIORITY   AMOUNT  ID OR FILE
      held             1    50.00  sooner
      held             2  1000.00  later
      released         1    60.00  a                       2027-03-01
      rejected                     000000000004-none-lost  it isn't in a priority's folder

      """

    _ = round()
    expect status() == """
      2027-03-01: cap 70.00, released 60.00, room 10.00
      STATE  PRIORITY   AMOUNT  ID OR FILE
      held          1    50.00  sooner
      held          2  1000.00  later

      """
  })
}

test "the outbox's file has the instruction's own payee, amount and reference" {
  with_tool(() => {
    send_file("7/x", `{"reference":"May \"rent\"","amount":19.9,"payee":"Zoë","id":"r/1"}`)
    _ = round()
    expect read_file("office/outbox/000000000001.json") == """
      \{"release":1,"day":"2027-03-01","priority":7,"id":"r/1","payee":"Zoë","amount":19.90,"reference":"May \\"rent\\""}

      """
  })
}

test "one long id doesn't make every line of status long" {
  with_tool(() => {
    for id in ["a", "b", "c"] { send("1", id, "1") }
    send_file("1/long", instruction("x".repeat(10_000), "1"))
    _ = round()
    expect status_all().size < 11_000
  })
}

test "whatever is long in a file, status grows by no more than that file and a line" {
  with_tool(() => {
    for id in ["a", "b", "c"] { send("1", id, each("1", "1000")) }
    send_file("1/bad", "nonsense")
    _ = round()
    before = status_all()

    long = "x".repeat(10_000)
    contents = each(
      instruction(long, "1"),
      instruction(long, "1000"),
      instruction("d", "\"{long}\""),
      instruction("d", "1,\"reference\":\"{long}\""),
      instruction("d", "1,\"{long}\":1,\"{long}\":2"),
      instruction("d", "1").replace("Ann", long),
    )
    send_file("1/{each("d", "d".repeat(255))}", contents)
    _ = round()
    after = status_all()
    expect after.lines().size == before.lines().size + 1
    expect after.size <= before.size + contents.size + 400
  })
}
