// Releases in doubt, and how an operator settles them.
import server/scenarios { day, move_clock, run_command }
import ./office_helpers {
  cancel, ids_logged, in_office, kill_round, names_in, orders, paid, round, rows, send, set_cap,
  status, with_tool,
}

with scenarios

// Runs a round that has to stop at a doubt, and returns the ids that it names.
fn ids_in_doubt() -> List<Text> {
  result = run_command("round office --cap 1000")
  expect result.exit_code == 1
  ids_logged(result.stderr, "error: in doubt")
}

// Under a cap of 1000, van is held, and rent and ink are in doubt as releases 1 and 2.
fn with_two_doubts(scene: fn()) {
  with_tool(() => {
    send("1", "rent", "700")
    send("2", "van", "400")
    send("2", "ink", "100")
    kill_round("1000", 0, () => names_in("").has("outbox") and not names_in("outbox").is_empty())
    hidden = names_in("outbox").filter(name => name.ends_with(".json"))
    expect hidden == [".000000000001.json", ".000000000002.json"]
    in_office(office => office.remove_tree("outbox"))
    expect ids_in_doubt() == ["rent", "ink"]
    scene()
  })
}

fn settle(release: Int, was_sent: Bool) {
  stem = "staging/{release.zero_pad(12)}"
  settled = if was_sent { "{stem}.sent" } else { "{stem}.json" }
  in_office(office => office.rename("{stem}.doubt", settled))
}

test "nothing is delivered until every doubt is settled" {
  with_two_doubts(() => {
    settle(1, was_sent: false)
    expect ids_in_doubt() == ["ink"] and paid() == ""

    settle(2, was_sent: true)
    log = round("1000")
    expect log.lines().filter(line => line.contains("released by an earlier round"))
      == [`info: released by an earlier round id="rent" amount=700.00 priority=1`]
    expect log.ends_with("released=0 held=1 cap=1000.00 room=200.00\n")
    expect names_in("outbox") == ["000000000001.json"] and paid() == "rent"
  })
}

test "during a doubt no file is picked up, but an operator's commands work" {
  with_two_doubts(() => {
    send("1", "tax", "50")
    expect ids_in_doubt() == ["rent", "ink"] and names_in("spool/1") == ["tax"]
    expect rows("released") == ["released 1 700.00 rent", "released 2 100.00 ink"]
    expect run_command("cancel office rent").exit_code == 1
    cancel("van")
    set_cap("2000")

    for release in [1, 2] { settle(release, was_sent: false) }
    expect round("1000").ends_with("room=1150.00\n")
    expect orders().map(order => "{order.release} {order.id}") == ["1 rent", "2 ink", "3 tax"]
  })
}

test "a release that's settled the next day is late only if it was never sent" {
  with_two_doubts(() => {
    move_clock(day)
    settle(1, was_sent: true)
    settle(2, was_sent: false)
    _ = round("450")
    expect orders().map(order => "{order.id} {order.day}") == ["ink 2027-03-01"]
    expect status() == """
      2027-03-02: cap 450.00, released 0.00, room 350.00
      an earlier day's releases went out late, and took 100.00 of the room
      STATE  PRIORITY  AMOUNT  ID OR FILE
      held          2  400.00  van

      """
  })
}
