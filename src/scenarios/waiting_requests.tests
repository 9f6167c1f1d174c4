// The files in which an operator's requests wait, of every kind together.
import server/scenarios { read_file, run_command, write_file }
import ./office_helpers {
  cancel, names_in, paid, round, send, set_cap, set_reserve, status, with_tool,
}

with scenarios

// Under a cap of 1000, the office has released rent, and holds van.
fn with_office(scene: fn()) {
  with_tool(() => {
    send("1", "rent", "700")
    send("2", "van", "400")
    _ = round("1000")
    scene()
  })
}

test "a round takes up a cap, a reserve and a cancel together, and clears all three" {
  with_office(() => {
    send("3", "ink", "350")
    _ = round("1000")
    before = names_in("")
    cancel("van")
    set_reserve("1=900")
    set_cap("1200")
    expect round("1000") == """
      info: the cap is changed for the rest of the day cap=1200.00
      info: a reserve is changed for the rest of the day reserve="1=900.00"
      info: canceled id="van" amount=400.00 priority=2
      info: round day="2027-03-01" released=0 held=1 cap=1200.00 room=500.00 kept=200.00

      """
    expect status().ends_with("350.00  ink         behind a reserve\n") and names_in("") == before
  })
}

test "each damaged request has its own message" {
  with_office(() => {
    (name, advice) = each(
      ("cap.json", "set the cap again: "),
      ("reserve-1.json", "set that reserve again\n"),
      ("cancels.json", "cancels may be lost: "),
    )
    write_file("office/{name}", "")
    result = run_command(each("round office --cap 2000", "status office"))
    expect result.exit_code == 1 and paid() == "rent"
    expect result.stderr.contains("{name}\" is damaged, so {advice}")
  })
}

test "other people's files are left alone, even if their names are like ours" {
  with_office(() => {
    paths = ["outbox/.lock", "outbox/.2.json", "reserve-01.json", "cap.json.bak"]
    for path in paths { write_file("office/{path}", "x") }
    _ = round("1100")
    expect paid() == "rent van" and paths.all(path => read_file("office/{path}") == "x")
  })
}
