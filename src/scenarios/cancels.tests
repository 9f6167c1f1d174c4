// An operator's cancels.
import system
import server/scenarios { CommandResult, day, kill, move_clock, run_command, start_command, wait }
import ./office_helpers {
  cancel, exists, instruction, names_in, paid, round, round_with, rows, send, send_file, set_cap,
  status, status_all, with_tool,
}

with scenarios

// Under a cap of 1000, the office has released rent, and holds van and ink.
fn with_office(scene: fn()) {
  with_tool(() => {
    send("1", "rent", "700")
    send_file("2/van", `{"id":"van","payee":"Bo","amount":400}`)
    send_file("2/ink", `{"id":"ink","payee":"Cy","amount":350}`)
    _ = round("1000")
    scene()
  })
}

test "a cancel takes effect at once with nothing running, and doesn't lapse" {
  with_office(() => {
    expect run_command("cancel office van")
      == CommandResult { stdout: "canceled van, 400.00 to Bo\n" }
    expect status() == """
      2027-03-01: cap 1000.00, released 700.00, room 300.00
      STATE  PRIORITY  AMOUNT  ID OR FILE
      held          2  350.00  ink

      """
    expect status_all() == """
      2027-03-01: cap 1000.00, released 700.00, room 300.00
      STATE     PRIORITY  AMOUNT  ID OR FILE
      held             2  350.00  ink
      released         1  700.00  rent        2027-03-01
      canceled         2  400.00  van

      """

    move_clock(day * each(1, 400))
    log = round("1000")
    expect log.contains(`info: canceled id="van" amount=400.00 priority=2`)
    expect log.ends_with("held=0 cap=1000.00 room=650.00\n") and paid() == "rent ink"
    expect not names_in("").has("cancels.json") and not round("1000").contains("canceled")
  })
}

test "a running watch doesn't release a canceled hold" {
  with_office(() => {
    _watcher = start_command("watch office --cap 1000")
    wait(1s)
    cancel("van")
    set_cap("2000")
    wait(1s)
    expect paid() == "rent ink" and status().contains("room 950.00")
  })
}

test "cancels outlast a watch that's killed, and keep their order" {
  with_office(() => {
    _first = start_command("watch office --cap 1000")
    wait(1s)
    cancel("ink")
    cancel("van")
    kill()
    move_clock(day)
    _second = start_command("watch office --cap 1000")
    wait(1s)
    expect paid() == "rent" and status().starts_with("2027-03-02")
    expect rows() == ["released 1 700.00 rent", "canceled 2 350.00 ink", "canceled 2 400.00 van"]
  })
}

test "an id that isn't held is refused, and nothing changes" {
  with_office(() => {
    send("2", "unseen", "5000")
    before = (rows(), names_in(""))
    id = each("tax", "VAN", "va", "van ", "", "rent", "unseen")
    result = run_command("cancel office '{id}'")
    expect result.exit_code == 1 and result.stdout == ""
    expect result.stderr.contains("nothing is held") and result.stderr.contains(id)
    expect (rows(), names_in("")) == before
  })
}

test "a hold is canceled only once, whether or not a round has run since" {
  with_office(() => {
    cancel("van")
    if each(true, false) { _ = round("1000") }
    expect run_command("cancel office van").exit_code == 1
    expect rows() == ["held 2 350.00 ink", "released 1 700.00 rent", "canceled 2 400.00 van"]
  })
}

test "a missing argument or a wrong folder is refused, and no folder is made" {
  with_office(() => {
    expect run_command(each("cancel office", "cancel")).exit_code == 2
    expect run_command("cancel {each("nowhere", "office/spool")} van").exit_code == 1
    expect not exists("nowhere")
  })
}

test "a correction is a new arrival, and doesn't get the canceled hold's place" {
  with_tool(() => {
    send("1", "rent", "700")
    send("2", "van", "4000")
    send("2", "ink", "600")
    _ = round("1000")
    cancel("van")
    send("2", "van", "500")
    _ = round("1000")
    expect rows() == [
      "held 2 600.00 ink",
      "held 2 500.00 van",
      "released 1 700.00 rent",
      "canceled 2 4000.00 van",
    ]

    for expected in ["rent ink", "rent ink van"] {
      move_clock(day)
      _ = round("1000")
      expect paid() == expected
    }

    expect rows()[2..] == ["released 2 500.00 van", "canceled 2 4000.00 van"]
  })
}

test "a cancel leaves the room and a reserve as they were" {
  with_tool(() => {
    send("1", "large", "1200")
    send("3", "small", "300")
    _ = round_with("1=800")
    cancel("large")
    if each(true, false) { _ = round_with("1=800") }
    expect status() == """
      2027-03-01: cap 1000.00, released 0.00, room 1000.00
      priority 1: reserve 800.00, kept 800.00
      STATE  PRIORITY  AMOUNT  ID OR FILE
      held          3  300.00  small       behind a reserve

      """
  })
}

test "a correction has its own priority and can be canceled too, and neither comes back" {
  with_office(() => {
    send("2", "tax", "4000")
    send_file("2/bad", "nonsense")
    _ = round("1000")
    cancel("tax")
    send("3", "tax", "500")
    _ = round("1000")
    cancel("tax")
    for amount in ["4000", "500"] { send_file("1/again-{amount}", instruction("tax", amount)) }
    expect round("9000").count("sent again") == 2 and paid() == "rent van ink"
    expect rows()[3..]
      == ["canceled 2 4000.00 tax", "canceled 3 500.00 tax", "rejected 000000000005-2-bad must be"]
  })
}

test "a cancel doesn't cut short the time that other files have to compete" {
  with_office(() => {
    _watcher = start_command("watch office --cap 1000")
    wait(1s)
    cancel("ink")
    wait(3s)
    send("3", "first", "300")
    cancel("van")
    wait(4s)
    send("1", "urgent", "300")
    wait(2s)
    expect paid() == "rent urgent"
  })
}

test "any id can be canceled, and a sender's text can't control the terminal" {
  with_office(() => {
    id = each("-x", "--all", "a b", "../r/1", "Zoë", "\u{10fe80}")
    send_file("2/odd", instruction(id, "5000").replace("Ann", `A\n\u001b[2J`))
    _ = round("1000")
    expect run_command("cancel office '{system.decode_file_name(id)}'").stdout
      .ends_with(" 5000.00 to A\u{fffd}\u{fffd}[2J\n")
    expect round("1000").contains("held=2")
  })
}
