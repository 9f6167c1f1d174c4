// Cancels that meet a crash, a round, another operator or damage.
import server/scenarios {
  check_all_or_nothing, check_concurrent, power_loss, read_file, remove_file, run_command,
  write_file,
}
import ./office_helpers {
  cancel, collect, collect_orders, kill_round, names_in, paid, round, rows, send, sync_office,
  with_tool,
}

with scenarios

// Under a cap of 100, the office holds van and ink.
fn with_office(scene: fn()) {
  with_tool(() => {
    send("1", "van", "400")
    send("1", "ink", "350")
    _ = round()
    scene()
  })
}

test "a cancel is saved whole or not at all, and keeps an earlier one" {
  set_time_limit(120s)
  with_office(() => {
    if each(true, false) { cancel("ink") }
    check_all_or_nothing("cancel office van", reads: ["status office --all"])
  })
}

test "a cancel that failed and was given again lasts, even if the second was refused" {
  set_time_limit(120s)
  with_office(() => {
    _ = simulate(() => run_command("cancel office van"))
    _ = run_command("cancel office van")
    power_loss()
    _ = round("1000")
    expect paid() == "ink"
  })
}

test "whatever fails in the round that takes up a cancel, it lasts and spares the correction" {
  set_time_limit(120s)
  with_office(() => {
    cancel("van")
    send("1", "van", "140")
    sync_office()
    _ = simulate(() => run_command("round office --cap 100"))
    expect rows("canceled") == ["canceled 1 400.00 van"]
    cancel("ink")
    if each(true, false) { power_loss() }
    _ = round("1000")
    expect collect_orders().map(order => "{order.amount} {order.id}") == ["140.00 van"]
    expect rows("canceled") == ["canceled 1 400.00 van", "canceled 1 350.00 ink"]
    expect names_in("rejected").is_empty()
  })
}

test "whatever failed in the round before it, a payment is paid exactly if its cancel was refused" {
  set_time_limit(120s)
  with_office(() => {
    // This round either holds a new payment, or releases an old hold.
    (id, cap) = each(("tax", "100"), ("van", "400"))
    send("1", "tax", "200")
    sync_office()
    _ = simulate(() => run_command("round office --cap {cap}"))
    is_confirmed = run_command("cancel office {id}").exit_code == 0
    if each(true, false) { power_loss() }
    _ = round("1000")
    expected = ["ink", "tax", "van"].filter(other => other != id or not is_confirmed)
    expect collect().sorted().join(" ") == expected.join(" ")
  })
}

test "a hold's own file, which a crash left in intake, doesn't bring it back" {
  with_tool(() => {
    _ = round()
    send("1", "a", "1")
    send("1", "van", "400")
    kill_round("100", 0, () => paid() == "a")
    expect names_in("intake").size == 2
    cancel("van")
    _ = round("1000")
    expect paid() == "a" and names_in("intake").is_empty() and names_in("rejected").is_empty()
  })
}

test "a cancel comes wholly before or after a round, another cancel or a change of cap" {
  set_time_limit(120s)
  with_office(() => {
    send("1", "van", "40")
    other = each(
      "round office --cap 1000",
      "round office --cap 100",
      "cancel office van",
      "cancel office ink",
      "cap office 5",
    )
    (first, second) = each((other, "cancel office van"), ("cancel office van", other))
    check_concurrent(first, second, reads: ["status office --all"])
  })
}

test "status shows a cancel while a round is taking it up" {
  with_office(() => {
    cancel("van")
    check_concurrent("round office --cap 100", "status office --all", reads: ["status office"])
  })
}

test "a request that's damaged, or isn't this journal's, stops all releases and cancels" {
  with_office(() => {
    cancel("van")
    saved = read_file("office/cancels.json") else panic("it was just saved")
    write_file("office/cancels.json", each("", saved.replace("van", "vat")))
    result = run_command(each("round office --cap 1000", "cancel office ink", "status office"))
    expect result.exit_code == 1 and result.stderr.contains("cancels.json") and paid() == ""

    remove_file("office/cancels.json")
    cancel("van")
    _ = round("1000")
    expect paid() == "ink"
  })
}
