// What the log says of a round that was killed.
import sim
import server/scenarios { kill, start_command }
import ./machine {
  cancel, collect_orders, ids_logged, kill_round_at, paid, round, send, status, with_tool,
}

with scenarios

test "a restart logs the release that it finishes, and doesn't call its file a repeat" {
  with_tool(() => {
    _ = round("1000")
    send("1", "rent", "700")
    _ = kill_round_at(each(1..=250), "1000")
    if paid() != "" or not status().contains("released 700.00") { return }

    log = round("1000")
    expect paid() == "rent" and not log.contains("sent again")
    expect log.count(`info: released by an earlier round id="rent" amount=700.00 priority=1`) == 1

    send("1", "rent", "700")
    expect round("1000") == """
      info: sent again, and ignored id="rent"
      info: round day="2027-03-01" released=0 held=0 cap=1000.00 room=300.00

      """
  })
}

test "wherever rounds are killed, each logs all that it sends, and only a resend is called one" {
  set_time_limit(120s)
  with_tool(() => {
    send("1", "resent", "10")
    send("1", "old-hold", "150")
    _ = round()
    _ = collect_orders()
    for (id, amount) in [("new", "20"), ("resent", "10"), ("hold", "900"), ("unwanted", "800")] {
      send("1", id, amount)
    }

    var resends = Set<Text>(), bank = List<Text>()
    first = each(1..=400)
    for at, operation in [first, each(100, 1000), 1000] {
      process = start_command("round office --cap 200")
      (_, killed) =
        sim.pause_at_file_operation(operation, 1m, () => process.wait_for_exit(1m), _ => kill())
      if operation >= 400 { expect killed is none }  // So no operation was left out.
      log = process.stderr()
      resends.extend(ids_logged(log, "info: sent again"))
      sent = collect_orders()
      for order in sent {
        fields = "id=\"{order.id}\" amount={order.amount}"
        expect log.count("released {fields}") + log.count("an earlier round {fields}") == 1
      }

      // A release that had appeared already isn't logged again.
      expect not ids_logged(log, "info: released").any(id => bank.has(id))
      bank += sent.map(order => order.id)
      if at == 0 and status().contains("unwanted") { cancel("unwanted") }
    }

    expect bank == ["old-hold", "new"] and resends.keys() == ["resent"]
  })
}
