// What the log says of a round that was killed.
import server/scenarios
import ./office_helpers { cancel, collect_orders, ids_logged, paid, round, send, status, with_tool }
import ./sweep_helpers { after_the_end, at_each_moment, each_operation, kill_round_at }

with scenarios

fn kill_between_release_and_delivery(operation: Int) -> Bool {
  _ = round("1000")
  send("1", "rent", "700")
  _ = kill_round_at(operation, "1000")
  paid() == "" and status().contains("released 700.00")
}

test "a restart logs the release that it finishes, and doesn't call its file a repeat" {
  set_time_limit(120s)
  at_each_moment(kill_between_release_and_delivery, () => {
    log = round("1000")
    expect paid() == "rent" and not log.contains("sent again")
    expect log.count(`info: released by an earlier round id="rent" amount=700.00 priority=1`) == 1

    send("1", "rent", "700")
    expect round("1000") == """
      info: sent again, and ignored id="rent"
      info: round day="2027-03-01" released=0 held=0 cap=1000.00 room=300.00

      """
  })
}

test "wherever rounds are killed, each logs all that it sends, and only a resend is called one" {
  set_time_limit(120s)
  with_tool(() => {
    send("1", "resent", "10")
    send("1", "old-hold", "150")
    _ = round()
    _ = collect_orders()
    for (id, amount) in [("new", "20"), ("resent", "10"), ("hold", "900"), ("unwanted", "800")] {
      send("1", id, amount)
    }

    var resends = Set<Text>(), bank = List<Text>()
    for at, operation in [each_operation(), each(100, after_the_end), after_the_end] {
      log = kill_round_at(operation, "200").log
      resends.extend(ids_logged(log, "info: sent again"))
      sent = collect_orders()
      for order in sent {
        fields = "id=\"{order.id}\" amount={order.amount}"
        expect log.count("released {fields}") + log.count("an earlier round {fields}") == 1
      }

      // A release that had appeared already isn't logged again.
      expect not ids_logged(log, "info: released").any(id => bank.has(id))
      bank += sent.map(order => order.id)
      if at == 0 and status().contains("unwanted") { cancel("unwanted") }
    }

    expect bank == ["old-hold", "new"] and resends.keys() == ["resent"]
  })
}
