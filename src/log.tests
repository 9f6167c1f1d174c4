// What the log says of a round that was killed.
import server/scenarios
import ./machine { kill_round_at, paid, round, send, status }
import ./main

with scenarios

fn with_tool(scene: fn()) { scenarios.run(main.main, autostart: false, scene) }

test "a restart logs the release that it finishes, and doesn't call its file a repeat" {
  with_tool(() => {
    _ = round("1000")
    send("1", "rent", "700")
    _ = kill_round_at(each(1..=250), "1000")
    if paid() != "" or not status().contains("released 700.00") { return }

    log = round("1000")
    expect paid() == "rent" and not log.contains("sent again")
    expect log.count(`info: released by an earlier round id="rent" amount=700.00 priority=1`) == 1

    send("1", "rent", "700")
    expect round("1000") == """
      info: sent again, and ignored id="rent"
      info: round day="2027-03-01" released=0 held=0 cap=1000.00 room=300.00

      """
  })
}
