// A journal that's restored and accepted, while the office still has a later round's files.
import server/scenarios { remove_file }
import ./machine {
  Backup, back_up, cancel, kill_round_at, names_in, paid, restore, round, send, status,
}
import ./main

with scenarios

fn with_tool(scene: fn()) { scenarios.run(main.main, autostart: false, scene) }

fn accept(backup: Backup) {
  restore(backup)
  if names_in("").has("journal.count") { remove_file("office/journal.count") }
}

test "after a kill and a restore, each payment goes once, and a canceled one never" {
  set_time_limit(120s)
  with_tool(() => {
    send("1", "rent", "700")
    send("2", "van", "400")
    _ = round("1000")
    backup = back_up()

    operation = each(1..=250)
    _ = kill_round_at(operation, "1200")
    if operation == 250 { expect paid() == "rent van" }  // So no operation was left out.
    if paid() != "rent" { return }

    accept(backup)
    is_canceled = each(false, true)
    if is_canceled { cancel("van") }
    send("1", "tax", "100")
    _ = round("1200")
    (expected, room) = if is_canceled { ("rent tax", "400.00") } else { ("rent tax van", "0.00") }
    expect paid() == expected and status().contains("room {room}\n")
  })
}
