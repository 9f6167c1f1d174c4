// A journal that's restored and accepted, while the office still has a later round's files.
import server/scenarios { power_loss, remove_file, run_command }
import ./machine {
  Backup, back_up, cancel, collect_orders, kill_round, names_in, paid, restore, round, rows, send,
  status, with_tool,
}
import ./sweeps { each_operation, kill_round_at }

with scenarios

fn accept(backup: Backup) {
  restore(backup)
  if names_in("").has("journal.count") { remove_file("office/journal.count") }
}

test "after a kill and a restore, each payment goes once, and a canceled one never" {
  set_time_limit(120s)
  with_tool(() => {
    send("1", "rent", "700")
    send("2", "van", "400")
    _ = round("1000")
    backup = back_up()

    if not kill_round_at(each_operation(), "1200").was_killed { expect paid() == "rent van" }
    if paid() != "rent" { return }

    accept(backup)
    is_canceled = each(false, true)
    if is_canceled { cancel("van") }
    send("1", "tax", "100")
    _ = round("1200")
    (expected, room) = if is_canceled { ("rent tax", "400.00") } else { ("rent tax van", "0.00") }
    expect paid() == expected and status().contains("room {room}\n")
  })
}

type Priority = Int where 1 <= it <= 2
type Tens = Int where 1 <= it <= 9
type Files = List<(Priority, Tens)> where 1 <= it.size <= 3
type Syncs = Int where 0 <= it <= 3

// Files arrive, and a round is killed some syncs after it has begun to stage or to deliver. The
// journal is then restored, if the bank has seen nothing since the backup.
data Mishap { files: Files, is_delivering: Bool, syncs: Syncs, cuts_power: Bool, cancels: Bool }

type Mishaps = List<Mishap> where 1 <= it.size <= 3

// The number of each file that the bank takes, and the row that `status` should have for it.
fn collect_numbered() -> List<Text> {
  collect_orders().map(order => {
    "{order.release} released {order.priority} {order.amount} {order.id}"
  })
}

test "through any kills and restores, the bank gets just what was released under each number" (
  mishaps: Mishaps,
) {
  set_time_limit(120s)
  with_tool(() => {
    send("2", "hold", "20")
    _ = round("10")
    backup = back_up()
    var bank = List<Text>()
    var ids: List<Text> = ["hold"]
    for mishap in mishaps {
      for (priority, tens) in mishap.files {
        ids.push("p{ids.size}")
        send("{priority}", ids[ids.size - 1], "{tens}0")
      }

      folder = if mishap.is_delivering { "outbox" } else { "staging" }
      before = names_in(folder)
      kill_round("1000", mishap.syncs, () => names_in(folder).any(name => not before.has(name)))
      if mishap.cuts_power { power_loss() }
      bank += collect_numbered()
      if not bank.is_empty() { continue }

      accept(backup)
      if mishap.cancels and not rows("held").is_empty() { cancel("hold") }
    }

    send("1", "last", "1")
    _ = round("1000")
    bank += collect_numbered()
    released = rows("released")
    expect bank == List.filled_by(released.size, at => "{at + 1} {released[at]}")
    listed = (released + rows("canceled")).map(row => { "{row.words().list()[3]}" })
    expect listed.sorted() == (ids + ["last"]).sorted()
    expect names_in("outbox").is_empty() and names_in("staging").is_empty()
  })
}

test "a waiting file that isn't its release's own never appears, however it got there" {
  set_time_limit(120s)
  with_tool(() => {
    _ = round()
    send("1", "rent", "70")
    _ = kill_round_at(each_operation(), "100")
    if paid() != "" { return }

    path = each("staging/000000000001.json", "outbox/.000000000001.json")
    other = `{"release":1,"day":"2027-03-01","priority":1,"id":"van","payee":"Ann","amount":70.00}`
    scenarios.write_file("office/{path}", "{other}\n")
    result = run_command("round office --cap 100")
    expect (result.exit_code, paid()) == (0, "rent")
      or ((result.exit_code, paid()) == (1, "") and result.stderr.contains("rent"))
  })
}
