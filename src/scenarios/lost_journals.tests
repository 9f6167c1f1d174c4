// A journal that's lost, damaged or restored from a backup. It's refused, since it could forget a
// hold or pay twice, unless an operator accepts it by removing journal.count.
import server/scenarios { power_loss, read_file, remove_file, run_command, write_file }
import ./office_helpers {
  cancel, collect, collect_orders, kill_round, names_in, paid, round, rows, send, set_cap, status,
  with_tool,
}
import ./sweep_helpers { each_operation, kill_round_at }

with scenarios

// The contents of the journal's files, by name.
type Backup = Map<Text, List<u8>>

fn back_up() -> Backup {
  Map.of(names_in("journal"), name => {
    (name, scenarios.read_file_bytes("office/journal/{name}") else panic("it was just listed"))
  })
}

fn restore(backup: Backup) {
  for name in names_in("journal") { remove_file("office/journal/{name}") }
  for name, contents in backup { write_file("office/journal/{name}", contents) }
}

test "a journal that's lost, or damaged in its last releases, stops all payments" {
  with_tool(() => {
    send("1", "invoice-7", "100")
    _ = round()
    expect collect() == ["invoice-7"]

    is_lost = each(true, false)
    for name in names_in("journal") {
      path = "office/journal/{name}"
      saved = scenarios.read_file_bytes(path) else panic("it was just listed")
      if is_lost {
        remove_file(path)
      } else {
        write_file(path, saved.replace("invoice-7", "invoice-8"))
      }
    }

    send("1", "invoice-7", "100")
    expect run_command("round office --cap 100").exit_code == 1 and paid() == ""
  })
}

test "a journal that's restored from before a hold's release doesn't pay it again" {
  with_tool(() => {
    send("1", "hold", "150")
    _ = round()
    backup = back_up()
    _ = round("200")
    expect collect() == ["hold"]

    restore(backup)
    result = run_command("round office --cap 200")
    expect paid() == "" and result.exit_code == 1
  })
}

// Each of these is followed by a round.
type Change = small_payment | large_payment | malformed_file | lower_cap | higher_cap
type History = List<Change> where 1 <= it.size <= 5

// This counts back, through the rounds or through a file's bytes.
type Back = Int where 0 <= it <= 400

type Loss =
  | older_copy(Back)
  | cut_short(Back)
  | zeroed_end(Back)
  | emptied
  | replaced_by_another_file

fn make_change(change: Change, id: Str) {
  match change {
    :small_payment => send("1", id, "10")
    :large_payment => send("1", id, "150")
    :malformed_file => send("1", id, "-1")
    :lower_cap => set_cap("0")
    :higher_cap => set_cap("1000")
  }
}

// A journal's file ends in zeros, which are room for the records to come.
fn kept_part(contents: [u8], back: Back) -> List<u8> {
  copy contents[..max((contents.find_last_where(byte => byte != 0) else 0) + 1 - back, 0)]
}

fn after_loss(loss: Loss, backups: [Backup]) -> Backup {
  if loss is :older_copy(back) { return backups[max(backups.size - 1 - back, 0)] }
  if loss is :replaced_by_another_file { return Map.of_pairs([("notes.txt", [])]) }
  var left = Backup()
  for name, contents in backups.last() else panic("there's one for each round") {
    left[name] = if loss is :cut_short(back) | :zeroed_end(back) {
      kept_part(contents, back)
    } else {
      []
    }

    if loss is :zeroed_end(_) { left.get_or_insert(name, []).grow_to(contents.size, 0) }
  }

  left
}

test "whatever a journal loses, the office has every state that it had, or else it stops" (
  history: History,
  loss: Loss,
) {
  set_time_limit(120s)
  with_tool(() => {
    _ = round()
    var backups = [back_up()] + List<Backup>()
    for at, change in history {
      make_change(change, "p{at}")
      _ = round()
      backups.push(back_up())
    }

    whole = back_up()
    states = run_command("status office --all")
    _ = collect()

    restore(after_loss(loss, backups))
    shown = run_command("status office --all")
    expect shown == states or (shown.exit_code == 1 and shown.stdout == "")

    // It's tried twice, since a supervisor would.
    for _ in 0..2 {
      exit_code = run_command("round office --cap 100").exit_code
      expect paid() == ""
      expect exit_code == 1 or (exit_code == 0 and run_command("status office --all") == states)
    }

    restore(whole)
    _ = round()
    expect run_command("status office --all") == states and paid() == ""
  })
}

test "a backup pays nothing twice, wherever a round and its restart were killed" {
  set_time_limit(120s)
  with_tool(() => {
    send("1", "hold", "150")
    _ = round()
    backup = back_up()
    kill_round("200", each(0..=10), () => not names_in("staging").is_empty())
    kill_round("200", 0, () => paid() != "")
    expect collect() == ["hold"]

    restore(backup)
    expect run_command("round office --cap 200").exit_code == 1 and paid() == ""
  })
}

test "a damaged count stops payments, and an office that has none gets one" {
  with_tool(() => {
    _ = round()
    count = read_file("office/journal.count")
    write_file("office/journal.count", each("", "-1", "many"))
    expect run_command("round office --cap 100").stderr.contains(`journal.count" is damaged`)

    remove_file("office/journal.count")
    _ = round()
    expect count is not none and read_file("office/journal.count") == count
  })
}

// Restores a backup as README.md says, even if the office still has a later round's files.
fn accept(backup: Backup) {
  restore(backup)
  if names_in("").has("journal.count") { remove_file("office/journal.count") }
}

test "after a kill and a restore, each payment goes once, and a canceled one never" {
  set_time_limit(120s)
  with_tool(() => {
    send("1", "rent", "700")
    send("2", "van", "400")
    _ = round("1000")
    backup = back_up()

    if not kill_round_at(each_operation(), "1200").was_killed { expect paid() == "rent van" }
    if paid() != "rent" { return }

    accept(backup)
    is_canceled = each(false, true)
    if is_canceled { cancel("van") }
    send("1", "tax", "100")
    _ = round("1200")
    (expected, room) = if is_canceled { ("rent tax", "400.00") } else { ("rent tax van", "0.00") }
    expect paid() == expected and status().contains("room {room}\n")
  })
}

type Priority = Int where 1 <= it <= 2
type Tens = Int where 1 <= it <= 9
type Files = List<(Priority, Tens)> where 1 <= it.size <= 3
type Syncs = Int where 0 <= it <= 3

// Files arrive, and a round is killed some syncs after it has begun to stage or to deliver. The
// journal is then restored, if the bank has seen nothing since the backup.
data Crash { files: Files, is_delivering: Bool, syncs: Syncs, cuts_power: Bool, cancels: Bool }

type Crashes = List<Crash> where 1 <= it.size <= 3

// The number of each file that the bank takes, and the row that `status` should have for it.
fn collect_numbered() -> List<Text> {
  collect_orders().map(order => {
    "{order.release} released {order.priority} {order.amount} {order.id}"
  })
}

test "through any kills and restores, the bank gets just what was released under each number" (
  crashes: Crashes,
) {
  set_time_limit(120s)
  with_tool(() => {
    send("2", "hold", "20")
    _ = round("10")
    backup = back_up()
    var bank = List<Text>()
    var ids: List<Text> = ["hold"]
    for crash in crashes {
      for (priority, tens) in crash.files {
        ids.push("p{ids.size}")
        send("{priority}", ids[ids.size - 1], "{tens}0")
      }

      folder = if crash.is_delivering { "outbox" } else { "staging" }
      before = names_in(folder)
      kill_round("1000", crash.syncs, () => names_in(folder).any(name => not before.has(name)))
      if crash.cuts_power { power_loss() }
      bank += collect_numbered()
      if not bank.is_empty() { continue }

      accept(backup)
      if crash.cancels and not rows("held").is_empty() { cancel("hold") }
    }

    send("1", "last", "1")
    _ = round("1000")
    bank += collect_numbered()
    released = rows("released")
    expect bank == List.filled_by(released.size, at => "{at + 1} {released[at]}")
    listed = (released + rows("canceled")).map(row => { "{row.words().list()[3]}" })
    expect listed.sorted() == (ids + ["last"]).sorted()
    expect names_in("outbox").is_empty() and names_in("staging").is_empty()
  })
}

test "a waiting file that isn't its release's own never appears, however it got there" {
  set_time_limit(120s)
  with_tool(() => {
    _ = round()
    send("1", "rent", "70")
    _ = kill_round_at(each_operation(), "100")
    if paid() != "" { return }

    path = each("staging/000000000001.json", "outbox/.000000000001.json")
    other = `{"release":1,"day":"2027-03-01","priority":1,"id":"van","payee":"Ann","amount":70.00}`
    write_file("office/{path}", "{other}\n")
    result = run_command("round office --cap 100")
    expect (result.exit_code, paid()) == (0, "rent")
      or ((result.exit_code, paid()) == (1, "") and result.stderr.contains("rent"))
  })
}
