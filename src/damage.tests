// A journal that has lost something, which would otherwise forget a hold or pay twice.
import server/scenarios { remove_file, run_command, write_file }
import ./machine {
  Backup, back_up, collect, kill_round, names_in, paid, restore, round, send, set_cap, with_tool,
}

with scenarios

test "a journal that's restored from before a hold's release doesn't pay it again" {
  with_tool(() => {
    send("1", "hold", "150")
    _ = round()
    backup = back_up()
    _ = round("200")
    expect collect() == ["hold"]

    restore(backup)
    result = run_command("round office --cap 200")
    expect paid() == "" and result.exit_code == 1
  })
}

// Each of these is followed by a round.
type Change = small_payment | large_payment | malformed_file | lower_cap | higher_cap
type History = List<Change> where 1 <= it.size <= 5

// This counts back, through the rounds or through a file's bytes.
type Back = Int where 0 <= it <= 400

type Loss =
  | older_copy(Back)
  | cut_short(Back)
  | zeroed_end(Back)
  | emptied
  | replaced_by_another_file

fn make_change(change: Change, id: Str) {
  match change {
    :small_payment => send("1", id, "10")
    :large_payment => send("1", id, "150")
    :malformed_file => send("1", id, "-1")
    :lower_cap => set_cap("0")
    :higher_cap => set_cap("1000")
  }
}

// A journal's file ends in zeros, which are room for the records to come.
fn kept_part(contents: [u8], back: Back) -> List<u8> {
  copy contents[..max((contents.find_last_where(byte => byte != 0) else 0) + 1 - back, 0)]
}

fn after_loss(loss: Loss, backups: [Backup]) -> Backup {
  if loss is :older_copy(back) { return backups[max(backups.size - 1 - back, 0)] }
  if loss is :replaced_by_another_file { return Map.of_pairs([("notes.txt", [])]) }
  var left = Backup()
  for name, contents in backups.last() else panic("there's one for each round") {
    left[name] = if loss is :cut_short(back) | :zeroed_end(back) {
      kept_part(contents, back)
    } else {
      []
    }

    if loss is :zeroed_end(_) { left.get_or_insert(name, []).grow_to(contents.size, 0) }
  }

  left
}

test "whatever a journal loses, the office has every state that it had, or else it stops" (
  history: History,
  loss: Loss,
) {
  set_time_limit(120s)
  with_tool(() => {
    _ = round()
    var backups = [back_up()] + List<Backup>()
    for at, change in history {
      make_change(change, "p{at}")
      _ = round()
      backups.push(back_up())
    }

    whole = back_up()
    states = run_command("status office --all")
    _ = collect()

    restore(after_loss(loss, backups))
    shown = run_command("status office --all")
    expect shown == states or (shown.exit_code == 1 and shown.stdout == "")

    // It's tried twice, since a supervisor would.
    for _ in 0..2 {
      exit_code = run_command("round office --cap 100").exit_code
      expect paid() == ""
      expect exit_code == 1 or (exit_code == 0 and run_command("status office --all") == states)
    }

    restore(whole)
    _ = round()
    expect run_command("status office --all") == states and paid() == ""
  })
}

test "a backup pays nothing twice, wherever a round and its restart were killed" {
  set_time_limit(120s)
  with_tool(() => {
    send("1", "hold", "150")
    _ = round()
    backup = back_up()
    kill_round("200", each(0..=10), () => not names_in("staging").is_empty())
    kill_round("200", 0, () => paid() != "")
    expect collect() == ["hold"]

    restore(backup)
    expect run_command("round office --cap 200").exit_code == 1 and paid() == ""
  })
}

test "a damaged count stops payments, and an office that has none gets one" {
  with_tool(() => {
    _ = round()
    count = scenarios.read_file("office/journal.count")
    write_file("office/journal.count", each("", "-1", "many"))
    expect run_command("round office --cap 100").stderr.contains(`journal.count" is damaged`)

    remove_file("office/journal.count")
    _ = round()
    expect count is not none and scenarios.read_file("office/journal.count") == count
  })
}
