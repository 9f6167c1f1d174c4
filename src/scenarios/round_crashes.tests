// Kills, power cuts and a failing disk, at each step of a round.
import io
import server/scenarios { day, move_clock, power_loss, run_command, set_disk_fault }
import ./office_helpers {
  collect, kill_round, names_in, on_machine, paid, round, send, send_file, sync_office, with_tool,
}

with scenarios

// Leaves one hold from an earlier round, and five files in the spool.
fn fill_spool() {
  send("2", "old-hold", "101")
  _ = round()
  send("2", "z", "40")
  send("2", "hold", "30")
  send("2", "small", "10")
  send("1", "urgent", "50")
  send_file("1/bad", "nonsense")
  sync_office()
}

fn check_recovery() {
  var bank = collect()
  if each(true, false) { power_loss() }
  _ = round()
  bank += collect()
  expect bank == ["urgent", "z", "small"]

  power_loss()
  move_clock(day)
  expect run_command("round office --cap 1000").exit_code == 0
  expect collect() == ["old-hold", "hold"]
  for folder in ["spool/1", "spool/2", "intake", "staging", "outbox"] {
    expect names_in(folder).is_empty()
  }
}

test "whatever fails, each payment is paid once, in its turn, and no hold is forgotten" {
  set_time_limit(120s)
  with_tool(() => {
    fill_spool()
    _ = simulate(() => run_command("round office --cap 100"))
    check_recovery()
    expect names_in("rejected") == ["000000000006-1-bad"]
  })
}

test "releases that a crash delays until the next day take up that day's room" {
  set_time_limit(120s)
  with_tool(() => {
    _ = round()
    send("1", "a", "60")
    send("1", "b", "40")
    sync_office()
    _ = simulate(only: [:crash], () => run_command("round office --cap 100"))
    first_day = collect()

    // Just one of these fits beside what's left over from the first day.
    move_clock(day)
    for (id, amount) in [("c", "100"), ("d", "60")] { send("2", id, amount) }
    _ = round()
    expect collect() == match first_day.size {
      0 => ["a", "b"]
      1 => ["b", "d"]
      else => ["c"]
    }
  })
}

test "whatever fails in the very first round, the next one works" {
  with_tool(() => {
    send("1", "a", "1")
    on_machine(() => io.sync_tree("."))
    _ = simulate(() => run_command("round office --cap 100"))
    _ = round()
    expect paid() == "a"
  })
}

test "a restart on a full disk pays nothing that a power cut could make it pay again" {
  with_tool(() => {
    _ = round()
    send("1", "a", "60")
    syncs = each(0..=6)
    kill_round("100", syncs, () => not names_in("staging").is_empty())
    set_disk_fault(:full, optional: true)
    log = run_command("round office --cap 100").stderr
    set_disk_fault(:ok)
    first = collect()

    // This kill came while the release's own record was being synced.
    if syncs == 2 {
      expect log.contains("no room to recover the journal") and first.is_empty()
    }

    power_loss()
    _ = round()
    expect first + collect() == ["a"]
  })
}
