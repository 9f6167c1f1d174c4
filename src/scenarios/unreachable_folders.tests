// Senders' folders that go out of reach while a round is picking up their files.
import server/scenarios { kill, start_command, wait }
import ./office_helpers { chmod, names_in, paid, round, send, status, with_tool }
import ./sweep_helpers { at_each_moment, interrupt, kill_round_at }

with scenarios

// The spool has a in a sender's own folder, and then b.
fn fill_spool() {
  _ = round("10")
  send("1/north", "a", "1")
  send("2", "b", "1")
}

fn kill_between_the_two_moves(operation: Int) -> Bool {
  fill_spool()
  _ = kill_round_at(operation, "10")
  names_in("spool/1/north").is_empty() and names_in("spool/2") == ["b"]
}

test "after a crash, a folder that can't be listed is logged and left, and the round goes on" {
  set_time_limit(120s)
  at_each_moment(kill_between_the_two_moves, () => {
    chmod("1/north", 0o311)

    command = each("round", "watch")
    process = start_command("{command} office --cap 10")
    wait(10s)
    expect paid() == "a b" and status().contains("room 8.00")
    expect process.exit_code() == if command == "round" { some(1) } else { none }
    expect process.stderr().lines().count(line => line.contains("spool/1/north")) == 1
  })
}

// This sweep has many cases, so it keeps to the operations of the pick-up.
const before_pick_up = 60
const after_pick_up = 160

test "whenever a sender's folder goes out of reach, and however, the other payments still go" {
  set_time_limit(120s)
  with_tool(() => {
    fill_spool()
    (folder, mode) = (each("1", "1/north"), each(0, 0o300, 0o400, 0o500))
    (operation, is_killed) = (each(before_pick_up..=after_pick_up), each(true, false))
    process = start_command("round office --cap 10")
    interrupted = interrupt(
      operation,
      () => { _ = process.wait_for_exit(1m) },
      () => {
        // So no operation of the pick-up was left out.
        if operation == before_pick_up { expect names_in("intake").is_empty() }
        if operation == after_pick_up { expect names_in("intake").size == 2 }
        if is_killed { kill() }
        chmod(folder, mode)
      },
    )

    expect interrupted is not none
    if is_killed { _ = start_command("round office --cap 10").wait_for_exit(1m) }
    expect paid().contains("b")

    chmod(folder, 0o700)
    expect round("10").contains("room=8.00") and paid().words().list().sorted() == ["a", "b"]
  })
}
