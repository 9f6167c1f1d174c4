// Senders' folders that go out of reach while a round is picking up their files.
import sim
import server/scenarios { kill, start_command, wait }
import ./machine { chmod, kill_round_at, names_in, paid, round, send, status, with_tool }

with scenarios

// The spool has a in a sender's own folder, and then b.
fn with_spool(scene: fn()) {
  with_tool(() => {
    _ = round("10")
    send("1/north", "a", "1")
    send("2", "b", "1")
    scene()
  })
}

test "after a crash, a folder that can't be listed is logged and left, and the round goes on" {
  with_spool(() => {
    _ = kill_round_at(each(1..=150), "10")
    if not (names_in("spool/1/north").is_empty() and names_in("spool/2") == ["b"]) { return }
    chmod("1/north", 0o311)

    command = each("round", "watch")
    process = start_command("{command} office --cap 10")
    wait(10s)
    expect paid() == "a b" and status().contains("room 8.00")
    expect process.exit_code() == if command == "round" { some(1) } else { none }
    expect process.stderr().lines().count(line => line.contains("spool/1/north")) == 1
  })
}

test "whenever a sender's folder goes out of reach, and however, the other payments still go" {
  set_time_limit(120s)
  with_spool(() => {
    (folder, mode) = (each("1", "1/north"), each(0, 0o300, 0o400, 0o500))
    (operation, is_killed) = (each(60..=160), each(true, false))
    process = start_command("round office --cap 10")
    _ = sim.pause_at_file_operation(
      operation,
      1m,
      () => process.wait_for_exit(1m),
      _ => {
        // So no operation of the pick-up was left out.
        if operation == 60 { expect names_in("intake").is_empty() }
        if operation == 160 { expect names_in("intake").size == 2 }
        if is_killed { kill() }
        chmod(folder, mode)
      },
    )

    if is_killed { _ = start_command("round office --cap 10").wait_for_exit(1m) }
    expect paid().contains("b")

    chmod(folder, 0o700)
    expect round("10").contains("room=8.00") and paid().words().list().sorted() == ["a", "b"]
  })
}
