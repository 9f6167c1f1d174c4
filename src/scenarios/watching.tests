// The watch command, on a simulated machine that starts at 09:00 UTC.
import io
import server/scenarios { HostProcess, move_clock, run_command, start_command, wait }
import ./office_helpers {
  chmod, exists, on_machine, paid, round, send, send_file, set_cap, with_tool,
}

with scenarios

fn with_watcher(scene: fn(HostProcess)) {
  with_tool(() => {
    watcher = start_command("watch office --cap 100")
    wait(1s)
    scene(watcher)
  })
}

test "files that arrive close together, anywhere in the tree, compete in one round" {
  with_watcher(_ => {
    send("2/bank/north", "first", "60")
    wait(4s)
    send("1", "urgent", "60")
    expect paid() == ""
    wait(2s)
    expect paid() == "urgent"
  })
}

test "a steady stream of files doesn't put the round off" {
  with_watcher(_ => {
    for id in ["a", "b", "c"] {
      send("1", id, "1")
      wait(2s)
    }

    expect paid() == "a b c"
  })
}

test "files go in the order that they were seen, whatever their names and times" {
  with_watcher(_ => {
    for id in ["z", "m", "a"] {
      send("1", id, "1")
      move_clock(-10s)
    }

    wait(6s)
    expect paid() == "z m a"
  })
}

test "a higher cap and midnight each start a round, and nothing else does" {
  with_watcher(watcher => {
    for id in ["a", "b", "c"] { send("1", id, "100") }
    wait(6s)
    set_cap("200")
    wait(1s)
    expect paid() == "a b"

    log = watcher.stderr()
    send_file("1/.part", "")
    wait(14h + 59m)
    expect watcher.stderr() == log
    wait(1m)
    expect paid() == "a b c"
  })
}

test "a file that was out of reach is tried again" {
  with_watcher(watcher => {
    send("1", "a", "1")
    chmod("1", 0o500)
    wait(6s)
    expect watcher.stderr().contains("can't pick up")
    chmod("1", 0o700)
    wait(1m)
    expect paid() == "a"
  })
}

test "a second copy is refused until the first has stopped, and status works meanwhile" {
  with_watcher(watcher => {
    second = run_command("{each("watch", "round")} office --cap 100")
    expect second.exit_code == 1 and second.stderr.contains("another payout")
    expect run_command("status office").exit_code == 0

    watcher.signal(:term)
    expect watcher.wait_for_exit(1s) == 143
    expect run_command("round office --cap 100").exit_code == 0
  })
}

test "midnight's round starts at once, and not at the next look at the clock" {
  with_watcher(_ => {
    move_clock(14h + 59m + 30s)
    for id in ["a", "b"] { send("1", id, "100") }
    wait(28s)
    expect paid() == "a"
    wait(2s)
    expect paid() == "a b"
  })
}

test "a watch stops if its office is moved, and a round carries on under the new name" {
  with_tool(() => {
    send("1", "rent", "700")
    send("2", "van", "400")
    _ = round("1000")
    watcher = start_command("watch office --cap 1000")
    wait(1s)
    on_machine(() => io.rename("office", "moved"))
    expect watcher.wait_for_exit(1m) == 1
    expect watcher.stderr().contains("the office's folder was moved or removed")
    expect not exists("office")

    result = run_command("round moved --cap 1100")
    expect result.exit_code == 0 and result.stderr.ends_with("room=0.00\n")
    expect scenarios.read_file("moved/outbox/000000000002.json") is some(order)
      and order.contains(`"id":"van"`)
  })
}
