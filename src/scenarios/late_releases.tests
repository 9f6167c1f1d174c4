// Releases that a crash or a slow disk keeps from the outbox until a later day, or until the cap
// has changed.
import server/scenarios {
  day, move_clock, power_loss, run_command, set_disk_fault, start_command, wait,
}
import ./office_helpers {
  collect, collect_orders, kill_round, names_in, order_names, round, send, set_cap, status,
  with_tool,
}
import ./sweep_helpers { at_each_moment, each_operation, interrupt_round }

with scenarios

// On March 1, a for 60 and b for 40 are released, and the bank gets only the first `paid_count`.
fn with_delayed_releases(paid_count: Int, scene: fn()) {
  with_tool(() => {
    _ = round()
    send("1", "a", "60")
    send("1", "b", "40")
    kill_round(
      "100",
      0,
      () => not names_in("outbox").is_empty() and order_names().size == paid_count,
    )
    expect collect().size == paid_count
    scene()
  })
}

// The largest of these that fits takes all of a room of 100, 60 or 10.
fn send_rivals() {
  for amount in ["100", "60", "10"] { send("2", "for-{amount}", amount) }
}

test "after two midnights, late releases keep their own day, and take only the third day's room" {
  paid_count = each(0, 1)
  with_delayed_releases(paid_count, () => {
    move_clock(day * 2)
    send_rivals()
    _ = round()
    expect collect_orders().map(order => "{order.id} {order.day}") == match paid_count {
      0 => ["a 2027-03-01", "b 2027-03-01"]
      else => ["b 2027-03-01", "for-60 2027-03-03"]
    }

    move_clock(day)
    _ = round()
    expect collect() == ["for-100"]
  })
}

test "a second crash leaves the third day charged for just what's still to go" {
  set_time_limit(120s)
  with_delayed_releases(0, () => {
    move_clock(day)
    _ = simulate(only: [:crash, :power_loss], () => run_command("round office --cap 100"))
    second_day = collect()

    move_clock(day)
    send_rivals()
    _ = round()
    expect second_day + collect() == match second_day.size {
      0 => ["a", "b"]
      1 => ["a", "b", "for-60"]
      else => ["a", "b", "for-100"]
    }
  })
}

test "late releases are charged once, however the day's first round ends" {
  set_time_limit(120s)
  with_delayed_releases(1, () => {
    move_clock(day)
    _ = simulate(only: [:crash, :power_loss], () => run_command("round office --cap 100"))
    before_restart = collect()
    send_rivals()
    _ = round()
    expect before_restart + collect() == ["b", "for-60"]
  })
}

test "late releases go under any new cap, and only what they leave of it is room" {
  with_delayed_releases(1, () => {
    move_clock(day)
    (cap, rival) = each(
      ("0", ""),
      ("49.99", ""),
      ("50", "for-10"),
      ("139.99", "for-60 for-10"),
      ("140", "for-100"),
    )
    is_operators = each(true, false)
    if is_operators { set_cap(cap) }
    if each(true, false) { power_loss() }
    send_rivals()
    _ = round(if is_operators { "100" } else { cap })
    expect collect().join(" ") == "b {rival}".trim()
  })
}

test "a cap that's changed on the day of the crash takes back no release, and counts them all" {
  with_delayed_releases(0, () => {
    (cap, expected) = each(("0", "a b"), ("109.99", "a b"), ("110", "a b for-10"))
    set_cap(cap)
    send_rivals()
    _ = round()
    expect collect().join(" ") == expected
  })
}

test "a cap that's changed after the crash lapses at midnight, and the late releases don't" {
  with_delayed_releases(1, () => {
    set_cap(each("0", "1000"))
    move_clock(day * each(1, 2))
    send_rivals()
    expect round().contains("too late") and collect() == ["b", "for-60"]
    expect status().contains("went out late, and took 40.00 of the room")
  })
}

test "if midnight comes during a round, the new day is charged for what hasn't gone by then" {
  with_tool(() => {
    _ = round()
    send("1", "a", "60")
    send("1", "b", "40")
    set_disk_fault(:slow(1s))
    process = start_command("round office --cap 100")
    syncs = each(0..=30)
    wait(1s * syncs + 500ms)
    if syncs == 30 { expect process.exit_code() == 0 }  // So no sync was left out.
    paid_count = order_names().size
    move_clock(day)
    expect process.wait_for_exit(1m) == 0
    set_disk_fault(:ok)

    send_rivals()
    _ = round()
    expect collect() == match paid_count {
      0 => ["a", "b"]
      1 => ["a", "b", "for-60"]
      else => ["a", "b", "for-100"]
    }
  })
}

// Returns whether midnight came while the file was in the outbox under its hidden name.
fn pause_over_midnight(operation: Int) -> Bool {
  _ = round()
  send("1", "a", "100")
  was_hidden = interrupt_round(operation, () => {
    is_hidden = names_in("outbox").has(".000000000001.json")
    if is_hidden { move_clock(day) }
    is_hidden
  })

  was_hidden == true
}

test "a file that goes out after a pause over midnight takes up the new day's room" {
  set_time_limit(120s)
  at_each_moment(pause_over_midnight, () => {
    send("1", "b", "100")
    _ = round()
    expect collect() == ["a"]
  })
}

test "whichever file operation midnight comes at, the new day is charged for all that it pays" {
  set_time_limit(120s)
  with_tool(() => {
    _ = round()
    send("1", "a", "60")
    send("1", "b", "40")
    first_day = interrupt_round(each_operation(), () => {
      paid_count = order_names().size
      move_clock(day)
      paid_count
    })

    paid_count = first_day else return
    send_rivals()
    _ = round()
    expect collect() == match paid_count {
      0 => ["a", "b"]
      1 => ["a", "b", "for-60"]
      else => ["a", "b", "for-100"]
    }
  })
}
