// Readers that take the outbox as a whole folder.
import io
import sim
import server/scenarios { main_host, run_command, start_command, wait }
import ./machine { kill_round_at, names_in, order_names, orders, paid, round, send }
import ./main

with scenarios

fn with_tool(scene: fn()) { scenarios.run(main.main, autostart: false, scene) }

fn in_office(change: fn(io.Folder) fails io.Error) {
  main_host().run_function(() => change(io.Folder.open_to_edit("office")) catch e { panic("{e}") })
}

fn ids_in(folder: Str) -> List<Text> {
  if names_in("").has(folder) { orders(folder).map(order => order.id) } else { [] }
}

fn move_outbox(to: Str) { in_office(office => office.rename("outbox", to)) }
fn make_outbox() { in_office(office => office.make_folders("outbox")) }

test "if the outbox is moved while 500 payments are appearing, each appears once" {
  set_time_limit(120s)
  with_tool(() => {
    _ = round("1000")
    ids = List.filled_by(500, at => "p{at.zero_pad(3)}")
    for id in ids { send("1", id, "1") }
    scenarios.set_disk_fault(:slow(1s))
    command = each("round", "watch")
    process = start_command("{command} office --cap 1000")
    while order_names().is_empty() { wait(1s) }
    move_outbox("batch")
    make_outbox()
    wait(10m)
    expect process.exit_code() == if command == "round" { some(0) } else { none }
    scenarios.kill()
    for _ in 0..2 {
      expect ids_in("batch") + ids_in("outbox") == ids
      _ = round("1000")
    }
  })
}

test "if the outbox goes after a kill, a release appears once, or every start names it" {
  set_time_limit(120s)
  with_tool(() => {
    _ = round("1000")
    send("1", "rent", "700")
    operation = each(1..=250)
    is_killed = kill_round_at(operation, "1000") is not none
    if operation == 250 { expect not is_killed }  // So no operation was left out.
    was_in_outbox = not names_in("outbox").is_empty()
    has_appeared = paid() == "rent"
    if each(true, false) { move_outbox("batch") } else { in_office(it => it.remove_tree("outbox")) }

    first = run_command("round office --cap 1000")
    if first.exit_code == 0 {
      expect paid() == if has_appeared { "" } else { "rent" }
      return
    }

    expect is_killed and was_in_outbox
    for result in [first] + ["round", "watch"].map(it => run_command("{it} office --cap 1000")) {
      expect result.exit_code == 1 and result.stderr.contains(`id="rent" amount=700.00`)
    }

    expect paid() == ""
  })
}

test "the outbox can be taken once a round has finished" {
  with_tool(() => {
    send("1", "rent", "700")
    _ = round("1000")
    move_outbox("batch")
    if each(true, false) { make_outbox() }
    send("1", "tax", "100")
    _ = round("1000")
    expect names_in("batch") == ["000000000001.json"] and ids_in("batch") == ["rent"]
    expect names_in("outbox") == ["000000000002.json"] and paid() == "tax"
  })
}
