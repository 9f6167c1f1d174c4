// Readers that take the outbox as a whole folder.
import server/scenarios {
  kill, main_host, power_loss, run_command, set_disk_fault, start_command, wait,
}
import ./office_helpers { in_office, names_in, order_names, orders, paid, round, send, with_tool }
import ./sweep_helpers { each_operation, interrupt_round, kill_round_at }

with scenarios

fn ids_in(folder: Str) -> List<Text> {
  if names_in("").has(folder) { orders(folder).map(order => order.id) } else { [] }
}

fn move_outbox(to: Str) { in_office(office => office.rename("outbox", to)) }
fn make_outbox() { in_office(office => office.make_folders("outbox")) }

test "if the outbox is moved while 500 payments are appearing, each appears once" {
  set_time_limit(120s)
  with_tool(() => {
    _ = round("1000")
    ids = List.filled_by(500, at => "p{at.zero_pad(3)}")
    for id in ids { send("1", id, "1") }
    set_disk_fault(:slow(1s))
    command = each("round", "watch")
    process = start_command("{command} office --cap 1000")
    while order_names().is_empty() { wait(1s) }
    move_outbox("batch")
    make_outbox()
    wait(10m)
    expect process.exit_code() == if command == "round" { some(0) } else { none }
    kill()
    for _ in 0..2 {
      expect ids_in("batch") + ids_in("outbox") == ids
      _ = round("1000")
    }
  })
}

test "if the outbox goes after a kill, a release appears once, or every start names it" {
  set_time_limit(120s)
  with_tool(() => {
    _ = round("1000")
    send("1", "rent", "700")
    is_killed = kill_round_at(each_operation(), "1000").was_killed
    was_in_outbox = not names_in("outbox").is_empty()
    has_appeared = paid() == "rent"
    if each(true, false) { move_outbox("batch") } else { in_office(it => it.remove_tree("outbox")) }

    first = run_command("round office --cap 1000")
    if first.exit_code == 0 {
      expect paid() == if has_appeared { "" } else { "rent" }
      return
    }

    expect is_killed and was_in_outbox
    for result in [first] + ["round", "watch"].map(it => run_command("{it} office --cap 1000")) {
      expect result.exit_code == 1 and result.stderr.contains(`id="rent" amount=700.00`)
    }

    expect paid() == ""
  })
}

test "the outbox can be taken once a round has finished" {
  with_tool(() => {
    send("1", "rent", "700")
    _ = round("1000")
    move_outbox("batch")
    if each(true, false) { make_outbox() }
    send("1", "tax", "100")
    _ = round("1000")
    expect names_in("batch") == ["000000000001.json"] and ids_in("batch") == ["rent"]
    expect names_in("outbox") == ["000000000002.json"] and paid() == "tax"
  })
}

type Taking = move_it | move_and_replace | remove_it | remove_and_replace | empty_it

// `paid` has each id that the reader has seen. It goes on reading the folders that it has moved.
data Reader { paid: List<Text> = [], batches: List<Text> = [] }

fn Reader.read(edit self) {
  for folder in @batches + ["outbox"] {
    if not names_in("").has(folder) { continue }
    @paid += ids_in(folder)
    for name in order_names(folder) { in_office(office => office.remove("{folder}/{name}")) }
  }
}

fn Reader.take_outbox(edit self, taking: Taking) {
  @read()
  if not names_in("").has("outbox") { return }
  if taking is :move_it | :move_and_replace {
    batch = "batch{@batches.size}"
    move_outbox(batch)
    @batches.push(batch)
  } else if taking is :empty_it {
    for name in names_in("outbox") { in_office(office => office.remove("outbox/{name}")) }
  } else {
    // Otherwise the fake disk can undo a move into it at any later power cut, even once staging/
    // has been synced without that file, which a real disk can't.
    in_office(office => office.sync("outbox"))
    in_office(office => office.remove_tree("outbox"))
  }

  if taking is :move_and_replace | :remove_and_replace { make_outbox() }
}

fn send_three() {
  _ = round()
  for id in ["a", "b", "c"] { send("1", id, "1") }
}

test "whenever the outbox is taken from a running round, each release appears once, in order" {
  set_time_limit(120s)
  with_tool(() => {
    send_three()
    taking = each(Taking.all)
    taken = interrupt_round(each_operation(), () => {
      var reader = Reader {}
      reader.take_outbox(taking)
      reader
    })

    var reader = take taken else return
    reader.read()
    expect reader.paid == ["a", "b", "c"]

    // Nothing is left to stop the reader from removing a folder that it has finished.
    for batch in reader.batches { expect names_in(batch).is_empty() }
    _ = round()
    expect paid() == ""
  })
}

type Syncs = Int where 0 <= it <= 6

// A round has decided. The outbox may be taken before it's killed, and again afterward.
data Disturbance {
  at: Syncs,
  during: Taking?,
  kill_after: Syncs,
  cuts_power: Bool,
  afterward: Taking?,
}

type Disturbances = List<Disturbance> where 1 <= it.size <= 3

// Does as README.md says for each release that the log has as in doubt.
fn Reader.settle(edit self, log: Str) {
  @read()
  for line in log.lines().filter(line => line.starts_with("error: in doubt")) {
    [_, id, _, file, ..] = line.split('"').list() else panic("it has an id and a file")
    settled = file.replace(".doubt", if @paid.has(id) { ".sent" } else { ".json" })
    in_office(office => office.rename(file, settled))
  }
}

fn Reader.suffer(edit self, disturbance: Disturbance) {
  set_disk_fault(:slow(1s), optional: true)
  process = start_command("round office --cap 100")
  wait(500ms)
  while process.exit_code() is none and not process.stderr().contains("released") { wait(1s) }
  wait(1s * disturbance.at)
  if disturbance.during is some(taking) {
    main_host().pause(400ms)
    set_disk_fault(:ok)
    @take_outbox(taking)
    set_disk_fault(:slow(1s), optional: true)
  }

  wait(1s * disturbance.kill_after)
  exit_code = process.exit_code()
  kill()
  set_disk_fault(:ok)
  if disturbance.cuts_power { power_loss() }
  if disturbance.afterward is some(taking) { @take_outbox(taking) }
  if exit_code == 1 { @settle(process.stderr()) }
}

fn check_disturbances(disturbances: [Disturbance]) {
  with_tool(() => {
    send_three()
    var reader = Reader {}
    for disturbance in disturbances { reader.suffer(disturbance) }
    result = run_command("round office --cap 100")
    if result.exit_code != 0 {
      expect result.exit_code == 1
        and disturbances.any(it => (it.during else it.afterward) is not none)
      reader.settle(result.stderr)
    }

    _ = round()
    reader.read()
    expect reader.paid.sorted() == ["a", "b", "c"]
    expect names_in("outbox").is_empty() and names_in("staging").is_empty()
  })
}

test "through any kills and takings, each release appears once, if need be by settling it" (
  disturbances: Disturbances,
) {
  set_time_limit(120s)
  check_disturbances(disturbances)
}

test "a file that's staged again is whole when it appears, even after a kill and a power cut" {
  check_disturbances([
    Disturbance { at: 0, during: none, kill_after: 0, cuts_power: false, afterward: none },
    Disturbance {
      at: 0,
      during: :remove_and_replace,
      kill_after: 4,
      cuts_power: false,
      afterward: none,
    },
    Disturbance { at: 3, during: none, kill_after: 0, cuts_power: true, afterward: none },
  ])
}

test "whatever fails while releases are found to be in doubt, they can be settled" {
  set_time_limit(120s)
  with_tool(() => {
    send_three()
    var reader = Reader {}
    reader.suffer(Disturbance {
      at: 3,
      during: none,
      kill_after: 0,
      cuts_power: false,
      afterward: :remove_it,
    })

    _ = simulate(() => run_command("round office --cap 100"))
    result = run_command("round office --cap 100")
    expect result.exit_code == 1
    reader.settle(result.stderr)
    _ = simulate(() => run_command("round office --cap 100"))
    reader.read()
    power_loss()
    _ = round()
    reader.read()
    expect reader.paid == ["a", "b", "c"]
  })
}

test "a release that's settled as never sent appears once, even after a kill and a power cut" {
  check_disturbances([
    Disturbance {
      at: 0,
      during: none,
      kill_after: 1,
      cuts_power: false,
      afterward: :remove_and_replace,
    },
    Disturbance { at: 0, during: none, kill_after: 0, cuts_power: false, afterward: none },
    Disturbance { at: 2, during: none, kill_after: 1, cuts_power: true, afterward: none },
  ])
}
