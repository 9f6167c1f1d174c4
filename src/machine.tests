// Helpers for the tests that run the real main on a simulated machine.
import io
import json
import server/scenarios {
  kill, main_host, run_command, set_disk_fault, start_command, wait, write_file,
}
import ./outbox { Order }

pub fn instruction(id: Str, amount: Str) -> Text {
  "\{\"id\":\"{id}\",\"payee\":\"Ann\",\"amount\":{amount}}"
}

// Drops a payment in a folder of the spool, as a file that's named for its id.
pub fn send(folder: Str, id: Str, amount: Str) {
  send_file("{folder}/{id}", instruction(id, amount))
}

pub fn send_file(path: Str, contents: Str) {
  wait(10ms)
  write_file("office/spool/{path}", contents)
}

pub fn names_in(folder: Str) -> List<Text> {
  main_host().run_function(() => {
    (io.Folder.open_to_read("office").list_names(folder)) catch e { panic("{e}") }
  })
}

pub fn files_below(folder: Str) -> List<Text> {
  main_host().run_function(() => {
    entries = (io.Folder.open_to_read("office").walk(folder, _ => true)) catch e { panic("{e}") }
    entries.filter(entry => entry.stat.kind is not :folder).map(entry => entry.name)
  })
}

// The outbox's reader leaves hidden files alone.
pub fn order_names() -> List<Text> { names_in("outbox").filter(name => not name.starts_with(".")) }

pub fn orders() -> List<Order> {
  order_names().map(name => {
    contents = scenarios.read_file("office/outbox/{name}") else panic("it was just listed")
    json.try_decode<Order>(contents) else panic("an order is incomplete")
  })
}

// The ids in the outbox, in order.
pub fn paid() -> Text { orders().map(order => order.id).join(" ") }

// Runs a round, and returns its log.
pub fn round(daily_cap: Str = "100") -> Text {
  result = run_command("round office --cap {daily_cap}")
  expect result.exit_code == 0
  result.stderr
}

// Kills a round in the first sync at which `is_time` holds, or `later_syncs` after that. A round
// that never gets that far runs to its end.
pub fn kill_round(daily_cap: Str, later_syncs: Int, is_time: fn() -> Bool) {
  set_disk_fault(:slow(1s), optional: true)
  process = start_command("round office --cap {daily_cap}")
  wait(500ms)
  while process.exit_code() is none and not is_time() { wait(1s) }
  wait(1s * later_syncs)
  expect process.exit_code() is none | some(0)
  kill()
  set_disk_fault(:ok)
}

// Plays the bank's side, which takes each file out of the outbox for good.
pub fn collect_orders() -> List<Order> {
  taken = orders()
  for name in order_names() {
    main_host().run_function(() => io.remove("office/outbox/{name}") catch e { panic("{e}") })
  }

  taken
}

pub fn collect() -> List<Text> { collect_orders().map(order => order.id) }

pub fn set_cap(amount: Str) { expect run_command("cap office {amount}").exit_code == 0 }

pub fn set_reserve(reserve: Str) {
  expect run_command("reserve office {reserve}").exit_code == 0
}

// Runs a round under a cap of 1000, and returns its log.
pub fn round_with(reserves: Str) -> Text {
  round("1000" + reserves.words().map(reserve => " --reserve {reserve}").join(""))
}

pub fn status() -> Text { run_command("status office").stdout }

pub fn cancel(id: Str) { expect run_command("cancel office {id}").exit_code == 0 }
