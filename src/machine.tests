// Helpers for the tests that run the real main on a simulated machine.
import io
import json
import server/scenarios { main_host, run_command, wait, write_file }
import ./outbox { Order }

pub fn instruction(id: Str, amount: Str) -> Text {
  "\{\"id\":\"{id}\",\"payee\":\"Ann\",\"amount\":{amount}}"
}

// Drops a payment in a folder of the spool, as a file that's named for its id.
pub fn send(folder: Str, id: Str, amount: Str) {
  send_file("{folder}/{id}", instruction(id, amount))
}

pub fn send_file(path: Str, contents: Str) {
  wait(10ms)
  write_file("office/spool/{path}", contents)
}

pub fn names_in(folder: Str) -> List<Text> {
  main_host().run_function(() => {
    (io.Folder.open_to_read("office").list_names(folder)) catch e { panic("{e}") }
  })
}

pub fn files_below(folder: Str) -> List<Text> {
  main_host().run_function(() => {
    entries = (io.Folder.open_to_read("office").walk(folder, _ => true)) catch e { panic("{e}") }
    entries.filter(entry => entry.stat.kind is not :folder).map(entry => entry.name)
  })
}

// The outbox's reader leaves hidden files alone.
pub fn order_names() -> List<Text> { names_in("outbox").filter(name => not name.starts_with(".")) }

pub fn orders() -> List<Order> {
  order_names().map(name => {
    contents = scenarios.read_file("office/outbox/{name}") else panic("it was just listed")
    json.try_decode<Order>(contents) else panic("an order is incomplete")
  })
}

// The ids in the outbox, in order.
pub fn paid() -> Text { orders().map(order => order.id).join(" ") }

// Runs a round, and returns its log.
pub fn round(daily_cap: Str = "100") -> Text {
  result = run_command("round office --cap {daily_cap}")
  expect result.exit_code == 0
  result.stderr
}

pub fn set_cap(amount: Str) { expect run_command("cap office {amount}").exit_code == 0 }
