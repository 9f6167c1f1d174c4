// Helpers for the tests in this folder, which run the real main on a simulated machine.
import file_details
import io
import json
import server/scenarios {
  kill, main_host, run_command, set_disk_fault, start_command, wait, write_file,
}
import /src/main
import /src/outbox { Order }

// The machine starts with no office, on 2027-03-01 at 09:00 UTC.
pub fn with_tool(settings: [Str] = [], scene: fn()) {
  scenarios.run(main.main, autostart: false, settings: settings, scene)
}

// Makes file calls on the machine, which have to succeed.
pub fn on_machine<R>(calls: fn() -> R fails io.Error) -> R {
  main_host().run_function(() => calls() catch e { panic("{e}") })
}

pub fn in_office<R: Owned>(calls: fn(io.Folder) -> R fails io.Error) -> R {
  on_machine(() => calls(io.Folder.open_to_edit("office")))
}

pub fn exists(path: Path) -> Bool { on_machine(() => io.exists(path)) }

// After this, a power cut can't undo what the test has set up.
pub fn sync_office() { on_machine(() => io.sync_tree("office")) }

// The folder is below the spool, as it is for `send`.
pub fn chmod(folder: Str, mode: Int) {
  spool: Path = "office/spool"
  path = spool.inside(folder) else panic("it's below the spool")
  on_machine(() => file_details.chmod(path, mode))
}

pub fn instruction(id: Str, amount: Str, reference: Str? = none) -> Text {
  field = if reference is some(text) { ",\"reference\":\"{text}\"" } else { "" }
  "\{\"id\":\"{id}\",\"payee\":\"Ann\",\"amount\":{amount}{field}}"
}

// Drops a payment in a folder of the spool, as a file that's named for its id.
pub fn send(folder: Str, id: Str, amount: Str) {
  send_file("{folder}/{id}", instruction(id, amount))
}

pub fn send_file(path: Str, contents: Str) {
  wait(10ms)
  write_file("office/spool/{path}", contents)
}

pub fn names_in(folder: Str) -> List<Text> { in_office(office => office.list_names(folder)) }

pub fn files_below(folder: Str) -> List<Text> {
  entries = in_office(office => office.walk(folder, _ => true))
  entries.filter(entry => entry.stat.kind is not :folder).map(entry => entry.name)
}

// The outbox's reader leaves hidden files alone.
pub fn order_names(folder: Str = "outbox") -> List<Text> {
  names_in(folder).filter(name => not name.starts_with("."))
}

pub fn orders(folder: Str = "outbox") -> List<Order> {
  order_names(folder).map(name => {
    contents = scenarios.read_file("office/{folder}/{name}") else panic("it was just listed")
    json.try_decode<Order>(contents) else panic("an order is incomplete")
  })
}

// The ids in the outbox, in order.
pub fn paid() -> Text { orders().map(order => order.id).join(" ") }

// `reserves` has the daily ones, with spaces between them, as in "1=800@16:00 2=100".
pub fn round_command(daily_cap: Str, reserves: Str = "") -> Text {
  options = reserves.words().map(reserve => " --reserve {reserve}")
  "round office --cap {daily_cap}{options.join("")}"
}

// Runs a round, and returns its log.
pub fn round(daily_cap: Str = "100", reserves: Str = "") -> Text {
  result = run_command(round_command(daily_cap, reserves))
  expect result.exit_code == 0
  result.stderr
}

pub fn round_with(reserves: Str) -> Text { round("1000", reserves) }

// Kills a round in the first sync at which `is_time` holds, or `later_syncs` after that. A round
// that never gets that far runs to its end.
pub fn kill_round(daily_cap: Str, later_syncs: Int, reserves: Str = "", is_time: fn() -> Bool) {
  set_disk_fault(:slow(1s), optional: true)
  process = start_command(round_command(daily_cap, reserves))
  wait(500ms)
  while process.exit_code() is none and not is_time() { wait(1s) }
  wait(1s * later_syncs)
  expect process.exit_code() is none | some(0)
  kill()
  set_disk_fault(:ok)
}

// Plays the bank's side, which takes each file out of the outbox for good.
pub fn collect_orders() -> List<Order> {
  taken = orders()
  for name in order_names() { in_office(office => office.remove("outbox/{name}")) }
  taken
}

pub fn collect() -> List<Text> { collect_orders().map(order => order.id) }

pub fn set_cap(amount: Str) { expect run_command("cap office {amount}").exit_code == 0 }

pub fn set_reserve(reserve: Str) {
  expect run_command("reserve office {reserve}").exit_code == 0
}

pub fn status() -> Text { run_command("status office").stdout }

pub fn status_all() -> Text { run_command("status office --all").stdout }

// The words of each line of `status --all`.
pub fn status_words() -> List<List<Text>> {
  status_all().lines().map(line => line.words().map(word => "{word}"))
}

// The state, priority, amount and id in each of one state's rows of `status --all`. With no state,
// it has every line but the day's totals and the headings, so an unexpected note shows up too.
pub fn rows(state: Str? = none) -> List<Text> {
  lines = status_words()[1..].filter(words => words[0] != "STATE")
  listed = lines.filter(words => state is none or state == words[0])
  listed.map(words => words.first_items(4).join(" "))
}

// The ids in the log's lines that begin with `start`.
pub fn ids_logged(log: Str, start: Str) -> List<Text> {
  log.lines()
    .filter(line => line.starts_with(start))
    .map(line => { "{line.split('"').get(1) else panic("it has an id")}" })
}

pub fn cancel(id: Str) { expect run_command("cancel office {id}").exit_code == 0 }
