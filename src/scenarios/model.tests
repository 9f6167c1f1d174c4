// Compares the real main with a slow model, which is written from SPEC.md and NOTES.md alone.
import server/scenarios { day, move_clock, power_loss, read_file, run_command }
import /src/sample_values { march }
import ./office_helpers {
  collect_orders, files_below, instruction, kill_round, names_in, round, send_file, set_cap,
  set_reserve, status_words, with_tool,
}

// Amounts are in tens, so that payments often fit exactly.
type Priority = Int where 1 <= it <= 3
type Tens = Int where 1 <= it <= 12
type CapTens = Int where 0 <= it <= 20

// Each day begins at 09:00 here, and a reserve's time is a whole hour.
type Hour = Int where 9 <= it <= 11
type ReserveTens = Int where 0 <= it <= 12
data Reserve { tens: ReserveTens, until: Hour? }

fn Reserve.written(self, priority: Int) -> Text {
  time = if @until is some(hour) { "@{hour.zero_pad(2)}:00" } else { "" }
  "{priority}={@tens * 10}{time}"
}

// This counts back through the files that have been sent.
type Earlier = Int where 0 <= it <= 5

table Flaw  | amount: Str {
  not_json  | "ten"
  zero      | "0"
  negative  | "-10"
  part_cent | "10.001"
  odd_field | `10,"currency":"EUR"`
}

type Reference = left_out | empty | may

// A crash comes some syncs after the round begins one of these, so that the short ones get their
// share.
type Phase = starting | picking_up | staging | delivering
type Syncs = Int where 0 <= it <= 6

type Step =
  | arrive(Priority, Tens)
  | arrive_outside_folders(Tens)
  | arrive_malformed(Priority, Flaw)
  | send_again(Earlier, Priority)
  | reuse_id(Earlier, Priority, Tens)
  | change_reference(Earlier, Priority, Reference)
  | run_round
  | crash(Phase, Syncs, cuts_power: Bool)
  | next_day
  | change_cap(CapTens)
  | change_daily_cap(CapTens)
  | next_hour
  | change_reserve(Priority, Reserve)
  | change_daily_reserve(Priority, Reserve?)
  | cancel_hold(Earlier)
  | cancel_any(Earlier)

type Steps = List<Step> where it.size <= 40

// `tens` is none if the contents are malformed. A reference that's left out or empty is no
// reference.
data File {
  name: Text,
  priority: Int?,
  id: Text,
  tens: Int?,
  has_reference: Bool = false,
  contents: Text,
}

data Payment { id: Text, priority: Int, tens: Int, has_reference: Bool }
data Release { payment: Payment, day: Int }

// `spool` and `waiting` are in order of arrival. `day` counts from 0.
data Model {
  spool: List<File> = [],
  waiting: List<Payment> = [],
  released: List<Release> = [],
  canceled: List<Payment> = [],
  rejected: List<File> = [],
  day: Int = 0,
  changed_cap: Int? = none,
  total: Int = 0,
  hour: Int = 9,
  // These two are keyed by priority.
  daily_reserves: Map<Int, Reserve> = Map(),
  changed_reserves: Map<Int, Reserve> = Map(),
}

fn Model.pick_up(edit self, file: File) {
  (some(priority), some(tens)) = (file.priority, file.tens) else return @rejected.push(file)
  sent = Payment { id: file.id, priority, tens, has_reference: file.has_reference }
  if @canceled.any(payment => Payment { ..payment, priority } == sent) { return }
  known = @waiting + @released.map(release => release.payment)
  match known.first_where(payment => payment.id == file.id) {
    none => @waiting.push(sent)
    some(first) => if Payment { ..first, priority } != sent { @rejected.push(file) }
  }
}

// Returns what the command prints, which is nothing if it's refused.
fn Model.cancel(edit self, id: Str) -> Text {
  payment = @waiting.remove(@waiting.find_where(each => each.id == id) else return "")
  @canceled.push(payment)
  "canceled {id}, {payment.tens}0.00 to Ann\n"
}

fn Model.reserve(self, priority: Int) -> Reserve {
  @changed_reserves.get(priority)
    else @daily_reserves.get(priority)
    else Reserve { tens: 0, until: none }
}

fn Model.kept(self, priority: Int) -> Int {
  reserve = @reserve(priority)
  if reserve.until is some(hour) and hour <= @hour { return 0 }
  used = @released.filter(each => each.day == @day and each.payment.priority == priority)
  max(reserve.tens - used.sum(each => each.payment.tens), 0)
}

fn Model.room(self, daily_cap: Int) -> Int { (@changed_cap else daily_cap) - @total }

fn Model.run_round(edit self, daily_cap: Int) {
  for file in replace(edit @spool, []) { @pick_up(file) }
  for priority in 1..=3 {
    for payment in @waiting.filter(each => each.priority == priority) {
      var open = @room(daily_cap)
      for more_urgent in 1..priority { open -= @kept(more_urgent) }
      if payment.tens > open { continue }
      @total += payment.tens
      @released.push(Release { payment, day: @day })
      @waiting.retain(each => each.id != payment.id)
    }
  }
}

// The releases that the bank hasn't had yet take up the new day's room.
fn Model.start_next_day(edit self, paid_count: Int) {
  @day += 1
  @hour = 9
  @changed_cap = none
  @changed_reserves.clear()
  @total = @released[paid_count..].sum(release => release.payment.tens)
}

fn Payment.describe(self) -> Text { "{@priority} {@tens}0.00 {@id}" }

fn Release.describe(self) -> Text {
  date = march(1).plus_days(@day) else panic("a test has few days")
  "{@payment.describe()} {date}"
}

fn Model.orders(self) -> List<Text> {
  List.filled_by(@released.size, at => "{at + 1} {@released[at].describe()}")
}

fn Model.describe_reserve(self, priority: Int) -> Text? {
  reserve = @reserve(priority)
  if reserve.tens == 0 { return none }
  time = if reserve.until is some(hour) { ", until {hour.zero_pad(2)}:00" } else { "" }
  "priority {priority}: reserve {reserve.tens}0.00, kept {@kept(priority) * 10}.00{time}"
}

fn Model.describe_hold(self, payment: Payment, daily_cap: Int) -> Text {
  note = if payment.tens <= @room(daily_cap) { " behind a reserve" } else { "" }
  "held {payment.describe()}{note}"
}

fn Model.states(self, daily_cap: Int) -> List<Text> {
  [1, 2, 3].filter_map(priority => @describe_reserve(priority))
    + @waiting.sorted_by(each => each.priority).map(each => @describe_hold(each, daily_cap))
    + @released.map(each => "released {each.describe()}")
    + @canceled.map(each => "canceled {each.describe()}")
    + @rejected.map(each => "rejected {each.name}")
}

fn original_name(kept_name: Str) -> Text { kept_name.cut_last('-').1 else kept_name }

fn real_states() -> List<Text> {
  status_words().filter_map(words => {
    match words {
      ["priority" | "held" | "released" | "canceled", ..] => words.join(" ")
      ["rejected", name, ..] => "rejected {original_name(name)}"
      else => none
    }
  })
}

fn has_begun(phase: Phase) -> Bool {
  match phase {
    :starting => true
    :picking_up => not names_in("intake").is_empty()
    :staging => not names_in("staging").is_empty()
    :delivering => not names_in("outbox").is_empty()
  }
}

fn valid_file(name: Str, priority: Int?, id: Str, tens: Int) -> File {
  File { name, priority, id, tens, contents: instruction(id, "{tens}0") }
}

// Returns the file that a step sends, if it sends one.
fn file_for(step: Step, name: Str, sent: [File]) -> File? {
  match step {
    :arrive(priority, tens) => valid_file(name, priority, name, tens)
    :arrive_outside_folders(tens) => valid_file(name, none, name, tens)
    :arrive_malformed(priority, flaw) => {
      File { name, priority, id: name, tens: none, contents: instruction(name, flaw.amount) }
    }
    :send_again(back, priority) => File { ..try earlier_file(sent, back), name, priority }
    :reuse_id(back, priority, tens) => {
      valid_file(name, priority, (try earlier_file(sent, back)).id, tens)
    }
    :change_reference(back, priority, reference) => {
      earlier = try earlier_file(sent, back)
      written: Str? = match reference {
        :left_out => none
        :empty => ""
        :may => "May"
      }

      contents = instruction(earlier.id, "{try earlier.tens}0", written)
      File { ..earlier, name, priority, has_reference: reference is :may, contents }
    }
    :run_round | :crash(_, _, _) | :next_day | :change_cap(_) | :change_daily_cap(_) => none
    :next_hour | :change_reserve(_, _) | :change_daily_reserve(_, _) => none
    :cancel_hold(_) | :cancel_any(_) => none
  }
}

fn earlier_file(sent: [File], back: Earlier) -> File? { sent.get(max(sent.size - 1 - back, 0)) }

// A round that crashes is either made whole or not at all, so `models` has each state that the
// office may be in. `paid` is what the bank has taken from the outbox.
data Trial {
  models: List<Model> = [Model {}],
  sent: List<File> = [],
  paid: List<Text> = [],
  daily_cap: Int = 10,
}

fn Trial.send(edit self, file: File) {
  folder = if file.priority is some(number) { "{number}" } else { "soon" }
  send_file("{folder}/{file.name}", file.contents)
  for edit model in @models { model.spool.push(file) }
  @sent.push(file)
}

fn Trial.collect(edit self) {
  for order in collect_orders() {
    @paid.push("{order.release} {order.priority} {order.amount} {order.id} {order.day}")
  }
}

fn Trial.written_cap(self) -> Text { "{@daily_cap * 10}" }

fn Trial.written_reserves(self) -> Text {
  @models[0].daily_reserves.map((priority, each) => each.written(priority)).join(" ")
}

fn Trial.crash(edit self, phase: Phase, later_syncs: Int, cuts_power: Bool) {
  kill_round(@written_cap(), later_syncs, @written_reserves(), () => has_begun(phase))
  if cuts_power { power_loss() }
  @collect()
  for model in copy @models {
    var made = model
    made.run_round(@daily_cap)
    @models.push_unique(made)
  }

  @models.retain(model => model.orders().first_items(@paid.size) == @paid)
  expect not @models.is_empty()
}

fn Trial.cancel(edit self, file: File) {
  result = run_command("cancel office {file.id}")
  expect result.exit_code == if result.stdout.is_empty() { 1 } else { 0 }
  for earlier in replace(edit @models, []) {
    var model = earlier
    if model.cancel(file.id) == result.stdout { @models.push_unique(model) }
  }

  expect not @models.is_empty()
  @sent.push(file)  // So it's likely to be corrected, or sent again.
}

fn Trial.run_round(edit self) {
  _ = round(@written_cap(), @written_reserves())
  @collect()
  for edit model in @models { model.run_round(@daily_cap) }

  // Each payment and each rejected file is listed once, and no file is left anywhere else.
  states = real_states()
  expect @models.map(model => (model.orders(), model.states(@daily_cap))).has((@paid, states))
  @models.retain(model => model.orders() == @paid and model.states(@daily_cap) == states)
  kept =
    names_in("rejected").map(name => (original_name(name), read_file("office/rejected/{name}")))
  expect kept == @models[0].rejected.map(file => (file.name, some(file.contents)))
  for folder in ["spool", "intake", "staging", "outbox"] { expect files_below(folder).is_empty() }
}

fn check_steps(steps: [Step]) {
  var trial = Trial {}
  _ = round()
  for index, step in steps + [:run_round, :next_day, :run_round] {
    match step {
      :run_round => trial.run_round()
      :crash(phase, later_syncs, cuts_power) => trial.crash(phase, later_syncs, cuts_power)
      :next_day => {
        move_clock(day - 1h * (trial.models[0].hour - 9))
        for edit model in trial.models { model.start_next_day(trial.paid.size) }
      }
      :change_cap(tens) => {
        set_cap("{tens * 10}")
        for edit model in trial.models { model.changed_cap = tens }
      }
      :change_daily_cap(tens) => trial.daily_cap = tens
      :next_hour => if trial.models[0].hour < 23 {
        move_clock(1h)
        for edit model in trial.models { model.hour += 1 }
      }
      :change_reserve(priority, reserve) => {
        set_reserve(reserve.written(priority))
        for edit model in trial.models { model.changed_reserves[priority] = reserve }
      }
      :change_daily_reserve(priority, given) => for edit model in trial.models {
        _ = model.daily_reserves.swap_remove(priority)
        if given is some(reserve) { model.daily_reserves[priority] = reserve }
      }
      :cancel_hold(back) => {
        holds = trial.sent.filter(file => trial.models[0].waiting.any(each => each.id == file.id))
        if earlier_file(holds, back) is some(file) { trial.cancel(file) }
      }
      :cancel_any(back) => if earlier_file(trial.sent, back) is some(file) { trial.cancel(file) }
      // The names sort against the order of arrival.
      else => if file_for(step, "p{200 - index}", trial.sent) is some(file) { trial.send(file) }
    }
  }
}

test "any run of files, rounds, crashes, days and operators gives each file the model's state" (
  steps: Steps,
) with scenarios {
  set_time_limit(120s)
  with_tool(() => check_steps(steps))
}
