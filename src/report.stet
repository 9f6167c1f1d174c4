// What operators are told.
import logging
import system
import time { Date }
import unicode
import ./intake { Batch }
import ./ledger { Event, Ledger, Release }
import ./payment { Payment }
import ./requests { Setting, Waiting }
import ./reserve { Reserves }

fn log_payment(message: LogLine, payment: Payment) {
  logging.info(message, [
    ("id", "{payment.id()}"),
    ("amount", "{payment.amount()}"),
    ("priority", "{payment.priority}"),
  ])
}

// The round that made these was cut short, perhaps before it had logged them.
pub fn log_resumed(releases: [Release]) {
  for release in releases { log_payment("released by an earlier round", release.payment) }
}

// `file` is the one that an operator renames to settle it.
pub fn log_doubt(payment: Payment, file: Str) {
  logging.error("in doubt", [
    ("id", "{payment.id()}"),
    ("amount", "{payment.amount()}"),
    ("file", "{file}"),
  ])
}

pub fn log_clock_gone_back(day: Date) {
  logging.warn("the clock has gone back, so the later day goes on", [("day", "{day}")])
}

pub fn log_change(setting: Setting) {
  match setting {
    :cap(cap) => logging.info("the cap is changed for the rest of the day", [("cap", "{cap}")])
    :reserve(reserve) => {
      logging.info("a reserve is changed for the rest of the day", [("reserve", "{reserve}")])
    }
  }
}

pub fn log_lapsed(setting: Setting) {
  match setting {
    :cap(cap) => logging.warn("a change of cap came too late for its day", [("cap", "{cap}")])
    :reserve(reserve) => {
      logging.warn("a change of reserve came too late for its day", [("reserve", "{reserve}")])
    }
  }
}

// This may be more than any Money holds.
fn total_kept(reserves: Reserves) -> LogLine {
  cents = reserves.list().sum(reserve => i128(reserves.kept(reserve).units))
  system.unquoted_line("{cents / 100}.{Int(cents % 100).zero_pad(2)}")
}

// A hold gets a line of its own when it begins, and is counted in each round while it lasts.
pub fn log_round(canceled: [Payment], batch: Batch, decisions: [Event], ledger: Ledger) {
  for payment in canceled { log_payment("canceled", payment) }
  for id in batch.repeats { logging.info("sent again, and ignored", [("id", "{id}")]) }
  for name, rejection in batch.rejections {
    logging.warn("rejected", [("file", "{name}"), ("reason", "{rejection.reason}")])
  }

  for decision in decisions {
    if decision is :released(payment) { log_payment("released", payment) }
    if decision is :held(payment) { log_payment("held", payment) }
  }

  var fields: List<(LogLine, LogLine)> = [
    ("day", "{ledger.day}"),
    ("released", "{decisions.count(decision => decision is :released(_))}"),
    ("held", "{ledger.held.size}"),
    ("cap", "{ledger.cap()}"),
    ("room", "{ledger.room()}"),
  ]
  if not ledger.reserves.list().is_empty() { fields.push(("kept", total_kept(ledger.reserves))) }

  logging.info("round", fields)
}

// A wider id or file name pushes its own note along, and doesn't widen the other rows.
const max_aligned_width = 80

data Row { state: Text, priority: Text = "", amount: Text = "", name: Text, note: Text = "" }

fn payment_row(state: Str, payment: Payment, note: Str) -> Row {
  Row {
    state,
    priority: "{payment.priority}",
    amount: "{payment.amount()}",
    name: payment.id(),
    note,
  }
}

fn format_rows(rows: [Row]) -> Text {
  widths = rows.map(row => unicode.display_width(row.name))
  width = widths.filter(each => each <= max_aligned_width).max() else 0
  cells: List<List<Text>> = rows.map(row => {
    rest = if row.note.is_empty() {
      row.name
    } else {
      "{unicode.pad_end(row.name, width)}  {row.note}"
    }

    [row.state, row.priority, row.amount, rest]
  })

  unicode.format_table(cells, [:left, :right, :right])
}

// The holds are listed in the order of their turns. With `shows_all`, so is all that's finished.
pub fn status(ledger: Ledger, waiting: Waiting, shows_all: Bool) -> Text {
  var text = "{ledger.day}: cap {ledger.cap()}, released {ledger.spent}, room {ledger.room()}\n"
  if ledger.late > 0 {
    text.add("an earlier day's releases went out late, and took {ledger.late} of the room\n")
  }

  for setting in waiting.settings {
    if setting is :cap(cap) { text.add("a cap of {cap} is waiting for the next round\n") }
  }

  for reserve in ledger.reserves.list() {
    kept = ledger.reserves.kept(reserve)
    text.add("priority {reserve.priority}: reserve {reserve.amount}, kept {kept}")
    text.add(if reserve.until is some(until) { ", until {until}\n" } else { "\n" })
  }

  for setting in waiting.settings {
    :reserve(each) = setting else continue
    text.add(
      "a reserve of {each.amount} for priority {each.priority} is waiting for the next round\n"
    )
  }

  var rows = List<Row>()
  for payment in ledger.held.values().sorted_by(each => (each.priority, each.arrival)) {
    if waiting.canceled.has(payment.id()) { continue }
    is_behind_reserve = ledger.open_to(payment) < payment.amount() <= ledger.room()
    rows.push(payment_row("held", payment, if is_behind_reserve { "behind a reserve" } else { "" }))
  }

  if shows_all {
    for _, release in ledger.released {
      rows.push(payment_row("released", release.payment, "{release.day}"))
    }

    for payment in ledger.canceled.values() + waiting.canceled.values() {
      rows.push(payment_row("canceled", payment, ""))
    }

    for name, rejection in ledger.rejected {
      rows.push(Row { state: "rejected", name, note: rejection.reason })
    }
  }

  if rows.is_empty() { return text }
  rows.insert(0, Row { state: "STATE", priority: "PRIORITY", amount: "AMOUNT", name: "ID OR FILE" })
  text + format_rows(rows)
}
