// What operators are told.
import logging
import ./ledger { Event, Ledger }
import ./payment { Payment }

fn log_payment(message: LogLine, payment: Payment) {
  logging.info(message, [
    ("id", "{payment.id()}"),
    ("amount", "{payment.amount()}"),
    ("priority", "{payment.priority}"),
  ])
}

// A hold gets a line of its own when it begins, and is counted in each round while it lasts.
pub fn log_round(decisions: [Event], repeats: [Text], ledger: Ledger) {
  for id in repeats { logging.info("sent again, and ignored", [("id", "{id}")]) }
  for decision in decisions {
    if decision is :released(payment) { log_payment("released", payment) }
    if decision is :held(payment) { log_payment("held", payment) }
    if decision is :rejected(rejection) {
      logging.warn("rejected", [
        ("file", "{rejection.file_name}"),
        ("reason", "{rejection.reason}"),
      ])
    }
  }

  logging.info("round", [
    ("day", "{ledger.day}"),
    ("released", "{decisions.count(decision => decision is :released(_))}"),
    ("held", "{ledger.held.size}"),
    ("cap", "{ledger.cap()}"),
    ("room", "{ledger.room()}"),
  ])
}
