import ./sample_values { march, payment_of }

fn outcome(payments: [Payment], room: Money) -> Text {
  plan(payments, room)
    .map(turn => "{turn.payment.id()}:{if turn.is_released { "sent" } else { "held" }}")
    .join(" ")
}

test "a payment that doesn't fit doesn't block those behind it" {
  payments = [
    payment_of("a", 60, arrival: 1),
    payment_of("b", 40.01, arrival: 2),
    payment_of("c", 40, arrival: 3),
  ]
  expect outcome(payments, 100) == "a:sent b:held c:sent"
  expect outcome(payments, 0) == "a:held b:held c:held"
  expect outcome([], 100) == ""
}

test "priority comes first, and then arrival" {
  payments = [
    payment_of("last", 1, priority: 10, arrival: 1),
    payment_of("second", 1, priority: 2, arrival: 3),
    payment_of("first", 1, priority: 2, arrival: 2),
  ]
  expect outcome(payments, 2) == "first:sent second:sent last:held"
}

test "yesterday's hold goes ahead of a new arrival, unless that has a better priority" {
  var ledger = Ledger.new()
  hold = payment_of("hold", 60, priority: 2, arrival: 1)
  events: [Event] = [
    :day_opened(march(1), 0),
    :held(hold),
    :day_opened(march(2), 0),
    :daily_cap_set(100),
  ]
  for event in events { expect ledger.apply(event) }

  same = payment_of("same", 50, priority: 2, arrival: 2)
  expect decide(ledger, [same]) == [:released(hold), :held(same)]
  urgent = payment_of("urgent", 50, priority: 1, arrival: 2)
  expect decide(ledger, [urgent]) == [:released(urgent)]
}

test "a hold's turn comes before a later arrival's, in the room that late releases leave" {
  var ledger = Ledger.new()
  large = payment_of("large", 70.01, arrival: 1)
  small = payment_of("small", 40, arrival: 2)
  events: [Event] = [:held(small), :held(large), :day_opened(march(1), 30), :daily_cap_set(100)]
  for event in events { expect ledger.apply(event) }

  over = payment_of("over", 30.01, arrival: 3)
  exact = payment_of("exact", 30, arrival: 4)
  expect decide(ledger, [exact, over]) == [:released(small), :held(over), :released(exact)]
}
