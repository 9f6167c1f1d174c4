import ./sample_values { march, payment_of }

fn after(events: [Event]) -> Ledger {
  var ledger = Ledger.new()
  expect ledger.apply(:day_opened(march(1), 0)) and ledger.apply(:daily_cap_set(100))
  for event in events { expect ledger.apply(event) }
  ledger
}

test "releases may use up the cap, and not a cent more" {
  var ledger = after([:released(payment_of("a", 60))])
  expect not ledger.apply(:released(payment_of("b", 40.01)))
  expect ledger.apply(:released(payment_of("b", 40))) and ledger.room() == 0
}

test "a payment isn't released again, even on another day" {
  var ledger = after([:released(payment_of("a", 1)), :day_opened(march(2), 0)])
  expect not ledger.apply(:released(payment_of("a", 1)))
  expect not ledger.apply(:held(payment_of("a", 500)))
}

test "only a payment that doesn't fit is held, and it's released as it was held" {
  var ledger = after([:held(payment_of("a", 100.01))])
  expect not ledger.apply(:held(payment_of("b", 100)))
  expect not ledger.apply(:released(payment_of("a", 5)))
  expect ledger.apply(:daily_cap_set(200)) and ledger.apply(:released(payment_of("a", 100.01)))
  expect ledger.held.is_empty()
}

test "a lower cap leaves earlier releases alone" {
  ledger = after([:released(payment_of("a", 60)), :daily_cap_set(50)])
  expect ledger.room() == 0 and ledger.spent == 60 and ledger.released.has("a")
}

test "a new day has the whole cap, and no day is opened twice" {
  var ledger = after([:released(payment_of("a", 60)), :day_opened(march(2), 0)])
  expect ledger.room() == 100
  expect not ledger.apply(:day_opened(march(each(1, 2)), 0))
}

test "a release waits for the outbox until a delivery, and the numbers go on from day to day" {
  var ledger = after([
    :released(payment_of("a", 1)),
    :delivered,
    :released(payment_of("b", 1)),
    :day_opened(march(2), 1),
    :released(payment_of("c", 1)),
  ])
  expect ledger.undelivered.map(each => "{each.number} {each.payment.id()}") == ["2 b", "3 c"]
  expect ledger.apply(:delivered) and ledger.undelivered.is_empty()
}

test "late releases take up the room of the day that they go out on, and of no other" {
  var ledger = after([:day_opened(march(2), 60), :cap_changed(70), :delivered])
  expect ledger.room() == 10 and not ledger.apply(:released(payment_of("a", 10.01)))
  expect ledger.apply(:day_opened(march(3), 0)) and ledger.room() == 100
}

test "a file is rejected once, and keeps its first reason" {
  rejection = Rejection { file_name: "1-1-x", arrival: 1, reason: "first" }
  var ledger = after([:rejected(rejection), :day_opened(march(2), 0)])
  expect not ledger.apply(:rejected(Rejection { ..rejection, reason: "second" }))
  expect ledger.rejected.values() == [rejection]
}

test "only a hold is canceled, just as it was held, and only once" {
  (paid, hold) = (payment_of("a", 60), payment_of("b", 50))
  var ledger = after([:released(paid), :held(hold)])
  other = each(paid, payment_of("c", 50), payment_of("b", 51), payment_of("b", 50, arrival: 2))
  expect not ledger.apply(:canceled(other))
  expect ledger.apply(:canceled(hold)) and not ledger.apply(:canceled(hold))
  expect ledger.held.is_empty() and ledger.canceled.values() == [hold] and ledger.room() == 40
}

test "a canceled instruction never comes back, but its id may" {
  hold = payment_of("a", 150)
  var ledger = after([:held(hold), :canceled(hold), :day_opened(march(2), 0)])
  again = each(hold, payment_of("a", 150, priority: 2, arrival: 2))
  expect not ledger.apply(:held(again))
  expect ledger.apply(:cap_changed(200)) and not ledger.apply(:released(again))
  expect ledger.apply(:released(payment_of("a", 15))) and ledger.canceled.values() == [hold]
}
