// A release round: whose turn comes when, and which payments fit.
import ./ledger { Event, Ledger, cents_of, id_of, paid_by }
import ./payment { Money, Payment }
import ./reserve { Reserves }

// What a round decides for one payment.
pub data Turn { payment: Payment, is_released: Bool }

spec fn goes_before(first: Payment, second: Payment) -> Bool {
  first.priority < second.priority
    or (first.priority == second.priority and first.arrival <= second.arrival)
}

spec fn cents_released(turns: [Turn]) -> Int {
  turns.sum(turn => if turn.is_released { turn.payment.instruction.amount.units } else { 0 })
}

spec fn paid_in(turns: [Turn]) -> [Payment] {
  turns.filter_map(turn => if turn.is_released { some(turn.payment) } else { none })
}

// The room that's open to a payment after these turns.
spec fn open_after(turns: [Turn], payment: Payment, room: Money, reserves: Reserves) -> Int {
  room.units - cents_released(turns) - reserves.kept_from(payment.priority, paid_in(turns))
}

pub fn plan(payments: [Payment], room: Money, reserves: Reserves = Reserves.new()) -> List<Turn> {
  // Each payment gets one turn, by priority and then by arrival.
  claim is_permutation(result.map(turn => turn.payment), payments)
  claim every j in 0..result.size {
    every i in 0..j { goes_before(result[i].payment, result[j].payment) }
  }

  // A payment is held exactly if it's more than the room that the earlier turns left open to it.
  claim every i, turn in result {
    turn.is_released
      == (turn.payment.amount().units <= open_after(result[..i], turn.payment, room, reserves))
  }

  // No money is sent that isn't there, and none lies idle that's open to a hold and could pay it.
  claim cents_released(result) <= max(room.units, 0)
  claim every turn in result {
    turn.is_released
      or turn.payment.amount().units > open_after(result, turn.payment, room, reserves)
  }

  queue = payments.sorted_by(each => (each.priority, each.arrival))
  var turns = List<Turn>(), left = room, unused = copy reserves
  for at, payment in queue {
    invariant turns.map(turn => turn.payment) == queue[..at]
    invariant left.units == room.units - cents_released(turns)
    invariant unused.follows(reserves, paid_in(turns))
    invariant every i, turn in turns {
      turn.is_released
        == (turn.payment.amount().units <= open_after(turns[..i], turn.payment, room, reserves))
    }

    invariant every turn in turns {
      turn.is_released
        or turn.payment.amount().units > open_after(turns, turn.payment, room, reserves)
    }

    proof reserve.keeps_the_same(unused, reserves, paid_in(turns))
    proof reserve.unmoved_by_less_urgent(reserves, paid_in(turns), payment)
    is_released = payment.amount() <= unused.open_to(payment.priority, left)
    if is_released {
      left -= payment.amount()
      unused.count_release(payment)
    }

    turns.push(Turn { payment, is_released })
  }

  turns
}

// The arrivals' ids differ from each other, and from all that the ledger has. None was canceled.
pub spec fn are_new(arrivals: [Payment], ledger: Ledger) -> Bool {
  arrivals.all_distinct(each => each.instruction.id)
    and every each in arrivals { ledger.admits(each.instruction) }
}

spec fn is_about(event: Event, ledger: Ledger, arrivals: [Payment]) -> Bool {
  match event {
    :released(payment) => arrivals.has(payment) or ledger.held.get(payment.id()) == payment
    :held(payment) => arrivals.has(payment)
    else => false
  }
}

spec fn goes_ahead(event: Event, other: Payment) -> Bool {
  event is :released(payment) | :held(payment) and goes_before(payment, other)
}

spec fn cents_ahead_of(payment: Payment, events: [Event]) -> Int {
  events.sum(event => if goes_ahead(event, payment) { cents_of(event) } else { 0 })
}

// The room that was open to a payment at its turn. Only those ahead of it use the reserves that
// hold it back.
spec fn open_at_turn(payment: Payment, events: [Event], ledger: Ledger) -> Int {
  kept = ledger.reserves.kept_from(payment.priority, paid_by(events))
  ledger.room().units - cents_ahead_of(payment, events) - kept
}

spec fn are_in_order(events: [Event]) -> Bool {
  every j, event in events {
    event is :released(payment) | :held(payment)
      and every i in 0..j { goes_ahead(events[i], payment) }
  }
}

spec fn release_what_fits(events: [Event], ledger: Ledger) -> Bool {
  every i, event in events {
    event is :released(payment) | :held(payment)
      and (event is :released(_))
        == (payment.instruction.amount.units <= ledger.open_after(events[..i], payment))
  }
}

// Returns the events of a round among the held payments and `arrivals`.
// A payment that stays held needs no event.
pub fn decide(ledger: Ledger, arrivals: [Payment]) -> List<Event> {
  // Every event is about a hold or an arrival, and no two are about the same one.
  claim every event in result { is_about(event, ledger, arrivals) }
  claim if are_new(arrivals, ledger) { result.all_distinct(id_of) }

  // They come by priority, and then by arrival.
  claim are_in_order(result)

  // Each is a release exactly if it fits in what the earlier ones left open to it.
  claim release_what_fits(result, ledger)

  // Every arrival is released or held.
  claim if are_new(arrivals, ledger) {
    every payment in arrivals { result.has(:released(payment)) or result.has(:held(payment)) }
  }

  // Every hold is released, unless it's more than the room that those ahead of it left open.
  claim every _, payment in ledger.held {
    result.has(:released(payment)) or payment.amount().units > open_at_turn(payment, result, ledger)
  }

  // No money lies idle that's open to a hold and could pay it.
  claim every _, payment in ledger.held {
    result.has(:released(payment)) or payment.amount().units > ledger.open_after(result, payment)
  }

  claim every event in result {
    if event is :held(payment) { payment.amount().units > ledger.open_after(result, payment) }
  }

  // The ledger will take all of it.
  claim if are_new(arrivals, ledger) { ledger.accepts_in_turn(result) }

  waiting = ledger.held.values() + arrivals
  turns = plan(waiting, ledger.room(), ledger.reserves)

  // Sorting loses no payment, and repeats no id.
  proof permutation_has_same_items(turns.map(turn => turn.payment), waiting)
  proof permutation_distinct(turns.map(turn => turn.payment), waiting, each => each.instruction.id)
  prove if are_new(arrivals, ledger) { waiting.all_distinct(each => each.instruction.id) }
  prove if are_new(arrivals, ledger) { turns.all_distinct(turn => turn.payment.instruction.id) }
  prove every payment in waiting {
    any turn in turns { turn.payment == payment }
  }

  prove every turn in turns {
    arrivals.has(turn.payment) or ledger.held.get(turn.payment.id()) == turn.payment
  }

  var events = List<Event>()
  for at, turn in turns {
    invariant events.sum(cents_of) == cents_released(turns[..at])
    invariant paid_by(events) == paid_in(turns[..at])
    invariant every event in events { is_about(event, ledger, arrivals) }

    // The turns that are left come after every event so far, and are for other ids.
    invariant every event in events {
      every j in at..turns.size { goes_ahead(event, turns[j].payment) }
    }

    invariant if are_new(arrivals, ledger) {
      every event in events {
        every j in at..turns.size { id_of(event) != turns[j].payment.instruction.id }
      }
    }

    invariant if are_new(arrivals, ledger) { events.all_distinct(id_of) }
    invariant are_in_order(events)
    invariant release_what_fits(events, ledger)

    // Each turn so far has its event, unless it was a hold's that still didn't fit.
    invariant every i in 0..at {
      events.has(:released(turns[i].payment))
        or if ledger.held.has(turns[i].payment.id()) {
          turns[i].payment.amount().units > open_at_turn(turns[i].payment, events, ledger)
        } else {
          events.has(:held(turns[i].payment))
        }
    }

    proof reserve.unmoved_by_less_urgent(ledger.reserves, paid_by(events), turn.payment)
    prove cents_ahead_of(turn.payment, events) == events.sum(cents_of)
    if turn.is_released {
      events.push(:released(turn.payment))
    } else if not ledger.held.has(turn.payment.id()) {
      events.push(:held(turn.payment))
    }
  }

  events
}
