// A release round: whose turn comes when, and which payments fit.
import ./ledger { Event, Ledger, cents_of, id_of }
import ./payment { Money, Payment }
import ./reserve { Reserves }

// What a round decides for one payment.
pub data Turn { payment: Payment, is_released: Bool }

spec fn goes_before(first: Payment, second: Payment) -> Bool {
  first.priority < second.priority
    or (first.priority == second.priority and first.arrival <= second.arrival)
}

spec fn cents_released(turns: [Turn]) -> Int {
  turns.sum(turn => if turn.is_released { turn.payment.instruction.amount.units } else { 0 })
}

pub fn plan(payments: [Payment], room: Money, reserves: Reserves = Reserves.new()) -> List<Turn> {
  // Each payment gets one turn, by priority and then by arrival.
  claim is_permutation(result.map(turn => turn.payment), payments)
  claim every j in 0..result.size {
    every i in 0..j { goes_before(result[i].payment, result[j].payment) }
  }

  // A payment is held exactly if it's more than the room that the earlier turns left.
  claim every i, turn in result {
    turn.is_released == (turn.payment.amount().units <= room.units - cents_released(result[..i]))
  }

  // No money is sent that isn't there, and none lies idle that could pay a hold.
  claim cents_released(result) <= max(room.units, 0)
  claim every turn in result {
    turn.is_released or turn.payment.amount().units > room.units - cents_released(result)
  }

  queue = payments.sorted_by(each => (each.priority, each.arrival))
  var turns = List<Turn>(), left = room, unused = copy reserves
  for at, payment in queue {
    invariant turns.map(turn => turn.payment) == queue[..at]

    is_released = payment.amount() <= unused.open_to(payment.priority, left)
    if is_released {
      left -= payment.amount()
      unused.count_release(payment)
    }

    turns.push(Turn { payment, is_released })
  }

  turns
}

// The arrivals' ids differ from each other, and from all that the ledger has.
pub spec fn are_new(arrivals: [Payment], ledger: Ledger) -> Bool {
  arrivals.all_distinct(each => each.instruction.id)
    and every each in arrivals { ledger.is_new(each.instruction.id) }
}

spec fn is_about(event: Event, ledger: Ledger, arrivals: [Payment]) -> Bool {
  match event {
    :released(payment) => arrivals.has(payment) or ledger.held.get(payment.id()) == payment
    :held(payment) => arrivals.has(payment)
    else => false
  }
}

spec fn goes_ahead(event: Event, other: Payment) -> Bool {
  event is :released(payment) | :held(payment) and goes_before(payment, other)
}

spec fn cents_ahead_of(payment: Payment, events: [Event]) -> Int {
  events.sum(event => if goes_ahead(event, payment) { cents_of(event) } else { 0 })
}

spec fn are_in_order(events: [Event]) -> Bool {
  every j, event in events {
    event is :released(payment) | :held(payment)
      and every i in 0..j { goes_ahead(events[i], payment) }
  }
}

spec fn release_what_fits(events: [Event], room: Int) -> Bool {
  every i, event in events {
    event is :released(payment) | :held(payment)
      and (event is :released(_))
        == (payment.instruction.amount.units <= room - events[..i].sum(cents_of))
  }
}

// Returns the events of a round among the held payments and `arrivals`.
// A payment that stays held needs no event.
pub fn decide(ledger: Ledger, arrivals: [Payment]) -> List<Event> {
  spec room = ledger.room().units

  // Every event is about a hold or an arrival, and no two are about the same one.
  claim every event in result { is_about(event, ledger, arrivals) }
  claim if are_new(arrivals, ledger) { result.all_distinct(id_of) }

  // They come by priority, and then by arrival.
  claim are_in_order(result)

  // Each is a release exactly if it fits in what the earlier ones left of the ledger's room.
  claim release_what_fits(result, room)

  // Every arrival is released or held.
  claim if are_new(arrivals, ledger) {
    every payment in arrivals { result.has(:released(payment)) or result.has(:held(payment)) }
  }

  // Every hold is released, unless it's more than the room that those ahead of it left.
  claim every _, payment in ledger.held {
    result.has(:released(payment))
      or payment.amount().units > room - cents_ahead_of(payment, result)
  }

  // No money lies idle that could pay a hold.
  claim every _, payment in ledger.held {
    result.has(:released(payment)) or payment.amount().units > room - result.sum(cents_of)
  }

  claim every event in result {
    if event is :held(payment) { payment.amount().units > room - result.sum(cents_of) }
  }

  // The ledger will take all of it.
  claim if are_new(arrivals, ledger) { ledger.accepts_in_turn(result) }

  waiting = ledger.held.values() + arrivals
  turns = plan(waiting, ledger.room(), ledger.reserves)

  // Sorting loses no payment, and repeats no id.
  proof permutation_has_same_items(turns.map(turn => turn.payment), waiting)
  proof permutation_distinct(turns.map(turn => turn.payment), waiting, each => each.instruction.id)
  prove if are_new(arrivals, ledger) { waiting.all_distinct(each => each.instruction.id) }
  prove if are_new(arrivals, ledger) { turns.all_distinct(turn => turn.payment.instruction.id) }
  prove every payment in waiting {
    any turn in turns { turn.payment == payment }
  }

  prove every turn in turns {
    arrivals.has(turn.payment) or ledger.held.get(turn.payment.id()) == turn.payment
  }

  var events = List<Event>()
  for at, turn in turns {
    invariant events.sum(cents_of) == cents_released(turns[..at])
    invariant every event in events { is_about(event, ledger, arrivals) }

    // The turns that are left come after every event so far, and are for other ids.
    invariant every event in events {
      every j in at..turns.size { goes_ahead(event, turns[j].payment) }
    }

    invariant if are_new(arrivals, ledger) {
      every event in events {
        every j in at..turns.size { id_of(event) != turns[j].payment.instruction.id }
      }
    }

    invariant if are_new(arrivals, ledger) { events.all_distinct(id_of) }
    invariant are_in_order(events)
    invariant release_what_fits(events, room)

    // Each turn so far has its event, unless it was a hold's that still didn't fit.
    invariant every i in 0..at {
      events.has(:released(turns[i].payment))
        or if ledger.held.has(turns[i].payment.id()) {
          turns[i].payment.amount().units > room - cents_ahead_of(turns[i].payment, events)
        } else {
          events.has(:held(turns[i].payment))
        }
    }

    prove cents_ahead_of(turn.payment, events) == events.sum(cents_of)
    if turn.is_released {
      events.push(:released(turn.payment))
    } else if not ledger.held.has(turn.payment.id()) {
      events.push(:held(turn.payment))
    }
  }

  events
}
