// A release round: whose turn comes when, and which payments fit.
import ./ledger { Event, Ledger }
import ./payment { Money, Payment }

// What a round decides for one payment.
pub data Turn { payment: Payment, is_released: Bool }

spec fn goes_before(first: Payment, second: Payment) -> Bool {
  first.priority < second.priority
    or (first.priority == second.priority and first.arrival <= second.arrival)
}

spec fn cents_released(turns: [Turn]) -> Int {
  turns.sum(turn => if turn.is_released { turn.payment.instruction.amount.units } else { 0 })
}

pub fn plan(payments: [Payment], room: Money) -> List<Turn> {
  // Each payment gets one turn, by priority and then by arrival.
  claim is_permutation(result.map(turn => turn.payment), payments)
  claim every i in 1..result.size { goes_before(result[i - 1].payment, result[i].payment) }

  // A payment is held exactly if it's more than the room that the earlier turns left.
  claim every i, turn in result {
    turn.is_released == (turn.payment.amount().units <= room.units - cents_released(result[..i]))
  }

  // No money is sent that isn't there, and none lies idle that could pay a hold.
  claim cents_released(result) <= max(room.units, 0)
  claim every turn in result {
    turn.is_released or turn.payment.amount().units > room.units - cents_released(result)
  }

  queue = payments.sorted_by(each => (each.priority, each.arrival))
  var turns = List<Turn>(), left = room
  for at, payment in queue {
    invariant turns.map(turn => turn.payment) == queue[..at]

    is_released = payment.amount() <= left
    if is_released { left -= payment.amount() }
    turns.push(Turn { payment, is_released })
  }

  turns
}

// Returns the events of a round among the held payments and `arrivals`, whose ids have to be new.
// A payment that stays held needs no event.
pub fn decide(ledger: Ledger, arrivals: [Payment]) -> List<Event> {
  var events = List<Event>()
  for turn in plan(ledger.held.values() + arrivals, ledger.room()) {
    if turn.is_released {
      events.push(:released(turn.payment))
    } else if not ledger.held.has(turn.payment.id()) {
      events.push(:held(turn.payment))
    }
  }

  events
}
