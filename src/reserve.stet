// Reserves, which keep some of a day's room back for urgent payments.
import ./ledger { Cap }
import ./payment { Money, Payment }

pub type Priority = Int where it >= 0

// An amount of 0 means no reserve.
pub data Reserve { priority: Priority, amount: Cap }

pub Reserve is Shown {
  fn text(self) -> Text { "{@priority}={@amount}" }
}

pub Reserve is FromText {
  misfit = "must be PRIORITY=AMOUNT, such as 1=800"

  fn read(text: Str) -> Reserve? {
    (priority, amount) = text.cut('=')
    Reserve {
      priority: try Priority.of(try priority.parse_digits(10)),
      amount: try Cap.of(try Money.read(try amount)),
    }
  }
}

// One day's reserves, and how much of them has been used. Everything is keyed by priority.
pub type Reserves {
  pub readonly in_force: Map<Int, Reserve> = Map(),
  // The day's releases are counted whether or not they have a reserve, since one may be set later.
  spent: Map<Int, Cap> = Map(),
}
  claim every priority, reserve in @in_force { reserve.priority == priority }

pub fn Reserves.new() -> Reserves { Reserves {} }

// The reserves that aren't 0, by priority.
pub fn Reserves.list(self) -> List<Reserve> {
  @in_force.values().filter(each => each.amount > 0).sorted_by(each => each.priority)
}

pub fn Reserves.spent_at(self, priority: Int) -> Cap { @spent.get(priority) else 0 }

pub fn Reserves.kept(self, reserve: Reserve) -> Cap {
  spent = @spent_at(reserve.priority)
  if spent < reserve.amount { reserve.amount - spent } else { 0 }
}

// What a payment of this priority may take of `room`. Reserves may add up to more than any Money
// holds, so they're taken off one at a time.
pub fn Reserves.open_to(self, priority: Int, room: Money) -> Money {
  var open = room
  for _, reserve in @in_force {
    if reserve.priority < priority {
      kept = @kept(reserve)
      open = if kept < open { open - kept } else { 0 }
    }
  }

  open
}

pub fn Reserves.count_release(edit self, payment: Payment) {
  @spent[payment.priority] = @spent_at(payment.priority) + payment.amount()
}

pub fn Reserves.set_daily(edit self, reserve: Reserve) { @in_force[reserve.priority] = reserve }

pub fn Reserves.start_day(edit self) { @spent.clear() }

// What has to be set for the daily reserves to be just those that are `wanted`.
pub fn Reserves.changes_to(self, wanted: [Reserve]) -> List<Reserve> {
  priorities = Set.of(wanted.map(reserve => reserve.priority))
  dropped = @in_force.values().filter(each => each.amount > 0 and not priorities.has(each.priority))
  dropped.map(each => Reserve { priority: each.priority, amount: 0 })
    + wanted.filter(each => @in_force.get(each.priority) != each)
}
