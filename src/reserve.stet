// Reserves, which keep some of a day's room back for urgent payments.
import time
import zone { LocalTime, Zone }
import ./ledger { Cap }
import ./payment { Money, Payment }

pub type Priority = Int where it >= 0

// A time on the office's clock.
pub data Time { hour: time.Hour, minute: time.MinuteOrSecond }

pub Time is Shown {
  fn text(self) -> Text { "{@hour.zero_pad(2)}:{@minute.zero_pad(2)}" }
}

fn parse_time(text: Str) -> Time? {
  (hour, some(minute)) = text.cut(':') else return none
  if hour.size != 2 or minute.size != 2 { return none }
  Time {
    hour: try time.Hour.of(try hour.parse_digits(10)),
    minute: try time.MinuteOrSecond.of(try minute.parse_digits(10)),
  }
}

// When the clocks first reach or pass this time on `day`.
pub fn Time.moment_on(self, day: time.Date, local_zone: Zone) -> Moment {
  shown = time.TimeOfDay { hour: @hour, minute: @minute, second: 0, ms: 0 }
  match local_zone.to_moment(LocalTime { date: day, time: shown }) {
    :unique(moment) | :ambiguous(moment, _) => moment
    :skipped(before_jump, _) => local_zone.next_change(before_jump) else panic("the clocks jump")
  }
}

// An amount of 0 means no reserve.
pub data Reserve { priority: Priority, amount: Cap, until: Time? = none }

pub Reserve is Shown {
  fn text(self) -> Text {
    if @until is some(until) { "{@priority}={@amount}@{until}" } else { "{@priority}={@amount}" }
  }
}

pub Reserve is FromText {
  misfit = "must be PRIORITY=AMOUNT or PRIORITY=AMOUNT@HH:MM, such as 1=800@16:00"

  fn read(text: Str) -> Reserve? {
    (priority, rest) = text.cut('=')
    (amount, until) = (try rest).cut('@')
    Reserve {
      priority: try Priority.of(try priority.parse_digits(10)),
      amount: try Cap.of(try Money.read(amount)),
      until: if until is some(written) { some(try parse_time(written)) } else { none },
    }
  }
}

// One day's reserves, and how much of them has been used. Everything is keyed by priority.
pub type Reserves {
  pub readonly daily: Map<Int, Reserve> = Map(),
  // An operator has set these for the rest of the day.
  pub readonly changed: Map<Int, Reserve> = Map(),
  pub readonly in_force: Map<Int, Reserve> = Map(),
  // Those whose time has come.
  pub readonly ended: Set<Int> = Set(),
  // The day's releases are counted whether or not they have a reserve, since one may be set later.
  pub readonly spent: Map<Int, Cap> = Map(),
}
  claim every priority, reserve in @daily { reserve.priority == priority }
  claim every priority, reserve in @in_force { reserve.priority == priority }
  // An operator's reserve takes the place of the daily one.
  claim every priority: Int {
    @in_force.get(priority) == (@changed.get(priority) else @daily.get(priority))
  }

pub fn Reserves.new() -> Reserves { Reserves {} }

// The reserves that aren't 0, by priority.
pub fn Reserves.list(self) -> List<Reserve> {
  @in_force.values().filter(each => each.amount > 0).sorted_by(each => each.priority)
}

pub fn Reserves.spent_at(self, priority: Int) -> Cap { @spent.get(priority) else 0 }

pub spec fn cents_at(priority: Int, paid: [Payment]) -> Int {
  paid.sum(each => if each.priority == priority { each.instruction.amount.units } else { 0 })
}

// What a reserve keeps, once `paid` have been released too.
pub spec fn Reserves.cents_kept(self, reserve: Reserve, paid: [Payment]) -> Int {
  used = @spent_at(reserve.priority).units + cents_at(reserve.priority, paid)
  if @ended.has(reserve.priority) { 0 } else { max(reserve.amount.units - used, 0) }
}

// All that's then kept for the priorities that are more urgent than this one.
pub spec fn Reserves.kept_from(self, priority: Int, paid: [Payment]) -> Int {
  claim result >= 0

  @in_force.values().sum(each => if each.priority < priority { @cents_kept(each, paid) } else { 0 })
}

// These are the reserves `earlier`, with the releases of `paid` counted.
pub spec fn Reserves.follows(self, earlier: Reserves, paid: [Payment]) -> Bool {
  identical(@in_force, earlier.in_force)
    and identical(@ended, earlier.ended)
    and every priority: Int {
      @spent_at(priority).units == earlier.spent_at(priority).units + cents_at(priority, paid)
    }
}

pub proof fn keeps_the_same(later: Reserves, earlier: Reserves, paid: [Payment]) {
  require later.follows(earlier, paid)

  claim every priority: Int {
    later.kept_from(priority, []) == earlier.kept_from(priority, paid)
  }
}

// A release doesn't change what's kept from its own priority, or from a more urgent one.
pub proof fn unmoved_by_less_urgent(reserves: Reserves, paid: [Payment], next: Payment) {
  claim every priority: Int {
    if priority <= next.priority {
      reserves.kept_from(priority, paid + [next]) == reserves.kept_from(priority, paid)
    }
  }
}

// What's kept from a priority covers each more urgent reserve, and all that's kept from that one.
pub proof fn open_to_their_own(reserves: Reserves, priority: Int) {
  claim every _, urgent in reserves.in_force {
    if urgent.priority < priority {
      reserves.cents_kept(urgent, []) + reserves.kept_from(urgent.priority, [])
        <= reserves.kept_from(priority, [])
    }
  }
}

pub fn Reserves.kept(self, reserve: Reserve) -> Cap {
  claim result.units == @cents_kept(reserve, [])

  spent = @spent_at(reserve.priority)
  if @ended.has(reserve.priority) or spent >= reserve.amount { 0 } else { reserve.amount - spent }
}

// What a payment of this priority may take of `room`. Reserves may add up to more than any Money
// holds, so they're taken off one at a time.
pub fn Reserves.open_to(self, priority: Int, room: Money) -> Money {
  claim max(result.units, 0) == max(room.units - @kept_from(priority, []), 0)

  var open = room
  for _, reserve in @in_force {
    if reserve.priority < priority {
      kept = @kept(reserve)
      open = if kept < open { open - kept } else { 0 }
    }
  }

  open
}

pub fn Reserves.count_release(edit self, payment: Payment) {
  @spent[payment.priority] = @spent_at(payment.priority) + payment.amount()
}

pub fn Reserves.set_daily(edit self, reserve: Reserve) {
  @daily[reserve.priority] = reserve
  if @changed.has(reserve.priority) { return }
  @in_force[reserve.priority] = reserve
  @ended.swap_remove(reserve.priority)
}

pub fn Reserves.change(edit self, reserve: Reserve) {
  @changed[reserve.priority] = reserve
  @in_force[reserve.priority] = reserve
  @ended.swap_remove(reserve.priority)
}

pub fn Reserves.end(edit self, priority: Int) { @ended.add(priority) }

pub fn Reserves.start_day(edit self) {
  @changed.clear()
  @in_force = @daily
  @ended.clear()
  @spent.clear()
}

// What has to be set for the daily reserves to be just those that are `wanted`.
pub fn Reserves.changes_to(self, wanted: [Reserve]) -> List<Reserve> {
  priorities = Set.of(wanted.map(reserve => reserve.priority))
  dropped = @daily.values().filter(each => each.amount > 0 and not priorities.has(each.priority))
  dropped.map(each => Reserve { priority: each.priority, amount: 0 })
    + wanted.filter(each => @daily.get(each.priority) != each)
}
