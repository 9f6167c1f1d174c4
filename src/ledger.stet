// The state of every payment, and of the day's cap. It changes only by events, which are also what
// the journal keeps, so a restart gets the same ledger back.
import bytes { Bytes }
import time { Date }
import ./payment { Instruction, Money, Payment }
import ./reserve { Reserve, Reserves }

pub type Cap = Money where it >= 0, "can't be negative"

// A file that isn't a payment. It's kept in rejected/ under this name.
pub data Rejection { file_name: Text, arrival: Int, reason: Text }

pub type Event =
  // `late` is what an earlier day released, but hadn't got to the outbox when this one began.
  | day_opened(Date, late: Cap)
  | daily_cap_set(Cap)
  | cap_changed(Cap)  // An operator has set the cap for the rest of the day.
  | released(Payment)
  | held(Payment)
  | rejected(Rejection)
  | delivered  // Every release so far has reached the outbox.
  | daily_reserve_set(Reserve)
  | reserve_changed(Reserve)  // An operator has set it for the rest of the day.
  // A reserve's time has come. This is an event so that a replay doesn't depend on the clock.
  | reserve_ended(priority: Int)
  | canceled(Payment)  // An operator has taken back a hold.

pub Event is Bytes

// Releases are numbered from 1, in the order that they were made.
pub data Release { number: Int, day: Date, payment: Payment }

pub type Ledger {
  pub readonly day: Date = Date { year: 1970, month: 1, day: 1 },
  pub readonly daily_cap: Cap = 0,
  pub readonly changed_cap: Cap? = none,
  pub readonly spent: Cap = 0,
  // The bank pays late releases from this day's funds, so they take up its room too.
  pub readonly late: Cap = 0,
  pub readonly reserves: Reserves = Reserves.new(),
  // These two are keyed by the payment's id.
  pub readonly held: Map<Text, Payment> = Map(),
  pub readonly released: Map<Text, Release> = Map(),
  // These are in the order that they were canceled. Each has given up its id, so several may share
  // one.
  pub readonly canceled: Map<Instruction, Payment> = Map(),
  // This is keyed by the file's name.
  pub readonly rejected: Map<Text, Rejection> = Map(),
  pub readonly last_arrival: Int = 0,
  // The releases that aren't yet known to have reached the outbox, in order.
  pub readonly undelivered: List<Release> = [],
}
  // The running total is the sum of the day's releases.
  claim @spent.units == @released.values().sum(release => cents_on(@day, release))
  // What counts against a reserve is the day's releases of just its priority, and no late ones.
  claim every priority: Int {
    @reserves.spent_at(priority).units == @released.values().sum(release => {
      if release.payment.priority == priority { cents_on(@day, release) } else { 0 }
    })
  }
  claim every _, release in @released { release.day <= @day }
  // No payment is both held and released.
  claim every id, _ in @held { not @released.has(id) }
  // What was canceled is neither waiting nor paid, under any priority or arrival number.
  claim every _, payment in @held { not @canceled.has(payment.instruction) }
  claim every _, release in @released { not @canceled.has(release.payment.instruction) }
  claim every instruction, payment in @canceled { payment.instruction == instruction }
  claim every id, payment in @held { payment.instruction.id == id }
  claim every id, release in @released { release.payment.instruction.id == id }
  claim every name, rejection in @rejected { rejection.file_name == name }
  // A file that's numbered after `last_arrival` goes behind every hold of its priority.
  claim every _, payment in @held { payment.arrival <= @last_arrival }
  claim every _, rejection in @rejected { rejection.arrival <= @last_arrival }
  // The releases are numbered 1, 2, 3 and so on, so no two share a file in the outbox.
  claim every i, release in @released.values() { release.number == i + 1 }
  // What's still to be delivered is the latest of them, each once and in order.
  claim @undelivered.size <= @released.size
    and @undelivered == @released.values()[@released.size - @undelivered.size..]

spec fn cents_on(day: Date, release: Release) -> Int {
  if release.day == day { release.payment.instruction.amount.units } else { 0 }
}

pub fn Ledger.new() -> Ledger { Ledger {} }

pub fn Ledger.cap(self) -> Cap {
  claim if @changed_cap is some(changed) { result == changed } else { result == @daily_cap }

  @changed_cap else @daily_cap
}

// A cap may be lowered to less than has been spent, which leaves no room.
pub fn Ledger.room(self) -> Money {
  claim result.units == max(@cap().units - @late.units - @spent.units, 0)

  available = @cap() - @late
  if @spent < available { available - @spent } else { 0 }
}

// The day's room, less all that's kept for more urgent priorities.
pub fn Ledger.open_to(self, payment: Payment) -> Money {
  claim result.units == max(@room().units - @reserves.kept_from(payment.priority, []), 0)

  @reserves.open_to(payment.priority, @room())
}

// The outbox is never asked for a payment that wasn't released, or for one id or number twice.
pub proof fn undelivered_are_distinct_releases(ledger: Ledger) {
  claim every release in ledger.undelivered { ledger.released.get(release.payment.id()) == release }
  claim every j, later in ledger.undelivered {
    every earlier in ledger.undelivered[..j] {
      earlier.number < later.number and earlier.payment.id() != later.payment.id()
    }
  }
}

// Returns the payment that has this id, whether it's held or released.
pub fn Ledger.find(self, id: Str) -> read Payment? {
  claim (result is none) == @is_new(id)

  @held.get(id) else @released.get(id)?.payment
}

// Returns a canceled payment that this instruction repeats, and prefers one that's spelled as it
// is. The ledger keeps the spellings apart, since an older journal may have taken one as a
// correction of the other.
pub fn Ledger.find_canceled(self, instruction: Instruction) -> read Payment? {
  @canceled.get(instruction) else @canceled.get(try instruction.respelled())
}

pub spec fn Ledger.is_new(self, id: Str) -> Bool { not @held.has(id) and not @released.has(id) }

// Whether this may be a new payment: its id is free, and it hasn't been canceled.
pub spec fn Ledger.admits(self, instruction: Instruction) -> Bool {
  @is_new(instruction.id) and not @canceled.has(instruction)
}

// Whether an event keeps the rules.
pub spec fn Ledger.accepts(self, event: Event) -> Bool {
  match event {
    :day_opened(day, _) => day > @day
    :released(payment) => {
      payment.amount() <= @open_to(payment)
        and (@admits(payment.instruction) or @held.get(payment.id()) == payment)
    }
    :held(payment) => payment.amount() > @open_to(payment) and @admits(payment.instruction)
    :canceled(payment) => @held.get(payment.id()) == payment
    :rejected(rejection) => not @rejected.has(rejection.file_name)
    :daily_cap_set(_) | :cap_changed(_) | :delivered => true
    :daily_reserve_set(_) | :reserve_changed(_) | :reserve_ended(_) => true
  }
}

pub spec fn cents_of(event: Event) -> Int {
  if event is :released(payment) { payment.instruction.amount.units } else { 0 }
}

pub spec fn id_of(event: Event) -> Text? {
  if event is :released(payment) | :held(payment) { payment.instruction.id } else { none }
}

pub spec fn paid_by(events: [Event]) -> [Payment] {
  events.filter_map(event => if event is :released(payment) { some(payment) } else { none })
}

// The room that's open to a payment, once these releases and holds are applied.
pub spec fn Ledger.open_after(self, events: [Event], payment: Payment) -> Int {
  @room().units - events.sum(cents_of) - @reserves.kept_from(payment.priority, paid_by(events))
}

// Whether each of these releases and holds keeps the rules, once those before it are applied.
pub spec fn Ledger.accepts_in_turn(self, events: [Event]) -> Bool {
  events.all_distinct(id_of) and every i, event in events {
    match event {
      :released(payment) => {
        payment.amount().units <= @open_after(events[..i], payment)
          and (@admits(payment.instruction) or @held.get(payment.id()) == payment)
      }
      :held(payment) =>
        payment.amount().units > @open_after(events[..i], payment) and @admits(payment.instruction)
      else => false
    }
  }
}

// The payment is held or released, just as it's given here.
pub spec fn Ledger.has(self, payment: Payment) -> Bool {
  @held.get(payment.id()) == payment or @released.get(payment.id())?.payment == payment
}

// No payment or file has changed its state since `earlier`.
pub spec fn Ledger.has_states_of(self, earlier: Ledger) -> Bool {
  identical(@held, earlier.held)
    and identical(@released, earlier.released)
    and identical(@canceled, earlier.canceled)
    and identical(@rejected, earlier.rejected)
    and @undelivered == earlier.undelivered
}

// What these releases and holds make of the ledger `earlier`.
pub spec fn Ledger.follows(self, earlier: Ledger, events: [Event]) -> Bool {
  @room().units == earlier.room().units - events.sum(cents_of)
    and @reserves.follows(earlier.reserves, paid_by(events))
    and identical(@canceled, earlier.canceled)
    and identical(@rejected, earlier.rejected)
    and (every event in events {
      event is :released(payment) | :held(payment) and @has(payment)
    })
    and every id, payment in @held {
      not events.has(:released(payment))
        and (earlier.held.get(id) == payment or events.has(:held(payment)))
    }
}

// Returns false, and changes nothing, if the event would break a rule.
pub fn Ledger.apply(edit self, event: Event) -> Bool {
  claim result == (old self).accepts(event)

  // After a release, the sum of the day's releases is within the cap.
  claim if @released.size != (old @released).size {
    @released.values().sum(release => cents_on(@day, release)) <= (old self).cap().units
  }

  // So is that sum with what the bank pays late from the same day's funds.
  claim if @released.size != (old @released).size {
    @spent.units + @late.units <= (old self).cap().units
  }

  // A release leaves room for all that's kept for more urgent priorities.
  claim if result and event is :released(payment) {
    @room().units >= (old @reserves).kept_from(payment.priority, [])
  }

  // So it never stops a more urgent payment that's within what its own reserve keeps.
  claim if result and event is :released(payment) {
    every _, urgent in @reserves.in_force {
      if urgent.priority < payment.priority {
        @reserves.cents_kept(urgent, []) <= @room().units - @reserves.kept_from(urgent.priority, [])
      }
    }
  }

  // A release is final, and there's never a second one of the same id.
  claim every id, release in old @released { @released.get(id) == release }
  claim if result and event is :released(payment) {
    not (old @released).has(payment.id()) and @released.has(payment.id())
  }

  // A release is recorded as it was asked for, and counts toward the day that it's made on.
  claim if result and event is :released(payment) {
    @released.get(payment.id()) is some(release)
      and release.payment == payment
      and release.day == @day
  }

  // A new payment is released if it fits and held if it doesn't, and never the other way around.
  claim if event is :released(payment) and (old self).admits(payment.instruction) {
    result == (payment.amount() <= (old self).open_to(payment))
  }

  claim if event is :held(payment) and (old self).admits(payment.instruction) {
    result == (payment.amount() > (old self).open_to(payment))
      and result == (@held.get(payment.id()) == payment)
  }

  // A hold lasts until the payment is released or canceled.
  claim every id, payment in old @held {
    @held.get(id) == payment or @released.get(id)?.payment == payment or event == :canceled(payment)
  }

  // A cancel frees its hold's id, and changes no other payment, nor the room or the reserves.
  claim if result and event is :canceled(payment) {
    @is_new(payment.id())
      and identical(self, Ledger { ..old self, held: @held, canceled: @canceled })
      and every id: Text { id == payment.id() or @held.get(id) == (old @held).get(id) }
  }

  // Cancels are kept for good and in order, and each comes from its own event.
  claim if result and event is :canceled(payment) {
    @canceled.values() == (old @canceled).values() + [payment]
  } else {
    identical(@canceled, old @canceled)
  }

  claim every instruction, payment in old @canceled { @canceled.get(instruction) == payment }

  // A hold is released once it fits.
  claim if event is :released(payment) and (old @held).get(payment.id()) == payment {
    result == (payment.amount() <= (old self).open_to(payment))
  }

  // A rejection is recorded as it was asked for, and lasts.
  claim if result and event is :rejected(rejection) {
    @rejected.get(rejection.file_name) == rejection
  }

  claim every name, rejection in old @rejected { @rejected.get(name) == rejection }

  // Nothing gets a state but by its own event.
  claim every id, release in @released {
    (old @released).has(id) or event == :released(release.payment)
  }

  claim every id, payment in @held { (old @held).has(id) or event == :held(payment) }
  claim every name, rejection in @rejected {
    (old @rejected).has(name) or event == :rejected(rejection)
  }

  // The day, its late releases and the daily cap each change only by their own event.
  claim if result and event is :day_opened(day, late) {
    @day == day and @late == late and @spent == 0
  } else {
    @day == old @day and @late == old @late
  }

  claim @daily_cap == if event is :daily_cap_set(cap) { cap } else { old @daily_cap }

  // An operator's cap is in force at once, and until it's changed again or the day ends.
  claim if event is :cap_changed(cap) { result and @cap() == cap }
  claim if @day == old @day and event is not :cap_changed(_) { @changed_cap == old @changed_cap }
  claim if @day != old @day { @changed_cap is none and @cap() == old @daily_cap }

  // A daily reserve changes only by its own event, and an operator's lasts until it's changed again
  // or the day ends.
  claim every priority: Int {
    if event is :daily_reserve_set(reserve) and reserve.priority == priority {
      @reserves.daily.get(priority) == reserve
    } else {
      @reserves.daily.get(priority) == (old @reserves).daily.get(priority)
    }
  }

  claim every priority: Int {
    if event is :reserve_changed(reserve) and reserve.priority == priority {
      @reserves.changed.get(priority) == reserve
    } else if @day == old @day {
      @reserves.changed.get(priority) == (old @reserves).changed.get(priority)
    } else {
      not @reserves.changed.has(priority)
    }
  }

  // A reserve is ended only by its own event, and until it's replaced or the day ends.
  claim every priority: Int {
    @reserves.ended.has(priority) == match event {
      :reserve_ended(ended) if ended == priority => true
      :reserve_changed(reserve) if reserve.priority == priority => false
      :daily_reserve_set(reserve)
        if reserve.priority == priority and not @reserves.changed.has(priority) => false
      else => (old @reserves).ended.has(priority) and @day == old @day
    }
  }

  // A release waits for the outbox from when it's made until a delivery, and never again.
  claim match event {
    :released(payment) if result => {
      @undelivered == old @undelivered + [Release { number: @released.size, day: @day, payment }]
    }
    :delivered => result and @undelivered.is_empty()
    else => @undelivered == old @undelivered
  }

  // A day that has ended never gets its room back.
  claim @day >= old @day
  claim result or identical(self, old self)

  match event {
    :day_opened(day, late) => {
      if day <= @day { return false }
      @day = day
      @changed_cap = none
      @spent = 0
      @late = late
      @reserves.start_day()
    }
    :daily_cap_set(cap) => @daily_cap = cap
    :cap_changed(cap) => @changed_cap = cap
    :released(payment) => {
      if payment.amount() > @open_to(payment) or @released.has(payment.id()) { return false }
      if @held.get(payment.id()) is some(waiting) and waiting != payment { return false }
      if @canceled.has(payment.instruction) { return false }
      _ = @held.swap_remove(payment.id())
      release = Release { number: @released.size + 1, day: @day, payment }
      @released[payment.id()] = release
      @undelivered.push(release)
      @spent += payment.amount()
      spec uncounted = @reserves
      @reserves.count_release(payment)
      proof reserve.keeps_the_same(@reserves, uncounted, [payment])
      proof reserve.unmoved_by_less_urgent(uncounted, [], payment)
      proof reserve.open_to_their_own(@reserves, payment.priority)
      @last_arrival = max(@last_arrival, payment.arrival)
    }
    :held(payment) => {
      if payment.amount() <= @open_to(payment) or @find(payment.id()) is not none { return false }
      if @canceled.has(payment.instruction) { return false }
      @held[payment.id()] = payment
      @last_arrival = max(@last_arrival, payment.arrival)
    }
    :canceled(payment) => {
      if @held.get(payment.id()) != payment { return false }
      _ = @held.swap_remove(payment.id())
      @canceled[payment.instruction] = payment
    }
    :rejected(rejection) => {
      if @rejected.has(rejection.file_name) { return false }
      @rejected[rejection.file_name] = rejection
      @last_arrival = max(@last_arrival, rejection.arrival)
    }
    :delivered => @undelivered.clear()
    :daily_reserve_set(reserve) => @reserves.set_daily(reserve)
    :reserve_changed(reserve) => @reserves.change(reserve)
    :reserve_ended(priority) => @reserves.end(priority)
  }

  true
}
