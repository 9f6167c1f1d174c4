// Runs a round at the start, soon after a file arrives, when the cap or a reserve changes, when a
// reserve's time comes and when the day changes.
import error
import file_watch { TreeWatch }
import system
import tasks
import time { Date }
import unix
import ./arrivals { Arrivals, Sighting }
import ./office { Office }
import ./requests
import ./spool

// How soon a file that a round had to leave is tried again, and a jump of the clock is noticed.
const check_interval = 1m

// A watch that hears nothing for this long has no changes waiting.
const quiet_time = 5ms

// What's known of the round that comes next.
type NextRound { gather: Duration, arrivals: Arrivals = Arrivals.new(), due: MonotonicTime? = none }

fn NextRound.start_within(edit self, delay: Duration) {
  latest = Clock.monotonic() + delay
  @due = min(@due else latest, latest)
}

fn sighting_of(change: unix.Change) -> Sighting {
  if change.was_listed { return :listed }
  if change.is_folder and change.kind is :moved_here { :moved_folder } else { :seen }
}

fn NextRound.note(edit self, change: unix.Change) {
  path = system.decode_file_name(change.name)
  match change.kind {
    // A hard link is only reported as created.
    :created | :closed_after_write | :moved_here => {
      if requests.is_change_file(path) {
        @start_within(0s)
      } else if path.strip_prefix("spool/") is some(below) and not spool.is_hidden(below) {
        @arrivals.add(below, sighting_of(change))
        @start_within(@gather)
      }
    }
    :events_lost => {
      @arrivals.add_gap()
      @start_within(@gather)
    }
    :unreadable => @start_within(@gather)  // The round reports it.
    :watch_ended => fail error.other("the office's folder was moved or removed")
    :written | :metadata_changed | :moved_away | :removed => {}
  }
}

// Returns when the round is due, a reserve's time has come, `day` is over or the task is canceled.
fn NextRound.wait(edit self, edit tree: TreeWatch, office: Office, day: Date) {
  reserve_end = office.next_reserve_end()
  while not tasks.is_canceled() and office.today() == day {
    var limit = min(office.time_left_today(), check_interval)
    if @arrivals.is_behind { limit = min(limit, quiet_time) }
    if @due is some(due) {
      now = Clock.monotonic()
      if due <= now { return }
      limit = min(limit, due - now)
    }

    if reserve_end is some(end) {
      now = Clock.now()
      if end <= now { return }
      limit = min(limit, end - now)
    }

    match tasks.limit_waits(limit, () => tree.next()) {
      some(changes) => for change in changes { @note(change) }
      none => if limit >= quiet_time { @arrivals.catch_up() }
    }
  }
}

// Runs until the task is canceled. A round that has begun is finished first.
pub fn run(edit office: Office, top: Path, gather: Duration) {
  // The watch begins before the first round, so that no file can arrive unseen between the two.
  var tree = file_watch.watch_tree(top, ["/intake", "/journal", "/outbox", "/rejected", "/staging"])
  var next = NextRound { gather }
  while not tasks.is_canceled() {
    day = office.today()
    began = Clock.now()
    leftovers = tasks.uncanceled(forever, () => office.run_round(next.arrivals))
    stuck_at = if leftovers.stuck > 0 { some(began) } else { none }
    next = NextRound { gather, arrivals: Arrivals.new(stuck_at) }
    if leftovers != spool.Leftovers {} { next.start_within(check_interval) }
    next.wait(edit tree, office, day)
  }
}
