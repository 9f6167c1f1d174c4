// Helpers for a sweep, which is a test that runs once for each of a round's file operations, and
// interrupts the round just before that one.
import sim
import server/scenarios { kill, start_command }
import ./office_helpers { round, round_command, with_tool }

// Every round in a sweep ends before this operation, which `interrupt` checks.
pub const after_the_end = 400

pub fn each_operation() -> Int { each(1..=after_the_end) }

// Pauses the program during `work`, and returns what `interruption` gives, or none if the work
// ended first.
pub fn interrupt<R>(
  operation: Int,
  work: concurrent fn(),
  interruption: concurrent fn() -> R,
) -> R? {
  (_, result) = sim.pause_at_file_operation(operation, 1m, work, _ => interruption())

  // So the sweep covers the work from its start to its end.
  if operation == 1 { expect result is not none }
  if operation == after_the_end { expect result is none }
  result
}

// The round goes on afterward, and has to succeed.
pub fn interrupt_round<R>(operation: Int, interruption: concurrent fn() -> R) -> R? {
  interrupt(operation, () => { _ = round() }, interruption)
}

pub data Attempt { was_killed: Bool, log: Text }

pub fn kill_round_at(operation: Int, daily_cap: Str) -> Attempt {
  process = start_command(round_command(daily_cap))
  killed = interrupt(operation, () => { _ = process.wait_for_exit(1m) }, () => kill())
  Attempt { was_killed: killed is not none, log: process.stderr() }
}

// A sweep that's only about some moments, and fails if there are none. On a new machine, `reach`
// interrupts a round at the given operation, and says whether that was such a moment. It mustn't
// use `each`, but `check` may.
pub fn at_each_moment(reach: fn(Int) -> Bool, check: fn()) {
  operation = each_operation()
  with_tool(() => if reach(operation) { check() })

  // A run can't tell what the others found, so the last one looks for itself.
  if operation == after_the_end { expect is_ever_reached(reach) }
}

fn is_ever_reached(reach: fn(Int) -> Bool) -> Bool {
  var is_reached = false
  for operation in 1..after_the_end {
    with_tool(() => { is_reached = reach(operation) })
    if is_reached { return true }
  }

  false
}
