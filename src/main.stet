// payout: releases the payments in an office's spool, by priority, under a daily cap.
import cli
import error
import io
import printf
import sockets
import system
import zone
import ./intake
import ./journal
import ./ledger { Cap, Ledger }
import ./office { Office }
import ./outbox
import ./report
import ./requests
import ./reserve { Reserve }
import ./watcher

// These are only called where office.stet has claims about them.
claim never uses outbox.deliver except [Office.deliver]
claim never uses outbox.finish except [Office.deliver]
claim never uses intake.clear except [Office.run_round]
claim never uses requests.clear except [Office.run_round]

// The ledger only changes by an event that's read from the journal, or queued for its next write.
claim never uses Ledger.apply except [journal.Journal.add, journal.replay]

// Releases payments by priority, under a daily cap.
data Payout { command: Command }

type Command =
  | watch(folder: cli.File, WatchOptions)        // keep releasing payments as they arrive
  | round(folder: cli.File, RoundOptions)        // run one release round
  | cap(folder: cli.File, amount: Cap)           // change the cap for the rest of the day
  | reserve(folder: cli.File, reserve: Reserve)  // change a reserve for the rest of the day
  | cancel(folder: cli.File, id: cli.AnyText)    // cancel a hold, for good
  | status(folder: cli.File, StatusOptions)      // show the day's room and the holds

data WatchOptions {
  cap: Cap,  // the most that may be released in a day
  reserves: DailyReserves,  // room to keep daily, as PRIORITY=AMOUNT[@HH:MM]
  gather: Gather = 5s,  // how long a round waits after an arrival, for others to compete with it
}

type Gather = Duration where it >= 0s
type DailyReserves = List<Reserve> where has_each_priority_once(it), "has a priority twice"

fn has_each_priority_once(reserves: [Reserve]) -> Bool {
  Set.of(reserves.map(reserve => reserve.priority)).size == reserves.size
}

data RoundOptions {
  cap: Cap,                 // the most that may be released in a day
  reserves: DailyReserves,  // room to keep daily, as PRIORITY=AMOUNT[@HH:MM]
}

data StatusOptions {
  all: Bool,  // list what's released, canceled and rejected too
}

Payout is cli.Cli { command as "COMMAND" }

WatchOptions is cli.Cli {
  cap as "--cap AMOUNT", reserves as "--reserve RESERVE", gather as "--gather DURATION"
}

RoundOptions is cli.Cli { cap as "--cap AMOUNT", reserves as "--reserve RESERVE" }
StatusOptions is cli.Cli

fn open_office(top: Path, daily_cap: Cap, daily_reserves: [Reserve]) -> Office {
  local_zone = zone.local(system.time_zone())
  Office.open(top, daily_cap, daily_reserves, local_zone) catch error.Error { cause: :busy, .. } {
    fail error.other("another payout is releasing from {top.display()}")
  }
}

fn watch(top: Path, options: WatchOptions) {
  var opened = open_office(top, options.cap, options.reserves)

  // A round that takes longer than this to finish is killed, and the next run finishes it.
  (_, received) = sockets.until_signal([:int, :term], 30s, () => {
    watcher.run(edit opened, top, options.gather)
  })

  if received is some(signal) { Signals.exit_with_signal(signal) }
}

// A change that was saved in a mistyped folder would seem to be in force.
fn open_for_change(top: Path) -> io.Folder {
  folder = io.Folder.open_to_edit(top)
  if not office.has_journal(folder) { fail error.other("no round has ever run in {top.display()}") }
  folder
}

fn change_cap(top: Path, cap: Cap) {
  requests.save_change(open_for_change(top), :cap(cap))
  Console.print("the cap is {cap} for the rest of the day")
}

fn change_reserve(top: Path, change: Reserve) {
  requests.save_change(open_for_change(top), :reserve(change))
  span = if change.until is some(until) { "until {until}" } else { "for the rest of the day" }
  Console.print("the reserve for priority {change.priority} is {change.amount} {span}")
}

fn cancel(top: Path, id: Str) {
  // An argument comes escaped, as a file's name does.
  hold = requests.save_cancel(open_for_change(top), top, system.raw_name_bytes(id))
    else fail error.other("nothing is held under the id {id}")
  line = "canceled {hold.id()}, {hold.amount()} to {hold.instruction.payee}"
  Console.print(printf.replace_control_chars(line))
}

fn print_status(top: Path, shows_all: Bool) {
  (waiting, current) = requests.read_with_ledger(top)
  io.write_stdout(report.status(current, waiting, shows_all))
}

fn run(command: Command) {
  match command {
    :watch(folder, options) => watch(folder.path(), options)
    :round(folder, options) => {
      var opened = open_office(folder.path(), options.cap, options.reserves)
      if opened.run_round().stuck > 0 { fail error.other("some files couldn't be picked up") }
    }
    :cap(folder, amount) => change_cap(folder.path(), amount)
    :reserve(folder, change) => change_reserve(folder.path(), change)
    :cancel(folder, id) => cancel(folder.path(), id.text())
    :status(folder, options) => print_status(folder.path(), options.all)
  }
}

fn main() -> u8 {
  payout = cli.read<Payout>("payout") catch e { return cli.report(e) }
  run(payout.command) catch e { return io.report(1, "payout: {e}") }
  0
}
