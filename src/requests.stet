// An operator's requests: changes to the day's cap or reserves, and cancels. Each waits in a file
// for the next round to journal it, so it works whether or not a `watch` has the journal open.
import error
import io
import json { Json }
import ./journal
import ./ledger { Cap, Ledger }
import ./payment { Payment }
import ./reserve { Reserve }

// What an operator can change for the rest of the day.
pub type Setting = cap(Cap) | reserve(Reserve)

// It has a time and not a date, so that the operator's own time zone doesn't matter.
pub data Change { setting: Setting, made_at: Moment }

// The holds are in the order that they were canceled. Each is given whole, so that a request which
// outlasts its round in a crash can't cancel a correction that has the same id.
pub data Cancels { holds: List<Payment> }

// How a Change is written in its file.
data SavedCap { cap: Cap, made_at: Moment }
data SavedReserve { reserve: Reserve, made_at: Moment }

pub Cancels is Json { is_saved = true }
SavedCap is Json { is_saved = true }
SavedReserve is Json { is_saved = true }

const cancels_file = "cancels.json"
const cap_file = "cap.json"

// Each priority has its own file, so setting one again after damage can't lose another's change.
fn reserve_file(priority: Int) -> Text { "reserve-{priority}.json" }

// Returns none unless this is the name of a reserve's file.
fn priority_of(name: Str) -> Int? {
  priority = try (try name.strip_prefix("reserve-")).trim_suffix(".json").parse_digits(10)
  if name == reserve_file(priority) { priority } else { none }
}

fn Setting.file_name(self) -> Text {
  match self {
    :cap(_) => cap_file
    :reserve(reserve) => reserve_file(reserve.priority)
  }
}

pub fn is_change_file(name: Str) -> Bool { name == cap_file or priority_of(name) is not none }

// A request is saved under this lock, and a round holds it from reading the requests until it has
// journaled its releases. So once a request is saved, no release is made without regard to it.
pub fn lock(office: io.Folder) -> io.Lock { office.lock() }

fn read(office: io.Folder, name: Str) -> List<u8>? {
  office.read(name) catch io.Error { reason: :missing, .. } { return none }
}

// A damaged request is a failure, since it may have been meant to stop a payment.
fn damaged(office: io.Folder, name: Str, advice: LogLine) -> error.Error {
  error.other("{office.name_of(name)} is damaged, so {advice}")
}

pub fn save_change(office: io.Folder, setting: Setting) {
  _lock = lock(office)
  made_at = Clock.now()
  contents = match setting {
    :cap(cap) => json.encode(SavedCap { cap, made_at })
    :reserve(reserve) => json.encode(SavedReserve { reserve, made_at })
  }

  office.save(setting.file_name(), contents)
}

// Returns the change to the cap, or an empty list.
pub fn load_cap_changes(office: io.Folder) -> List<Change> {
  contents = read(office, cap_file) else return []
  saved = json.decode<SavedCap>(contents) catch e {
    fail damaged(office, cap_file, "set the cap again: {e}")
  }

  [Change { setting: :cap(saved.cap), made_at: saved.made_at }]
}

fn load_reserve_change(office: io.Folder, priority: Int) -> Change? {
  name = reserve_file(priority)
  contents = try read(office, name)
  if contents.utf8() is some(text)
      and json.try_decode<SavedReserve>(text) is some(saved)
      and saved.reserve.priority == priority {
    return Change { setting: :reserve(saved.reserve), made_at: saved.made_at }
  }

  fail damaged(office, name, "set that reserve again")
}

// Returns the changes by priority.
pub fn load_reserve_changes(office: io.Folder) -> List<Change> {
  priorities = office.list_names("").filter_map(name => priority_of(name)).sorted()
  priorities.filter_map(priority => load_reserve_change(office, priority))
}

pub fn load_cancels(office: io.Folder) -> Cancels? {
  contents = try read(office, cancels_file)
  json.decode<Cancels>(contents) catch e {
    fail damaged(office, cancels_file, "cancels may be lost: {e}")
  }
}

pub fn holds_of(cancels: Cancels?) -> [Payment] {
  if cancels is some(saved) { saved.holds } else { [] }
}

// Returns the canceled holds that the ledger still has as held, in order and by id. The cancels
// have to be loaded before the ledger is read.
pub fn unjournaled(cancels: Cancels?, ledger: Ledger) -> Map<Text, Payment> {
  // It finds just the holds that were asked for, and passes over none.
  claim if succeeds {
    every id, hold in result { ledger.held.get(id) == hold and holds_of(cancels).has(hold) }
  }

  claim if succeeds {
    every hold in holds_of(cancels) {
      ledger.canceled.has(hold.instruction) or result.get(hold.id()) == hold
    }
  }

  var found = Map<Text, Payment>()
  for hold in holds_of(cancels) {
    if ledger.canceled.has(hold.instruction) { continue }
    if ledger.held.get(hold.id()) != hold {
      fail error.other("cancels.json has {hold.id()}, which the journal doesn't hold")
    }

    found[hold.id()] = hold
  }

  found
}

// A `watch` or a `round` that's starting copies the journal, which spoils a read. It then waits for
// the lock, so the next read works.
fn read_ledger(top: Path) -> Ledger {
  loop {
    return journal.read_ledger(top) catch error.Error { cause: :busy, .. } { continue }
  }
}

// Cancels the hold that has this id and returns it, or returns none if there isn't one. A cancel is
// in force from when it's saved.
pub fn save_cancel(office: io.Folder, top: Path, typed: [u8]) -> Payment? {
  id = try typed.utf8()
  _lock = lock(office)
  cancels = load_cancels(office)
  current = read_ledger(top)
  earlier = unjournaled(cancels, current)

  // A run that was killed may have left either of those unsynced, and the answer rests on both.
  office.sync_tree("journal")
  office.sync()

  hold = try current.held.get(id)
  if earlier.has(id) { return none }
  office.save(cancels_file, json.encode(Cancels { holds: holds_of(cancels) + [hold] }))
  hold
}

// The requests that a ledger has yet to take up. `canceled` is keyed by id.
pub data Waiting { settings: List<Setting>, canceled: Map<Text, Payment> }

// Reads the ledger and what's waiting for it, without the lock. The requests come first, so one
// that a round takes up meanwhile is seen in one place or the other.
pub fn read_with_ledger(top: Path) -> (Waiting, Ledger) {
  office = io.Folder.open_to_read(top)
  changes = load_cap_changes(office) + load_reserve_changes(office)
  cancels = load_cancels(office)
  current = journal.read_ledger(top)
  settings = changes.map(change => change.setting)
  (Waiting { settings, canceled: unjournaled(cancels, current) }, current)
}

// Removes the files of the requests that a round has journaled.
pub fn clear(office: io.Folder, changes: [Change], cancels: Cancels?) {
  for change in changes { office.remove(change.setting.file_name()) }
  if cancels is not none { office.remove(cancels_file) }
}
