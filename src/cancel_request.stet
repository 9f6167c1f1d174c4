// An operator's cancels, which wait in cancels.json for the next round to journal them, since a
// `watch` may have the journal open. They're in force from when they're saved.
import error
import io
import json { Json }
import ./cap_request
import ./journal
import ./ledger { Ledger }
import ./payment { Payment }

// The holds are in the order that they were canceled. Each is given whole, so that a request which
// outlasts its round in a crash can't cancel a correction that has the same id.
pub data Request { holds: List<Payment> }

pub Request is Json { is_saved = true }

const file_name = "cancels.json"

// A damaged request is a failure, since its holds would be paid.
pub fn load(office: io.Folder) -> Request? {
  saved = office.read(file_name) catch io.Error { reason: :missing, .. } { return none }
  json.decode<Request>(saved) catch e {
    fail error.other("{office.name_of(file_name)} is damaged, so cancels may be lost: {e}")
  }
}

pub fn holds_of(request: Request?) -> [Payment] {
  if request is some(saved) { saved.holds } else { [] }
}

// Returns the canceled holds that the ledger still has as held, in order and by id. The request has
// to be loaded before the ledger is read.
pub fn unjournaled(request: Request?, ledger: Ledger) -> Map<Text, Payment> {
  // It finds just the holds that were asked for, and passes over none.
  claim if succeeds {
    every id, hold in result { ledger.held.get(id) == hold and holds_of(request).has(hold) }
  }

  claim if succeeds {
    every hold in holds_of(request) {
      ledger.canceled.has(hold.instruction) or result.get(hold.id()) == hold
    }
  }

  var found = Map<Text, Payment>()
  for hold in holds_of(request) {
    if ledger.canceled.has(hold.instruction) { continue }
    if ledger.held.get(hold.id()) != hold {
      fail error.other("cancels.json has {hold.id()}, which the journal doesn't hold")
    }

    found[hold.id()] = hold
  }

  found
}

// A `watch` or a `round` that's starting copies the journal, which spoils a read. It then waits for
// the lock, so the next read works.
fn read_ledger(top: Path) -> Ledger {
  loop {
    return journal.read_ledger(top) catch error.Error { cause: :busy, .. } { continue }
  }
}

// Cancels the hold that has this id and returns it, or returns none if there isn't one. A round
// decides under the same lock, so the hold can't be released meanwhile or afterward.
pub fn add(office: io.Folder, top: Path, typed: [u8]) -> Payment? {
  id = try typed.utf8()
  _lock = cap_request.lock(office)
  request = load(office)
  current = read_ledger(top)
  earlier = unjournaled(request, current)

  // A run that was killed may have left either of those unsynced, and the answer rests on both.
  office.sync_tree("journal")
  office.sync()

  hold = try current.held.get(id)
  if earlier.has(id) { return none }
  office.save(file_name, json.encode(Request { holds: holds_of(request) + [hold] }))
  hold
}

pub fn remove(office: io.Folder) { office.remove(file_name) }
