// An operator's change to the day's cap, which waits in cap.json for the next round to journal it.
// A file works whether or not the program is running, so a cap can be lowered before a restart.
import error
import io
import json { Json }
import ./ledger { Cap }

// It has a time and not a date, so that the operator's own time zone doesn't matter.
pub data Request { cap: Cap, made_at: Moment }

pub Request is Json { is_saved = true }

pub const file_name = "cap.json"

// A round holds this lock from reading the request until its releases are journaled. So once `save`
// has returned, no release is made under the earlier cap. Reserves and cancels use it too.
pub fn lock(office: io.Folder) -> io.Lock { office.lock() }

pub fn save(office: io.Folder, cap: Cap) {
  _lock = lock(office)
  office.save(file_name, json.encode(Request { cap, made_at: Clock.now() }))
}

// A damaged request is a failure, since it may have been for a lower cap.
pub fn load(office: io.Folder) -> Request? {
  saved = office.read(file_name) catch io.Error { reason: :missing, .. } { return none }
  json.decode<Request>(saved) catch e {
    fail error.other("{office.name_of(file_name)} is damaged, so set the cap again: {e}")
  }
}

pub fn remove(office: io.Folder) { office.remove(file_name) }
