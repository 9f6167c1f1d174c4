// An operator's changes to the day's reserves, which wait for the next round as a cap's does. Each
// priority has its own file, so setting one again after damage can't lose the change to another.
import error
import io
import json { Json }
import ./cap_request
import ./reserve { Reserve }

pub data Request { reserve: Reserve, made_at: Moment }

pub Request is Json { is_saved = true }

fn file_name(priority: Int) -> Text { "reserve-{priority}.json" }

// Returns none unless this is the name of a request's file.
pub fn priority_of(name: Str) -> Int? {
  priority = try (try name.strip_prefix("reserve-")).trim_suffix(".json").parse_digits(10)
  if name == file_name(priority) { priority } else { none }
}

// Once this has returned, no release is made under the earlier reserve.
pub fn save(office: io.Folder, reserve: Reserve) {
  _lock = cap_request.lock(office)
  office.save(file_name(reserve.priority), json.encode(Request { reserve, made_at: Clock.now() }))
}

// A damaged request is a failure, since it may have been for a larger reserve.
fn load(office: io.Folder, priority: Int) -> Request? {
  name = file_name(priority)
  saved = office.read(name) catch io.Error { reason: :missing, .. } { return none }
  if saved.utf8() is some(text)
      and json.try_decode<Request>(text) is some(request)
      and request.reserve.priority == priority {
    return request
  }

  fail error.other("{office.name_of(name)} is damaged, so set that reserve again")
}

// Returns the requests by priority.
pub fn load_all(office: io.Folder) -> List<Request> {
  priorities = office.list_names("").filter_map(name => priority_of(name)).sorted()
  priorities.filter_map(priority => load(office, priority))
}

pub fn remove(office: io.Folder, request: Request) {
  office.remove(file_name(request.reserve.priority))
}
