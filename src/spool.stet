// Picks up the files that upstream systems have put in spool/.
//
// A file is renamed into intake/ before it's read. Upstream can then reuse its name at any moment,
// and the file that's removed in the end is sure to be the one that was read.
import file_details
import io
import logging
import system { FileTime }
import ./intake

// How many files or folders were left for a later round: those that are still being written, and
// those that can't be read or moved.
pub data Leftovers { unfinished: Int = 0, stuck: Int = 0 }

// The path is below spool/.
data Found { path: Text, is_regular: Bool, changed: FileTime }

// How long a file that isn't a whole instruction gets, if Linux won't say whether it's still open.
const time_to_finish = 1m

// Writers give a file or a folder such a name until it's complete.
fn is_hidden(path: Str) -> Bool { path.starts_with(".") or path.contains("/.") }

fn priority_of(path: Str) -> Int? {
  (folder, some(_)) = path.cut('/') else return none
  folder.parse_digits(10)
}

// Trouble with one file mustn't stop the other payments, but trouble with the disk does.
fn Leftovers.add_stuck(edit self, problem: io.Error) {
  if problem.reason is :missing { return }  // Its writer has taken it back.
  if problem.reason is :other | :full | :too_many { fail problem }
  logging.error("can't pick up", [("problem", "{problem}")])
  @stuck += 1
}

fn find_files(office: io.Folder, edit leftovers: Leftovers) -> List<Found> {
  var found = List<Found>()
  entries = office.walk("spool", path => not is_hidden(path), (_, e) => leftovers.add_stuck(e))
  for entry in entries {
    if entry.stat.kind is :folder or is_hidden(entry.name) { continue }
    metadata = file_details.metadata_in(office, "spool/{entry.name}") catch e {
      leftovers.add_stuck(e)
      continue
    }

    if metadata is some(file) {
      found.push(Found { path: entry.name, is_regular: file.kind is :file, changed: file.changed })
    }
  }

  found
}

fn is_finished(office: io.Folder, file: Found) -> Bool {
  if not file.is_regular { return true }
  path = "spool/{file.path}"
  if office.is_open_for_writing(path) is some(is_open) { return not is_open }

  // Linux won't say for another user's file. But no part of an instruction is valid by itself.
  now = Clock.now()
  is_recent = now - time_to_finish < file.changed.moment() < now + time_to_finish
  not is_recent or intake.read_instruction(office, path) is :valid(_)
}

// Moves the finished files to intake/, and numbers them in order of arrival from `first_arrival`.
pub fn pick_up(office: io.Folder, first_arrival: Int) -> Leftovers {
  var leftovers = Leftovers {}, arrival = first_arrival, emptied = Set<Text>()

  // A writer can set a file's modification time, but not its change time, which a rename sets too.
  for file in find_files(office, edit leftovers).sorted_by(each => (each.changed, each.path[..])) {
    source = "spool/{file.path}"
    (folder, some(name)) = source.cut_last('/') else panic("the path has a slash")
    {
      if not is_finished(office, file) {
        leftovers.unfinished += 1
        continue
      }

      target = intake.file_name(arrival, priority_of(file.path), name)
      office.rename_new(source, "intake/{target}", durable: false)
    } catch e {
      leftovers.add_stuck(e)
      continue
    }

    arrival += 1
    emptied.add(folder)
  }

  // The new names are synced first, so that no file can be left with neither.
  office.sync("intake")
  office.sync_all(emptied.keys())
  leftovers
}
