// Picks up the files that upstream systems have put in spool/.
//
// A file is renamed into intake/ before it's read. Upstream can then reuse its name at any moment,
// and the file that's removed in the end is sure to be the one that was read.
import bytes { Bytes }
import file_details
import io
import logging
import unix
import ./arrivals { Arrivals }
import ./intake

// How many files or folders were left for a later round: those that were still arriving, and
// those that can't be read or moved.
pub data Leftovers { unfinished: Int = 0, stuck: Int = 0 }

// The path is below spool/. `is_fresh` says that the file came or changed during the search.
data Found { path: Text, metadata: unix.Metadata, is_fresh: Bool }

// A round's moves are saved before the first is made. A power failure may undo any of them, and a
// move overwrites its file's change time, so nothing else would show the order of arrival.
data Plan { moves: List<Move> }
data Move { source: Text, inode: Int, target: Text }

Plan is Bytes { is_saved = true }

const plan_path = "intake/.moves"

// How long a file that isn't a whole instruction gets, if it may still be being written.
const time_to_finish = 1m

// Writers give a file or a folder such a name until it's complete.
pub fn is_hidden(path: Str) -> Bool { path.starts_with(".") or path.contains("/.") }

fn priority_of(path: Str) -> Int? {
  (folder, some(_)) = path.cut('/') else return none
  folder.parse_digits(10)
}

// A file that's out of reach mustn't stop the other payments. Any other failure does stop the
// round, so that a passing fault can't cost a payment its turn.
fn fail_unless_out_of_reach(problem: io.Error) {
  if problem.reason is not (:missing | :denied | :read_only | :cross_device | :invalid | :link
      | :not_folder) {
    fail problem
  }
}

fn Leftovers.add_stuck(edit self, problem: io.Error) {
  fail_unless_out_of_reach(problem)
  if problem.reason is :missing { return }  // Its writer has taken it back.
  logging.error("can't pick up", [("problem", "{problem}")])
  @stuck += 1
}

// A walk can miss a file that comes meanwhile, and yet find one that comes after it. So there are
// two, and the second finds every file that came before any that the first found.
fn find_files(office: io.Folder, edit leftovers: Leftovers) -> List<Found> {
  first_walk =
    office.walk("spool", path => not is_hidden(path), (_, e) => fail_unless_out_of_reach(e))
  earlier = Map.of(first_walk, entry => (entry.name, entry.stat))

  var found = List<Found>()
  entries = office.walk("spool", path => not is_hidden(path), (_, e) => leftovers.add_stuck(e))
  for entry in entries {
    if entry.stat.kind is :folder or is_hidden(entry.name) { continue }
    metadata = file_details.metadata_in(office, "spool/{entry.name}") catch e {
      leftovers.add_stuck(e)
      continue
    }

    is_fresh = earlier.get(entry.name) != entry.stat
    found.push(Found { path: entry.name, metadata: metadata else continue, is_fresh })
  }

  found
}

fn is_finished(office: io.Folder, path: Str, metadata: unix.Metadata, touched: Moment) -> Bool {
  if metadata.kind is not :file { return true }
  now = Clock.now()
  is_recent = now - time_to_finish < touched < now + time_to_finish

  // A new file has its name a moment before it counts as open.
  if is_recent and metadata.size == 0 { return false }
  if office.is_open_for_writing(path) is some(is_open) { return not is_open }

  // Linux won't say for another user's file. But no part of an instruction is valid by itself.
  not is_recent or intake.read_instruction(office, path) is :valid(_)
}

fn plan_moves(
  office: io.Folder,
  last_arrival: Int,
  seen: Arrivals,
  edit leftovers: Leftovers,
) -> Plan {
  var moves = List<Move>()

  // A writer can set a file's modification time, but not its change time, which a rename sets too.
  files = find_files(office, edit leftovers).sorted_by(file => {
    place = seen.place_of(file.path, file.metadata.changed.moment())
    (place.group, file.metadata.changed, place.number, file.path[..])
  })

  // Those that came last wait for the next round, since a file that was missed may be ahead of
  // them.
  ready = if files.find_last_where(file => not file.is_fresh) is some(last) { last + 1 } else { 0 }
  leftovers.unfinished += files.size - ready
  for file in files[..ready] {
    source = "spool/{file.path}"
    can_move = is_finished(office, source, file.metadata, file.metadata.changed.moment()) catch e {
      leftovers.add_stuck(e)
      continue
    }

    if not can_move {
      leftovers.unfinished += 1
      continue
    }

    name = intake.file_name(last_arrival + moves.size + 1, priority_of(file.path), file.path)
    moves.push(Move { source, inode: file.metadata.inode, target: "intake/{name}" })
  }

  Plan { moves }
}

// It's safe to make a move again, since a newer file of the same name is left where it is.
fn make_move(office: io.Folder, move: Move) {
  if office.stat(move.source)?.inode != move.inode { return }
  match office.stat(move.target) {
    none => office.rename_new(move.source, move.target, durable: false)
    // A crash left the file under both names.
    some(target) => if target.inode == move.inode { office.remove(move.source) }
  }
}

// Upstream may have removed or replaced a folder since the plan was made.
fn sync_folders(office: io.Folder, folders: [Text]) {
  office.sync_all(folders.filter(folder => office.stat(folder)?.kind == :folder))
}

// A folder that's out of reach can't be synced, and the next search reports it. A power failure may
// then bring its file back, but only as a repeat.
fn sync_reachable(office: io.Folder, folders: [Text]) {
  sync_folders(office, folders) catch e {
    fail_unless_out_of_reach(e)
    for folder in folders {
      sync_folders(office, [folder]) catch problem { fail_unless_out_of_reach(problem) }
    }
  }
}

fn carry_out(office: io.Folder, plan: Plan, edit leftovers: Leftovers) {
  var emptied = Set<Text>()
  for move in plan.moves {
    make_move(office, move) catch e {
      leftovers.add_stuck(e)
      continue
    }

    emptied.add(move.source.cut_last('/').0)
  }

  // The new names are synced first, so that no file can be left with neither.
  office.sync("intake")
  sync_reachable(office, emptied.keys())
  office.remove(plan_path)
}

// Moves the finished files to intake/, and numbers them in order of arrival. `last_journaled` is
// the highest number in the journal.
pub fn pick_up(
  office: io.Folder,
  last_journaled: Int,
  seen: Arrivals = Arrivals.new(),
) -> Leftovers {
  var leftovers = Leftovers {}
  if office.exists(plan_path) {
    saved =
      bytes.try_decode<Plan>(office.read(plan_path)) else fail office.error(plan_path, :invalid)
    carry_out(office, saved, edit leftovers)
  }

  // A crash may have left files in intake/ that the journal doesn't know yet.
  last_arrival = max(last_journaled, intake.list(office).last()?.arrival else 0)
  plan = plan_moves(office, last_arrival, seen, edit leftovers)
  if not plan.moves.is_empty() {
    office.save(plan_path, bytes.encode(plan))
    carry_out(office, plan, edit leftovers)
  }

  leftovers
}

// Returns the files in intake/ that can be read now. A sender may have opened one again between its
// check and its move, and then it waits there for a later round.
pub fn finished_files(office: io.Folder, edit leftovers: Leftovers) -> List<intake.File> {
  files = intake.list(office)
  finished = files.filter(file => {
    path = "intake/{file.name}"
    metadata = file_details.metadata_in(office, path) else fail office.error(path, :missing)

    // The move has overwritten its change time.
    is_finished(office, path, metadata, metadata.modified.moment())
  })

  leftovers.unfinished += files.size - finished.size
  finished
}
