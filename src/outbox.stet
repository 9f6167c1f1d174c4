// Hands each release to the outbox exactly once.
//
// The outbox's reader takes files away, so the outbox can't show what has been delivered. Instead,
// a release's file is put in staging/ before the journal has the release, and only renamed after
// that. So a journaled release is still to be delivered exactly if its file is still on the way.
//
// A power failure can half undo a move between folders, and bring back a staged file that the
// reader has already paid. So the file enters outbox/ under a hidden name, and gets its real one
// when staging/ has lost it for good.
import error
import io
import json { Json }
import time { Date }
import ./ledger { Release }
import ./payment { Money }

// What a file in the outbox holds.
pub data Order {
  release: Int,
  day: Date,
  priority: Int,
  id: Text,
  payee: Text,
  amount: Money,
  reference: Text? = none,
}

pub Order is Json

fn contents(release: Release) -> Text {
  spec asked = release.payment.instruction

  // The bank reads back just what was asked for.
  claim json.try_decode<Order>(result) is some(sent)
    and (sent.id, sent.payee, sent.amount, sent.reference)
      == (asked.id, asked.payee, asked.amount, asked.reference)
    and (sent.release, sent.day, sent.priority)
      == (release.number, release.day, release.payment.priority)

  instruction = release.payment.instruction
  order = Order {
    release: release.number,
    day: release.day,
    priority: release.payment.priority,
    id: instruction.id,
    payee: instruction.payee,
    amount: instruction.amount,
    reference: instruction.reference,
  }

  "{json.encode(order)}\n"
}

// The names sort in the order of release.
fn file_name(release: Release) -> Text { "{release.number.zero_pad(12)}.json" }
fn staged_path(release: Release) -> Text { "staging/{file_name(release)}" }
fn hidden_path(release: Release) -> Text { "outbox/.{file_name(release)}" }

// Other names that begin with a dot may be the reader's own.
fn hidden_number(name: Str) -> Int? {
  digits = try (try name.strip_prefix(".")).strip_suffix(".json")
  if digits.size == 12 { digits.parse_digits(10) } else { none }
}

pub proof fn names_never_clash(first: Release, second: Release) {
  require 0 < first.number < second.number

  claim file_name(first) != file_name(second)
}

// A restored journal uses numbers again, so a file's name doesn't show whose it is.
fn has_file(folder: io.Folder, path: Str, release: Release) -> Bool {
  saved = folder.read(path) catch io.Error { reason: :missing, .. } { return false }
  saved == contents(release).bytes
}

// Makes the folders, and removes the files of releases that the journal doesn't have. Their round
// never reached it, or it has been restored from before them.
pub fn prepare(office: io.Folder, release_count: Int) {
  office.make_folders("outbox")
  office.make_folders("staging")
  for name in office.list_names("staging") {
    is_journaled = name.trim_suffix(".json").to_int() is some(number) and number <= release_count
    if not is_journaled { office.remove("staging/{name}", durable: false) }
  }

  for name in office.list_names("outbox") {
    if hidden_number(name) is some(number) and number > release_count {
      office.remove("outbox/{name}", durable: false)
    }
  }
}

// Returns once the releases' files are on disk in staging/.
pub fn stage(office: io.Folder, releases: [Release]) {
  if releases.is_empty() { return }
  for release in releases {
    office.save(staged_path(release), contents(release), durable: false)
  }

  office.sync_all(releases.map(staged_path))
  office.sync("staging")
}

// Whether a journaled release has yet to appear in the outbox.
pub fn is_on_the_way(office: io.Folder, release: Release) -> Bool {
  office.exists(staged_path(release)) or office.exists(hidden_path(release))
}

// `just_gone` is the number of a release whose file may have appeared after the time was up.
pub type Outcome = done | out_of_time(just_gone: Int?)

// Delivers the files of journaled releases, apart from those that have gone already. It asks
// `is_in_time` just before and just after each one appears, and leaves the rest if the answer is
// no.
pub fn deliver(office: io.Folder, releases: [Release], is_in_time: fn() -> Bool) -> Outcome {
  for release in releases {
    if not is_on_the_way(office, release) or has_file(office, hidden_path(release), release) {
      continue
    }

    if not has_file(office, staged_path(release), release) {
      fail error.other("the file that's waiting for {release.payment.id()} isn't its own")
    }

    office.remove(hidden_path(release), durable: false)
    office.rename_new(staged_path(release), hidden_path(release), durable: false)
  }

  office.sync("outbox")

  // A file is only still staged if a crash left it under both names.
  for release in releases { office.remove(staged_path(release), durable: false) }
  office.sync("staging")

  for release in releases {
    if office.exists(hidden_path(release)) {
      if not is_in_time() { return :out_of_time(none) }
      office.rename_new(hidden_path(release), "outbox/{file_name(release)}", durable: false)
      if not is_in_time() { return :out_of_time(release.number) }
    }

    // With one sync for all, a power failure could hide an earlier release and keep a later one.
    office.sync("outbox")
  }

  :done
}
