// Hands each release to the outbox exactly once.
//
// The outbox's reader takes files away, so the outbox can't show what has been delivered. Instead,
// a release's file is put in staging/ before the journal has the release, and only renamed after
// that.
//
// A power failure can half undo a move between folders, and bring back a staged file that the
// reader has already paid. So the file enters outbox/ under a hidden name, and gets its real one
// when staging/ has lost it for good.
//
// The reader may also take the whole folder, hidden files and all. So the folder that has them gets
// a mark, and a file that has gone only counts as having appeared if that mark is still there.
import error
import io
import json { Json }
import logging
import time { Date }
import ./ledger { Ledger, Release }
import ./payment { Money }
import ./report

// What a file in the outbox holds.
pub data Order {
  release: Int,
  day: Date,
  priority: Int,
  id: Text,
  payee: Text,
  amount: Money,
  reference: Text? = none,
}

pub Order is Json

fn contents(release: Release) -> Text {
  spec asked = release.payment.instruction

  // The bank reads back just what was asked for.
  claim json.try_decode<Order>(result) is some(sent)
    and (sent.id, sent.payee, sent.amount, sent.reference)
      == (asked.id, asked.payee, asked.amount, asked.reference)
    and (sent.release, sent.day, sent.priority)
      == (release.number, release.day, release.payment.priority)

  instruction = release.payment.instruction
  order = Order {
    release: release.number,
    day: release.day,
    priority: release.payment.priority,
    id: instruction.id,
    payee: instruction.payee,
    amount: instruction.amount,
    reference: instruction.reference,
  }

  "{json.encode(order)}\n"
}

// The names sort in the order of release.
fn stem(release: Release) -> Text { release.number.zero_pad(12) }
fn file_name(release: Release) -> Text { "{stem(release)}.json" }
fn hidden_name(release: Release) -> Text { ".{file_name(release)}" }
fn mark_name(last: Release) -> Text { ".{stem(last)}.batch" }

// In staging/, a release's file says that it has yet to go, that it has appeared, or that it's in
// doubt. An operator settles a doubt by renaming that file as one of the other two.
fn staged_path(release: Release) -> Text { "staging/{file_name(release)}" }
fn sent_path(release: Release) -> Text { "staging/{stem(release)}.sent" }
fn doubt_path(release: Release) -> Text { "staging/{stem(release)}.doubt" }
fn draft_path(release: Release) -> Text { "staging/{stem(release)}.draft" }

// Other names that begin with a dot may be the reader's own.
fn hidden_number(name: Str, suffix: Str) -> Int? {
  digits = try (try name.strip_prefix(".")).strip_suffix(suffix)
  if digits.size == 12 { digits.parse_digits(10) } else { none }
}

pub proof fn names_never_clash(first: Release, second: Release) {
  require 0 < first.number < second.number

  claim file_name(first) != file_name(second)
}

// A restored journal uses numbers again, so a file's name doesn't show whose it is.
fn has_file(folder: io.Folder, path: Str, release: Release) -> Bool {
  saved = folder.read(path) catch io.Error { reason: :missing, .. } { return false }
  saved == contents(release).bytes
}

fn open_outbox(office: io.Folder) -> io.Folder {
  loop {
    office.make_folders("outbox")
    return office.subfolder("outbox") catch io.Error { reason: :missing, .. } { continue }
  }
}

// Makes the folders, and removes what a finished delivery left. It also removes the files of
// releases that the journal doesn't have: their round never reached it, or it has been restored.
pub fn prepare(office: io.Folder, ledger: Ledger) {
  outbox = open_outbox(office)
  office.make_folders("staging")
  undelivered = Set.of(ledger.undelivered.map(release => release.number))
  for name in office.list_names("staging") {
    is_needed = name.cut('.').0.to_int() is some(number) and undelivered.has(number)
    if not is_needed { office.remove("staging/{name}", durable: false) }
  }

  for name in outbox.list_names() catch io.Error { reason: :missing, .. } { [] } {
    is_unknown = hidden_number(name, ".json") is some(number) and number > ledger.released.size
    is_old_mark = hidden_number(name, ".batch") is some(last) and not undelivered.has(last)
    if is_unknown or is_old_mark { outbox.remove(name, durable: false) }
  }
}

fn save_all(office: io.Folder, releases: [Release], path_of: fn(Release) -> Text) {
  if releases.is_empty() { return }
  for release in releases {
    office.save(path_of(release), contents(release), durable: false)
  }

  office.sync_all(releases.map(path_of))
  office.sync("staging")
}

// Returns once the releases' files are on disk in staging/.
pub fn stage(office: io.Folder, releases: [Release]) { save_all(office, releases, staged_path) }

// Once the journal has a release, a restart trusts its files. So they get their names only when
// they're on disk.
fn save_whole(office: io.Folder, releases: [Release], path_of: fn(Release) -> Text) {
  save_all(office, releases, draft_path)
  for release in releases {
    office.rename(draft_path(release), path_of(release), durable: false)
  }

  office.sync("staging")
}

// `outbox` stays open, so that a delivery ends in the folder that it began in, even if that's
// moved. `waiting` has the numbers of the releases that have yet to appear.
pub type Delivery { outbox: io.Folder, mark: Text, waiting: Set<Int> }

pub fn Delivery.is_waiting(self, release: Release) -> Bool { @waiting.has(release.number) }

// Finds which of the journal's undelivered releases have yet to appear, or fails if it can't tell.
pub fn begin(office: io.Folder, releases: [Release]) -> Delivery {
  require not releases.is_empty()

  outbox = open_outbox(office)
  mark = mark_name(releases[releases.size - 1])
  var waiting = Set<Int>(), gone = List<Release>(), is_intact = true
  for release in releases {
    if has_file(office, sent_path(release), release) { continue }
    if has_file(office, staged_path(release), release)
        or has_file(outbox, hidden_name(release), release) {
      waiting.add(release.number)
    } else if not has_file(outbox, file_name(release), release) {
      gone.push(release)

      // Files appear in order, and give up their hidden names as they do.
      if not waiting.is_empty() or outbox.exists(hidden_name(release)) { is_intact = false }
    }
  }

  if gone.is_empty() or (is_intact and outbox.exists(mark)) {
    return Delivery { outbox, mark, waiting }
  }

  outbox.remove(mark)  // Otherwise settling one doubt could clear the rest.
  for release in gone { report.log_doubt(release.payment, doubt_path(release)) }
  save_whole(office, gone, doubt_path)
  fail error.other(
    "can't tell whether the releases in doubt reached the outbox, so settle them as README.md says"
  )
}

// `just_gone` is the number of a release whose file may have appeared after the time was up.
pub type Outcome = done | out_of_time(just_gone: Int?)

// Delivers the files of the releases that are waiting. It asks `is_in_time` just before and just
// after each one appears, and leaves the rest if the answer is no.
pub fn deliver(
  office: io.Folder,
  releases: [Release],
  edit delivery: Delivery,
  is_in_time: fn() -> Bool,
) -> Outcome {
  loop {
    {
      delivery.hand_over(office, releases)
      return delivery.reveal(releases, is_in_time)
    } catch io.Error { reason: :missing, .. } {
      delivery.start_again(office, releases)
    }
  }
}

// Moves the staged files to the outbox, under their hidden names.
fn Delivery.hand_over(self, office: io.Folder, releases: [Release]) {
  for release in releases {
    if @is_waiting(release) and has_file(office, staged_path(release), release) {
      @outbox.remove(hidden_name(release), durable: false)
      office.rename_new(staged_path(release), hidden_name(release), durable: false, into: @outbox)
    }
  }

  _ = @outbox.open_to_write(@mark, durable: false)
  @outbox.sync()
  office.sync("staging")
}

fn Delivery.reveal(edit self, releases: [Release], is_in_time: fn() -> Bool) -> Outcome {
  for release in releases {
    if not @is_waiting(release) { continue }
    if not is_in_time() { return :out_of_time(none) }
    @outbox.rename_new(hidden_name(release), file_name(release), durable: false)
    _ = @waiting.swap_remove(release.number)
    if not is_in_time() { return :out_of_time(release.number) }

    // With one sync for all, a power failure could hide an earlier release and keep a later one.
    @outbox.sync()
  }

  :done
}

// The reader has removed the folder, or is doing so. Only this run knows which releases had
// appeared by then, so it saves that, and stages the others again.
fn Delivery.start_again(edit self, office: io.Folder, releases: [Release]) {
  logging.warn("the outbox was removed during a delivery, which starts again")
  @outbox.remove(@mark)
  waiting = releases.filter(release => @is_waiting(release))
  for release in waiting { @outbox.remove(hidden_name(release), durable: false) }
  @outbox.sync()
  save_whole(office, releases.filter(release => not @is_waiting(release)), sent_path)
  save_whole(office, waiting, staged_path)
  @outbox = open_outbox(office)
}

// Clears up, once the journal has the delivery.
pub fn finish(office: io.Folder, take delivery: Delivery) {
  delivery.outbox.remove(delivery.mark)
  for name in office.list_names("staging") { office.remove("staging/{name}", durable: false) }
}
