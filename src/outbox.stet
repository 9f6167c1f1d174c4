// Hands each release to the outbox exactly once.
//
// The outbox's reader takes files away, so the outbox can't show what has been delivered. Instead,
// a release's file is put in staging/ before the journal has the release, and only renamed after
// that.
//
// A power failure can half undo a move between folders, and bring back a staged file that the
// reader has already paid. So the file enters outbox/ under a hidden name, and gets its real one
// when staging/ has lost it for good.
//
// The reader may also take the whole folder, hidden files and all. So the folder that has them gets
// a mark, and a file that has gone only counts as having appeared if that mark is still there.
import error
import io
import json { Json }
import logging
import time { Date }
import ./ledger { Ledger, Release }
import ./payment { Money }
import ./report

// What a file in the outbox holds.
pub data Order {
  release: Int,
  day: Date,
  priority: Int,
  id: Text,
  payee: Text,
  amount: Money,
  reference: Text? = none,
}

pub Order is Json

fn contents(release: Release) -> Text {
  spec asked = release.payment.instruction

  // The bank reads back just what was asked for.
  claim json.try_decode<Order>(result) is some(sent)
    and (sent.id, sent.payee, sent.amount, sent.reference)
      == (asked.id, asked.payee, asked.amount, asked.reference)
    and (sent.release, sent.day, sent.priority)
      == (release.number, release.day, release.payment.priority)

  instruction = release.payment.instruction
  order = Order {
    release: release.number,
    day: release.day,
    priority: release.payment.priority,
    id: instruction.id,
    payee: instruction.payee,
    amount: instruction.amount,
    reference: instruction.reference,
  }

  "{json.encode(order)}\n"
}

// These are all the names that a release's file can have. N is its number, and has leading zeros so
// that the names sort in the order of release. It usually goes from staged to hidden to appeared.
//
//   Name      Where            What it means               What may follow
//   staged    staging/N.json   It has yet to go.           hidden
//   hidden    outbox/.N.json   It has yet to go.           appeared, or the reader takes the folder
//   appeared  outbox/N.json    The reader may pay it.      the reader takes it
//   sent      staging/N.sent   It has appeared.            nothing
//   doubt     staging/N.doubt  It may or may not have.     sent or staged, by an operator's rename
//   draft     staging/N.draft  Nothing, as it may be torn. sent, staged or doubt
//
// A file that has gone is written again, by way of a draft. A run that sees its outbox removed
// knows which had appeared, and writes each as sent or staged. A restart has only the mark to go
// by, and writes a doubt unless that shows that the file appeared.
//
// The mark is the empty file outbox/.N.batch, where N is the delivery's last release. It's made
// once all the waiting files are hidden, and before any of them appears. So while it's there, a
// file that has gone from that folder has appeared. It's removed before a file is written again.
//
// Once the journal has the delivery, the mark goes, and so does all that's left in staging/.
fn stem(release: Release) -> Text { release.number.zero_pad(12) }

// A name is in the outbox, and a path is from the office's folder.
fn appeared_name(release: Release) -> Text { "{stem(release)}.json" }
fn hidden_name(release: Release) -> Text { ".{stem(release)}.json" }
fn mark_name(last: Release) -> Text { ".{stem(last)}.batch" }
fn staged_path(release: Release) -> Text { "staging/{stem(release)}.json" }
fn sent_path(release: Release) -> Text { "staging/{stem(release)}.sent" }
fn doubt_path(release: Release) -> Text { "staging/{stem(release)}.doubt" }
fn draft_path(release: Release) -> Text { "staging/{stem(release)}.draft" }

// Other names that begin with a dot may be the reader's own.
fn hidden_number(name: Str, suffix: Str) -> Int? {
  digits = try (try name.strip_prefix(".")).strip_suffix(suffix)
  if digits.size == 12 { digits.parse_digits(10) } else { none }
}

pub proof fn names_never_clash(first: Release, second: Release) {
  require 0 < first.number < second.number

  claim appeared_name(first) != appeared_name(second)
}

// A restored journal uses numbers again, so a file's name doesn't show whose it is.
fn has_file(folder: io.Folder, path: Str, release: Release) -> Bool {
  saved = folder.read(path) catch io.Error { reason: :missing, .. } { return false }
  saved == contents(release).bytes
}

fn open_outbox(office: io.Folder) -> io.Folder {
  loop {
    office.make_folders("outbox")
    return office.subfolder("outbox") catch io.Error { reason: :missing, .. } { continue }
  }
}

// Makes the folders, and removes what a finished delivery left. It also removes the files of
// releases that the journal doesn't have: their round never reached it, or it has been restored.
pub fn prepare(office: io.Folder, ledger: Ledger) {
  outbox = open_outbox(office)
  office.make_folders("staging")
  undelivered = Set.of(ledger.undelivered.map(release => release.number))
  for name in office.list_names("staging") {
    is_needed = name.cut('.').0.to_int() is some(number) and undelivered.has(number)
    if not is_needed { office.remove("staging/{name}", durable: false) }
  }

  for name in outbox.list_names() catch io.Error { reason: :missing, .. } { [] } {
    is_unknown = hidden_number(name, ".json") is some(number) and number > ledger.released.size
    is_old_mark = hidden_number(name, ".batch") is some(last) and not undelivered.has(last)
    if is_unknown or is_old_mark { outbox.remove(name, durable: false) }
  }
}

// Returns once the files are on disk. A power failure before then may leave any of them torn.
fn write_in_place(office: io.Folder, releases: [Release], path_of: fn(Release) -> Text) {
  if releases.is_empty() { return }
  for release in releases {
    office.save(path_of(release), contents(release), durable: false)
  }

  office.sync_all(releases.map(path_of))
  office.sync("staging")
}

// This is for releases that the journal has, since a restart trusts their files. Each gets its name
// only when it's on disk.
fn write_by_drafts(office: io.Folder, releases: [Release], path_of: fn(Release) -> Text) {
  write_in_place(office, releases, draft_path)
  for release in releases {
    office.rename(draft_path(release), path_of(release), durable: false)
  }

  office.sync("staging")
}

// This is for releases that the journal doesn't have yet. They need no drafts, since `prepare`
// discards their files after a crash.
pub fn stage_new(office: io.Folder, releases: [Release]) {
  write_in_place(office, releases, staged_path)
}

// `outbox` stays open, so that a delivery ends in the folder that it began in, even if that's
// moved. `waiting` has the numbers of the releases that have yet to appear.
pub type Delivery { outbox: io.Folder, mark: Text, waiting: Set<Int> }

pub fn Delivery.is_waiting(self, release: Release) -> Bool { @waiting.has(release.number) }

// What a release's files show. One that's `gone` has no file, unless that's a doubt or a draft.
type Progress = waiting | appeared | gone

fn progress_of(release: Release, office: io.Folder, outbox: io.Folder) -> Progress {
  if has_file(office, sent_path(release), release) { return :appeared }
  if has_file(office, staged_path(release), release) { return :waiting }
  if has_file(outbox, hidden_name(release), release) { return :waiting }
  if has_file(outbox, appeared_name(release), release) { :appeared } else { :gone }
}

// Files appear in order, and give up their hidden names as they do. If one has gone in any other
// way, somebody has meddled with the folder, and its mark shows nothing.
fn Delivery.mark_shows_appeared(self, gone: [Release]) -> Bool {
  first_waiting = @waiting.keys().min()
  for release in gone {
    is_out_of_turn = first_waiting is some(number) and number < release.number
    if is_out_of_turn or @outbox.exists(hidden_name(release)) { return false }
  }

  @outbox.exists(@mark)
}

fn Delivery.put_in_doubt(self, office: io.Folder, gone: [Release]) {
  @outbox.remove(@mark)  // Otherwise settling one doubt could clear the rest.
  for release in gone { report.log_doubt(release.payment, doubt_path(release)) }
  write_by_drafts(office, gone, doubt_path)
}

// Finds which of the journal's undelivered releases have yet to appear, or fails if it can't tell.
pub fn begin(office: io.Folder, releases: [Release]) -> Delivery {
  require not releases.is_empty()

  mark = mark_name(releases[releases.size - 1])
  var delivery = Delivery { outbox: open_outbox(office), mark, waiting: Set() }
  var gone = List<Release>()
  for release in releases {
    match progress_of(release, office, delivery.outbox) {
      :waiting => delivery.waiting.add(release.number)
      :gone => gone.push(release)
      :appeared => {}
    }
  }

  if gone.is_empty() or delivery.mark_shows_appeared(gone) { return delivery }
  delivery.put_in_doubt(office, gone)
  fail error.other(
    "can't tell whether the releases in doubt reached the outbox, so settle them as README.md says"
  )
}

// `just_gone` is the number of a release whose file may have appeared after the time was up.
pub type Outcome = done | out_of_time(just_gone: Int?)

// Delivers the files of the releases that are waiting. It asks `is_in_time` just before and just
// after each one appears, and leaves the rest if the answer is no.
pub fn deliver(
  office: io.Folder,
  releases: [Release],
  edit delivery: Delivery,
  is_in_time: fn() -> Bool,
) -> Outcome {
  loop {
    {
      delivery.hand_over(office, releases)
      return delivery.reveal(releases, is_in_time)
    } catch io.Error { reason: :missing, .. } {
      delivery.start_again(office, releases)
    }
  }
}

// Moves the staged files to the outbox, under their hidden names, and then marks that folder.
fn Delivery.hand_over(self, office: io.Folder, releases: [Release]) {
  for release in releases {
    if @is_waiting(release) and has_file(office, staged_path(release), release) {
      // The name may be taken, by this same file if a power failure half undid its move, or by
      // another release's from before the journal was restored. The staged one is the one to send.
      @outbox.remove(hidden_name(release), durable: false)
      office.rename_new(staged_path(release), hidden_name(release), durable: false, into: @outbox)
    }
  }

  @make_mark()
  @outbox.sync()
  office.sync("staging")
}

// Opening it creates it if it's missing. `save` could leave a temporary file with the reader.
fn Delivery.make_mark(self) { _ = @outbox.open_to_write(@mark, durable: false) }

// Gives each hidden file its real name, in order.
fn Delivery.reveal(edit self, releases: [Release], is_in_time: fn() -> Bool) -> Outcome {
  for release in releases {
    if not @is_waiting(release) { continue }
    if not is_in_time() { return :out_of_time(none) }
    @outbox.rename_new(hidden_name(release), appeared_name(release), durable: false)
    _ = @waiting.swap_remove(release.number)
    if not is_in_time() { return :out_of_time(release.number) }

    // With one sync for all, a power failure could hide an earlier release and keep a later one.
    @outbox.sync()
  }

  :done
}

// The reader has removed the folder, or is doing so. Only this run knows which releases had
// appeared by then, so it saves that, and stages the others again.
fn Delivery.start_again(edit self, office: io.Folder, releases: [Release]) {
  logging.warn("the outbox was removed during a delivery, which starts again")
  @outbox.remove(@mark)
  waiting = releases.filter(release => @is_waiting(release))
  for release in waiting { @outbox.remove(hidden_name(release), durable: false) }
  @outbox.sync()
  write_by_drafts(office, releases.filter(release => not @is_waiting(release)), sent_path)
  write_by_drafts(office, waiting, staged_path)
  @outbox = open_outbox(office)
}

// Clears up, once the journal has the delivery.
pub fn finish(office: io.Folder, take delivery: Delivery) {
  delivery.outbox.remove(delivery.mark)
  for name in office.list_names("staging") { office.remove("staging/{name}", durable: false) }
}
