// An office's folder, and the order in which a round changes what's in it. A crash may come between
// any two steps, and the next round then finishes the work.
import io
import ./journal { Journal }
import ./ledger { Event }
import ./outbox

pub unique type Office { folder: io.Folder, journal: Journal }

pub fn Office.open(top: Path) -> Office {
  folder = io.Folder.open_or_create(top)

  // The journal's lock keeps a second copy of the program out, so it comes before any other change.
  opened = Journal.open("{top}/journal")
  outbox.prepare(folder, opened.ledger.released.size)
  Office { folder, journal: opened }
}

// Journals a round's decisions, with the files of its releases ready to be delivered.
fn Office.commit(edit self, take decisions: List<Event>) {
  // Staging an earlier release again could pay it twice.
  require @journal.ledger.undelivered.is_empty()

  for event in take decisions { @journal.add(event) }
  outbox.stage(@folder, @journal.ledger.undelivered)
  @journal.commit()
}

fn Office.deliver(edit self) {
  if @journal.ledger.undelivered.is_empty() { return }
  outbox.deliver(@folder, @journal.ledger.undelivered)

  // A damaged record at the end of the log is taken for a torn write, and dropped. With this one
  // after it, damage to the record of these releases is noticed, and they can't be made again.
  @journal.add(:delivered)
  @journal.commit()
}
