// The files in intake/, which have been picked up from the spool and stay until they're journaled.
// Each one's name says when it arrived and at what priority, so a crash loses neither.
import io
import ./ledger { Ledger, Rejection }
import ./payment { Instruction, Payment }

// A larger file is rejected unread, so that one can't use up the program's memory.
const max_file_bytes = 1 << 20

// This leaves room in a file name's 255 bytes for the two numbers.
const max_kept_name_bytes = 200

pub type Contents = valid(Instruction) | malformed(reason: Text)

// The priority is none for a file that wasn't in a priority's folder.
pub data File { name: Text, arrival: Int, priority: Int? }

pub fn file_name(arrival: Int, priority: Int?, spool_path: Str) -> Text {
  original = spool_path.cut_last('/').1 else spool_path
  label = if priority is some(number) { "{number}" } else { "none" }
  "{arrival.zero_pad(12)}-{label}-{original.first_bytes(max_kept_name_bytes)}"
}

fn File.named(name: Str) -> File? {
  (arrival, rest) = name.cut('-')
  (label, _) = (try rest).cut('-')
  File { name, arrival: try arrival.parse_digits(10), priority: label.parse_digits(10) }
}

// Returns the files in order of arrival.
pub fn list(office: io.Folder) -> List<File> {
  office.list_names("intake").filter_map(name => File.named(name)).sorted_by(file => file.arrival)
}

// A failing disk is a failure, and never makes a file count as malformed.
pub fn read_instruction(office: io.Folder, path: Str) -> Contents {
  contents = office.read(path, max_file_bytes) catch e {
    return match e.reason {
      :too_large => :malformed("it's larger than 1 MiB")
      :link | :not_file | :is_folder => :malformed("it isn't a regular file")
      :denied => :malformed("it may not be read")
      else => fail e
    }
  }

  :valid(payment.parse(contents) catch e { return :malformed("{e}") })
}

// What a round makes of the files.
pub type Batch {
  // The new payments, by id.
  pub readonly arrivals: Map<Text, Payment> = Map(),
  // This is keyed by the file's name.
  pub readonly rejections: Map<Text, Rejection> = Map(),
  // The id of each file that was sent again, and asks for the same as a known payment.
  pub readonly repeats: List<Text> = [],
}
  claim every id, payment in @arrivals { payment.instruction.id == id }
  claim every name, rejection in @rejections { rejection.file_name == name }

// Nothing in the batch has a state yet.
pub spec fn Batch.is_new_to(self, ledger: Ledger) -> Bool {
  (every _, payment in @arrivals { ledger.admits(payment.instruction) })
    and every name, _ in @rejections { not ledger.rejected.has(name) }
}

// The two ask the bank for the same thing, however they're written.
spec fn asks_the_same(known: Instruction?, sent: Instruction) -> Bool {
  known is some(first)
    and (first.id, first.payee, first.amount) == (sent.id, sent.payee, sent.amount)
    and (first.reference else "") == (sent.reference else "")
}

spec fn was_canceled(instruction: Instruction, ledger: Ledger) -> Bool {
  any canceled, _ in ledger.canceled { asks_the_same(canceled, instruction) }
}

// A payment that's held, released, canceled or newly arrived asks for the same as this instruction.
spec fn Batch.knows(self, instruction: Instruction, ledger: Ledger) -> Bool {
  id = instruction.id
  asks_the_same(ledger.held.get(id)?.instruction, instruction)
    or asks_the_same(ledger.released.get(id)?.payment.instruction, instruction)
    or was_canceled(instruction, ledger)
    or (ledger.is_new(id) and asks_the_same(@arrivals.get(id)?.instruction, instruction))
}

// This very file became a payment that's held, released or canceled.
spec fn was_journaled(file: File, instruction: Instruction, ledger: Ledger) -> Bool {
  id = instruction.id
  held = ledger.held.get(id)
  released = ledger.released.get(id)?.payment
  canceled = ledger.canceled.get(instruction)
  (held?.instruction == instruction and held?.arrival == file.arrival)
    or (released?.instruction == instruction and released?.arrival == file.arrival)
    or canceled?.arrival == file.arrival
}

// What a file with a valid instruction turns out to be.
type Verdict =
  | leftover   // It's a journaled payment's own file, which a crash left in intake/.
  | misplaced  // It wasn't in a priority's folder.
  | repeat     // It asks for the same as a known payment, even a canceled one.
  | clash      // A different payment has its id.
  | new(priority: Int)

// A file that's sent again has a later arrival number than its payment.
fn File.is_source_of(self, known: read Payment?, instruction: Instruction) -> Bool {
  known is some(payment) and payment.arrival == @arrival and payment.instruction == instruction
}

fn Batch.judge(self, ledger: Ledger, file: File, instruction: Instruction) -> Verdict {
  canceled = ledger.find_canceled(instruction)
  owner = ledger.find(instruction.id)
  if file.is_source_of(canceled, instruction) or file.is_source_of(owner, instruction) {
    return :leftover
  }

  priority = file.priority else return :misplaced
  if canceled is not none { return :repeat }
  earlier = owner else @arrivals.get(instruction.id) else return :new(priority)
  if instruction.repeats(earlier.instruction) { :repeat } else { :clash }
}

fn Batch.reject(edit self, file: File, reason: Str) {
  @rejections[file.name] = Rejection { file_name: file.name, arrival: file.arrival, reason }
}

fn Batch.add(edit self, ledger: Ledger, file: File, instruction: Instruction) {
  spec id = instruction.id
  spec is_free =
    ledger.is_new(id) and not was_canceled(instruction, ledger) and not (old @arrivals).has(id)

  // Unless it's a leftover, the file is a new payment, a repeat or a rejection, and only one.
  claim if was_journaled(file, instruction, ledger) {
    identical(self, old self)
  } else if file.priority is some(priority) and is_free {
    @arrivals.get(id) == Payment { instruction, priority, arrival: file.arrival }
      and identical(self, Batch { ..old self, arrivals: @arrivals })
  } else if file.priority is not none and (old self).knows(instruction, ledger) {
    identical(self, Batch { ..old self, repeats: @repeats }) and @repeats == old @repeats + [id]
  } else {
    @rejections.has(file.name) and identical(self, Batch { ..old self, rejections: @rejections })
  }

  // An id stays with its first file.
  claim every earlier, payment in old @arrivals { @arrivals.get(earlier) == payment }

  match @judge(ledger, file, instruction) {
    :leftover => {}
    :misplaced => @reject(file, "it isn't in a priority's folder")
    :repeat => @repeats.push(instruction.id)
    :clash => @reject(file, "another payment has its id")
    :new(priority) => {
      @arrivals[instruction.id] = Payment { instruction, priority, arrival: file.arrival }
    }
  }
}

// The file is rejected, or what it was read to say is a known payment.
spec fn Batch.covers(self, file: File, ledger: Ledger) -> Bool {
  ledger.rejected.has(file.name)
    or @rejections.has(file.name)
    or any read_file(_, source) returned :valid(instruction) {
      source == file and @knows(instruction, ledger)
    }
}

// This is a function so that `covers` can name its calls, and tie each file to what it said.
fn read_file(office: io.Folder, file: File) -> Contents {
  read_instruction(office, "intake/{file.name}")
}

pub fn read_batch(office: io.Folder, files: [File], ledger: Ledger) -> Batch {
  claim if succeeds { result.is_new_to(ledger) }

  // Nothing that an operator has canceled comes back as a new payment.
  claim if succeeds {
    every _, payment in result.arrivals { not was_canceled(payment.instruction, ledger) }
  }

  // No file is passed over, since `clear` is going to remove it.
  claim if succeeds {
    every file in files { result.covers(file, ledger) }
  }

  var batch = Batch {}
  for at, file in files {
    invariant every done in files[..at] { batch.covers(done, ledger) }

    if ledger.rejected.has(file.name) { continue }  // A crash came before it was cleared away.
    match read_file(office, file) {
      :valid(instruction) => batch.add(ledger, file, instruction)
      :malformed(reason) => batch.reject(file, reason)
    }
  }

  batch
}

// Moves the rejected files to rejected/, and removes the rest. Their batch has to be journaled.
pub fn clear(office: io.Folder, files: [File], ledger: Ledger) {
  for file in files {
    if ledger.rejected.has(file.name) {
      office.rename("intake/{file.name}", "rejected/{file.name}", durable: false)
    } else {
      office.remove("intake/{file.name}", durable: false)
    }
  }

  office.sync("rejected")
  office.sync("intake")
}
