// The files in intake/, which have been picked up from the spool and stay until they're journaled.
// Each one's name says when it arrived and at what priority, so a crash loses neither.
import io
import ./payment { Instruction }

// A larger file is rejected unread, so that one can't use up the program's memory.
const max_file_bytes = 1 << 20

// This leaves room in a file name's 255 bytes for the two numbers.
const max_kept_name_bytes = 200

pub type Contents = valid(Instruction) | malformed(reason: Text)

// The priority is none for a file that wasn't in a priority's folder.
pub data File { name: Text, arrival: Int, priority: Int? }

pub fn file_name(arrival: Int, priority: Int?, original: Str) -> Text {
  label = if priority is some(number) { "{number}" } else { "none" }
  "{arrival.zero_pad(12)}-{label}-{original.first_bytes(max_kept_name_bytes)}"
}

fn File.named(name: Str) -> File? {
  (arrival, rest) = name.cut('-')
  (label, _) = (try rest).cut('-')
  File { name, arrival: try arrival.parse_digits(10), priority: label.parse_digits(10) }
}

// Returns the files in order of arrival.
pub fn list(office: io.Folder) -> List<File> {
  office.list_names("intake").filter_map(name => File.named(name)).sorted_by(file => file.arrival)
}

// A failing disk is a failure, and never makes a file count as malformed.
pub fn read_instruction(office: io.Folder, path: Str) -> Contents {
  contents = office.read(path, max_file_bytes) catch e {
    return match e.reason {
      :too_large => :malformed("it's larger than 1 MiB")
      :link | :not_file | :is_folder => :malformed("it isn't a regular file")
      :denied => :malformed("it may not be read")
      else => fail e
    }
  }

  :valid(payment.parse(contents) catch e { return :malformed("{e}") })
}
