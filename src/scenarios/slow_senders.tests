// Senders that are still writing a file when a round gets to it.
import io
import server/scenarios { main_host, wait }
import ./office_helpers {
  in_office, instruction, kill_round, names_in, on_machine, paid, round, send, with_tool,
}
import ./sweep_helpers { each_operation, interrupt_round }

with scenarios

// Opens a file in the spool as a shell's `>` does, and writes the start of its contents.
fn begin_writing(path: Str, start: Str) -> io.File {
  in_office(office => {
    file = office.open_to_write("spool/{path}", durable: false)
    file.resize(0)
    file.add(start)
    file
  })
}

fn finish_writing(take file: io.File, rest: Str) {
  on_machine(() => file.add(rest))
  _ = take file
  wait(10ms)
}

test "a file that's being sent again when a crashed round's moves are finished is still paid" {
  with_tool(() => {
    _ = round()
    send("1", "a", "60")
    kill_round("100", 0, () => names_in("intake").has(".moves"))
    expect names_in("spool/1") == ["a"]

    file = begin_writing("1/a", "")
    _ = round()
    finish_writing(file, instruction("a", "60"))
    _ = round()
    expect paid() == "a" and names_in("rejected").is_empty()
  })
}

test "whenever a sender starts to write, its payment is paid once, and nothing is rejected" {
  set_time_limit(120s)
  with_tool(() => {
    _ = round()
    whole = instruction("a", "60")
    if each(true, false) { send("1", "a", "60") } else { send("1", "other", "1000") }

    // Linux won't say whether another user's file is open.
    if each(true, false) {
      main_host().edit_disk(disk => { disk.user = 1000 })
    }

    written = each(0, 20)
    begun = interrupt_round(each_operation(), () => begin_writing("1/a", whole[..written]))
    file = take begun else return
    _ = round()
    finish_writing(file, whole[written..])
    _ = round()
    expect paid() == "a" and names_in("rejected").is_empty() and names_in("intake").is_empty()
  })
}
