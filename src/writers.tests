// Senders that are still writing a file when a round gets to it.
import io
import server/scenarios { main_host, wait }
import ./machine { instruction, kill_round, names_in, paid, round, send }
import ./main

with scenarios

fn with_tool(scene: fn()) { scenarios.run(main.main, autostart: false, scene) }

// Opens a file in the spool as a shell's `>` does, and writes the start of its contents.
fn begin_writing(path: Str, start: Str) -> io.File {
  main_host().run_function(() => {
    file = io.Folder.open_to_edit("office").open_to_write("spool/{path}", durable: false) catch e {
      panic("{e}")
    }

    {
      file.resize(0)
      file.add(start)
    } catch e {
      panic("{e}")
    }

    file
  })
}

fn finish_writing(take file: io.File, rest: Str) {
  main_host().run_function(() => file.add(rest) catch e { panic("{e}") })
  _ = take file
  wait(10ms)
}

test "a file that's being sent again when a crashed round's moves are finished is still paid" {
  with_tool(() => {
    _ = round()
    send("1", "a", "60")
    kill_round("100", 0, () => names_in("intake").has(".moves"))
    expect names_in("spool/1") == ["a"]

    file = begin_writing("1/a", "")
    _ = round()
    finish_writing(file, instruction("a", "60"))
    _ = round()
    expect paid() == "a" and names_in("rejected").is_empty()
  })
}
