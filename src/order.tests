// The order of arrival, when files come while the program is busy or can't take them.
import file_details
import io
import sim
import server/scenarios { main_host, run_command, start_command, wait }
import ./machine { paid, round, send }
import ./main

with scenarios

fn with_tool(scene: fn()) { scenarios.run(main.main, autostart: false, scene) }

fn with_watcher(scene: fn()) {
  with_tool(() => {
    make_folder("1")
    _ = start_command("watch office --cap 100")
    wait(1s)
    scene()
  })
}

fn make_folder(folder: Str) {
  main_host().run_function(() => {
    io.Folder.open_or_create("office").make_folders("spool/{folder}") catch e { panic("{e}") }
  })
}

fn chmod(folder: Str, mode: u16) {
  main_host().run_function(() => file_details.chmod("office/spool/1/{folder}", mode) catch e {
    panic("{e}")
  })
}

test "a file that arrives behind a round's search isn't passed by one that arrives ahead of it" {
  with_tool(() => {
    for folder in ["1/a", "1/b"] { make_folder(folder) }
    _ = round()
    (first, second) = each(("1/a", "1/b"), ("1/b", "1/a"))
    operation = each(1..=150)
    (_, sent) = sim.pause_at_file_operation(
      operation,
      1m,
      () => round(),
      _ => {
        send(first, "first", "60")
        send(second, "second", "60")
      },
    )

    if operation == 150 { expect sent is none }  // So no operation was left out.
    _ = round()
    expect sent is none or paid() == "first"
  })
}

test "a file in a new folder doesn't get the folder's place, if the watch was busy" {
  with_watcher(() => {
    main_host().pause(1s)
    make_folder("1/today")
    send("1", "first", "60")
    send("1/today", "second", "60")
    wait(10s)
    expect paid() == "first"
  })
}

test "a file that was out of reach keeps ahead of those that came after it" {
  with_watcher(() => {
    send("1/bank", "first", "60")
    chmod("bank", each(0o500, 0))
    wait(10s)
    send("1", "second", "60")
    chmod("bank", 0o700)
    wait(10s)
    expect paid() == "first"
  })
}
