// The order of arrival, when files come while the program is busy or can't take them.
import io
import sim
import server/scenarios { HostProcess, main_host, start_command, wait, write_file }
import ./office_helpers { chmod, in_office, instruction, on_machine, paid, round, send, with_tool }
import ./sweep_helpers { each_operation, interrupt_round }

with scenarios

fn with_watcher(scene: fn(HostProcess)) {
  with_tool(() => {
    make_folder("1")
    watcher = start_command("watch office --cap 100")
    wait(1s)
    scene(watcher)
  })
}

fn make_folder(folder: Str) {
  on_machine(() => io.Folder.open_or_create("office").make_folders("spool/{folder}"))
}

// This makes a program's own calls, since `write_file` isn't reported if a chmod follows at once.
fn send_in(folder: Str, id: Str, amount: Str = "1") {
  make_folder(folder)
  wait(10ms)
  in_office(office => office.save("spool/{folder}/{id}", instruction(id, amount)))
}

test "a file that arrives behind a round's search isn't passed by one that arrives ahead of it" {
  with_tool(() => {
    for folder in ["1/a", "1/b"] { make_folder(folder) }
    _ = round()
    (first, second) = each(("1/a", "1/b"), ("1/b", "1/a"))
    sent = interrupt_round(each_operation(), () => {
      send(first, "first", "60")
      send(second, "second", "60")
    })

    _ = round()
    expect sent is none or paid() == "first"
  })
}

test "a file in a new folder doesn't get the folder's place, if the watch was busy" {
  with_watcher(_ => {
    main_host().pause(1s)
    make_folder("1/today")
    send("1", "first", "60")
    send("1/today", "second", "60")
    wait(10s)
    expect paid() == "first"
  })
}

test "a file that was out of reach keeps ahead of those that came after it" {
  with_watcher(_ => {
    send_in("1/bank", "first", "60")
    chmod("1/bank", each(0o500, 0))
    wait(10s)
    send("1", "second", "60")
    chmod("1/bank", 0o700)
    wait(10s)
    expect paid() == "first"
  })
}

// Each folder is made when it's first used.
type Folder = top | north | south | deep
type Operation = Int where 1 <= it <= 60

type Step =
  | arrive(Folder)
  | move_folder_in
  | arrive_out_of_reach(can_be_listed: Bool)
  | arrive_during_round(Operation, Folder, Folder)
  | stop_watch
  | wait_for_round

type Steps = List<Step> where it.size <= 12

// `ids` is in order of arrival.
data Upstream { watcher: HostProcess, ids: List<Text> = [] }

fn path_of(folder: Folder) -> Text {
  match folder {
    :top => "1"
    :north | :south => "1/{folder.name}"
    :deep => "1/north/deep"
  }
}

// The names sort against the order of arrival.
fn Upstream.next_id(edit self) -> Text {
  id = "p{200 - @ids.size}"
  @ids.push(id)
  id
}

fn Upstream.resume_watch(self) {
  @watcher.signal(:cont)
  wait(100ms)
}

fn Upstream.wait_for_round(self) {
  chmod("1/bank", 0o700)
  @resume_watch()
  wait(12s)
}

fn Upstream.take_step(edit self, step: Step, batch: Str) {
  match step {
    :arrive(folder) => send_in(path_of(folder), @next_id())
    :move_folder_in => {
      chmod("1/bank", 0o700)
      @resume_watch()
      on_machine(() => io.rename("drafts/{batch}", "office/spool/1/{batch}"))
      @ids.push(batch)
      wait(10ms)
    }
    // It stays out of reach for one round, which has no later file to pick up.
    :arrive_out_of_reach(can_be_listed) => {
      @wait_for_round()
      send_in("1/bank", @next_id())
      chmod("1/bank", if can_be_listed { 0o500 } else { 0 })
      wait(12s)
    }
    :arrive_during_round(operation, first, second) => {
      @wait_for_round()
      send_in("1", @next_id())
      wait(4s)
      files = [(path_of(first), @next_id()), (path_of(second), @next_id())]
      (_, sent) = sim.pause_at_file_operation(
        operation,
        1m,
        () => wait(3s),
        _ => {
          for (folder, id) in files { send_in(folder, id) }
        },
      )

      if sent is none {
        for (folder, id) in files { send_in(folder, id) }
      }
    }
    :stop_watch => @watcher.signal(:stop)
    :wait_for_round => @wait_for_round()
  }
}

test "payments of one priority go in the order that they came, wherever and whenever that was" (
  steps: Steps,
) {
  set_time_limit(120s)
  with_watcher(watcher => {
    make_folder("1/bank")
    for at, step in steps {
      if step is :move_folder_in {
        write_file("drafts/batch{at}/file", instruction("batch{at}", "1"))
      }
    }

    var upstream = Upstream { watcher }
    for at, step in steps { upstream.take_step(step, "batch{at}") }
    upstream.wait_for_round()
    wait(1m)
    expect paid() == upstream.ids.join(" ")
  })
}
