// A journal that has lost something, which would otherwise forget a hold or pay twice.
import server/scenarios { read_file_bytes, remove_file, run_command, write_file }
import ./machine { collect, names_in, paid, round, send }
import ./main

with scenarios

fn with_tool(scene: fn()) { scenarios.run(main.main, autostart: false, scene) }

// The contents of the journal's files, by name.
type Backup = Map<Text, List<u8>>

fn back_up() -> Backup {
  Map.of(names_in("journal"), name => {
    (name, read_file_bytes("office/journal/{name}") else panic("it was just listed"))
  })
}

fn restore(backup: Backup) {
  for name in names_in("journal") { remove_file("office/journal/{name}") }
  for name, contents in backup { write_file("office/journal/{name}", contents) }
}

test "a journal that's restored from before a hold's release doesn't pay it again" {
  with_tool(() => {
    send("1", "hold", "150")
    _ = round()
    backup = back_up()
    _ = round("200")
    expect collect() == ["hold"]

    restore(backup)
    result = run_command("round office --cap 200")
    expect paid() == "" and result.exit_code == 1
  })
}
