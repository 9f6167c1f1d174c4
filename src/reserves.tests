// Room that's kept back for urgent payments, on a simulated machine that starts at 09:00 UTC.
import io
import server/scenarios { day, main_host, move_clock, run_command }
import ./machine { paid, round, send }
import ./main

with scenarios

fn with_tool(scene: fn()) { scenarios.run(main.main, autostart: false, scene) }

// Runs a round under a cap of 1000, and returns its log.
fn round_with(reserves: Str) -> Text {
  round("1000" + reserves.words().map(reserve => " --reserve {reserve}").join(""))
}

test "routine payments leave room for the payroll" {
  with_tool(() => {
    for n in 1..=9 { send("3", "r{n}", "100") }
    _ = round_with("1=800")
    expect paid() == "r1 r2"

    send("1", "payroll", "800")
    _ = round_with("1=800")
    expect paid() == "r1 r2 payroll"
  })
}

test "each payment is kept from just what the more urgent reserves have left" {
  with_tool(() => {
    send("0", "a", "100")
    send("1", "b", "120")
    for amount in ["650", "50"] { send("2", "for-{amount}", amount) }
    for amount in ["401", "400"] { send("3", "for-{amount}", amount) }
    _ = round_with("1=300 2=200")
    expect paid() == "a b for-50 for-400"
  })
}

test "reserves may be more than the cap, and add no room" {
  with_tool(() => {
    send("2", "a", "700")
    send("3", "cent", "0.01")
    _ = round_with("1=300 2=900")
    send("0", "b", "250")
    send("1", "c", "300")
    _ = round_with("1=300 2=900")
    expect paid() == "a b"
  })
}

test "a reserve counts the day's earlier releases, and applies afresh the next day" {
  with_tool(() => {
    send("1", "a", "300")
    _ = round_with("")
    for amount in ["500.01", "500"] { send("3", "for-{amount}", amount) }
    _ = round_with("1=500")
    expect paid() == "a for-500"

    move_clock(day)
    _ = round_with("1=500")
    expect paid() == "a for-500"
  })
}

test "a restart with other reserves, or none, takes effect at once" {
  with_tool(() => {
    send("3", "a", "600")
    _ = round_with("1=800")
    _ = round_with("2=400.01")
    expect paid() == ""
    _ = round_with(each("", "2=0", "2=400", "1=400", "3=800 4=800"))
    expect paid() == "a"
  })
}

test "a badly written reserve, or a priority that's given twice, makes no office" {
  with_tool(() => {
    reserve = each("1=-5", "1=1.001", "x=5", "-1=5", "1=5@24:00", "1=5@", "1=5 --reserve 01=6")
    command = each("round", "watch")
    expect run_command("{command} office --cap 1000 --reserve {reserve}").exit_code == 2
    expect not has_office()
  })
}

fn has_office() -> Bool {
  main_host().run_function(() => io.exists("office") catch e { panic("{e}") })
}
