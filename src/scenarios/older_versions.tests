// Offices whose journals were written by older versions of the program.
import codec
import server/scenarios { day, move_clock, run_command, write_file }
import ./office_helpers { paid, round, round_with, rows, send, status_all, with_tool }

with scenarios

// Makes an office from a journal of 2027-01-07, and sets the clock to that day.
fn write_office(journal_hex: Str, record_count: Int) {
  var journal = codec.from_hex(journal_hex.replace("\n", "")) else panic("it's hex")
  journal.grow_to(69632, 0)
  write_file("office/journal/journal.0", journal)
  write_file("office/journal/journal.1", "\n{"-".repeat(62)}\n")
  write_file("office/journal.count", "{record_count}\n")
  move_clock(day * -53)
}

// The program wrote this on 2027-01-07, before it had reserves or cancels. Under a cap of 1000, it
// had released 300 at priority 1 as "paid", and held 750 at priority 3 as "hold".
const journal_before_reserves = """
  0a323138343231333439362031200a0a3237323033313332383620313520815cf164c2bd5b195951
  00c133ed1aa08601c1fab283bc22ed77ca9b84cc39d85d1ba95ec21930754470616964e043416e6e
  0101c10fa083bc22ed77ca9b84cc39d85d1ba95ec21af8240144686f6c64e043416e6e03020a0a33
  3737343830393734352031313820815cf161c053e40a0a33343531373939353839203d3134320a
  """

test "an office from before reserves carries on, and its day's releases count toward one" {
  with_tool(() => {
    write_office(journal_before_reserves, 2)
    send("1", "paid", "300")
    _ = round_with("1=500")
    expect paid() == ""
    expect status_all() == """
      2027-01-07: cap 1000.00, released 300.00, room 700.00
      priority 1: reserve 500.00, kept 200.00
      STATE     PRIORITY  AMOUNT  ID OR FILE
      held             3  750.00  hold
      released         1  300.00  paid        2027-01-07

      """
  })
}

test "a hold from before there were cancels can be canceled" {
  with_tool(() => {
    write_office(journal_before_reserves, 2)
    expect run_command("cancel office hold").stdout == "canceled hold, 750.00 to Ann\n"
    _ = round("2000")
    expect paid() == "" and rows() == ["released 1 300.00 paid", "canceled 3 750.00 hold"]
  })
}

// The program wrote this when it still told an empty reference from none. Under a cap of 2000, it
// had released rent, canceled van, and then released van with an empty reference.
const journal_with_a_paid_repeat = """
  0a323138343231333439362031200a0a3337383933303230323120313520815cf164c2bd5b195951
  00c133ed1aa08601c1fab283bc22ed77ca9b84cc39d85d1ba95ec21a7011014472656e74e043416e
  6e0101c10fa083bc22ed77ca9b84cc39d85d1ba95ec219409c4376616ee043416e6e02020a0a3236
  38333035383731362031313720815cf161c053e40a0a323630323538333634372031343120815cf1
  63c1742583bc22ed77ca9b84cc39d85d1ba95ec219409c4376616ee043416e6e0202c133ed1a400d
  03c1fab283bc22ed77ca9b84cc39d85d1ba95ec219409c4376616e4043416e6e01030a0a31353634
  3637353935362032333520815cf161c053e40a0a32393134373631343938203d3235390a
  """

test "an older office that paid a repeat with an empty reference keeps all that it recorded" {
  with_tool(() => {
    write_office(journal_with_a_paid_repeat, 4)
    recorded = """
      2027-01-07: cap 2000.00, released 1100.00, room 900.00
      STATE     PRIORITY  AMOUNT  ID OR FILE
      released         1  700.00  rent        2027-01-07
      released         1  400.00  van         2027-01-07
      canceled         2  400.00  van

      """
    expect status_all() == recorded
    if each(true, false) { send("1", "van", "400") }
    _ = round("2000")
    expect paid() == "" and status_all() == recorded
  })
}
