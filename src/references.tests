// In telling a repeat, an empty reference is the same as none.
import server/scenarios
import ./machine {
  cancel, instruction, names_in, orders, paid, round, send, send_file, status, status_all,
  with_tool, write_office,
}

with scenarios

test "a payment that comes again with an empty reference, or without its empty one, is a repeat" {
  with_tool(() => {
    (first, again): (Str?, Str?) = each((none, some("")), (some(""), none))
    send_file("1/rent", instruction("rent", "700", first))
    send_file("2/van", instruction("van", "400", first))
    _ = round("1000")
    cancel("van")
    send_file("1/van", instruction("van", "400", again))
    send_file("1/rent", instruction("rent", "700", again))
    expect round("2000").count("sent again") == 2
    expect paid() == "rent" and names_in("rejected").is_empty()
    expect status().contains("room 1300.00")

    send_file("1/van", instruction("van", "400", "May"))
    _ = round("2000")
    expect paid() == "rent van" and status().contains("room 900.00")
    expect orders()[0].reference == first and orders()[1].reference == "May"
  })
}

test "a space is a reference" {
  with_tool(() => {
    send("1", "rent", "700")
    send("2", "van", "400")
    _ = round("1000")
    cancel("van")
    send_file("2/van", instruction("van", "400", " "))
    send_file("1/rent", instruction("rent", "700", " "))
    log = round("2000")
    expect log.contains(`-1-rent" reason="another payment has its id"`)
    expect log.ends_with("room=900.00\n") and paid() == "rent van" and orders()[1].reference == " "
  })
}

// The program wrote this when it still told the two apart. It had released rent, canceled van, and
// then released van with an empty reference, under a cap of 2000.
const old_journal = """
  0a323138343231333439362031200a0a3337383933303230323120313520815cf164c2bd5b195951
  00c133ed1aa08601c1fab283bc22ed77ca9b84cc39d85d1ba95ec21a7011014472656e74e043416e
  6e0101c10fa083bc22ed77ca9b84cc39d85d1ba95ec219409c4376616ee043416e6e02020a0a3236
  38333035383731362031313720815cf161c053e40a0a323630323538333634372031343120815cf1
  63c1742583bc22ed77ca9b84cc39d85d1ba95ec219409c4376616ee043416e6e0202c133ed1a400d
  03c1fab283bc22ed77ca9b84cc39d85d1ba95ec219409c4376616e4043416e6e01030a0a31353634
  3637353935362032333520815cf161c053e40a0a32393134373631343938203d3235390a
  """

test "an older office that paid such a repeat keeps all that it recorded" {
  with_tool(() => {
    write_office(old_journal, 4)
    recorded = """
      2027-01-07: cap 2000.00, released 1100.00, room 900.00
      STATE     PRIORITY  AMOUNT  ID OR FILE
      released         1  700.00  rent        2027-01-07
      released         1  400.00  van         2027-01-07
      canceled         2  400.00  van

      """
    expect status_all() == recorded
    if each(true, false) { send("1", "van", "400") }
    _ = round("2000")
    expect paid() == "" and status_all() == recorded
  })
}
