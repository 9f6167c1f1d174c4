// Files that are sent again, and what makes one differ from the first.
import server/scenarios { day, move_clock }
import ./office_helpers {
  cancel, instruction, names_in, orders, paid, round, send, send_file, status, with_tool,
}

with scenarios

test "a file that's sent again isn't paid again, under any name or on any day" {
  with_tool(() => {
    send("1", "a", "10")
    _ = round()
    move_clock(day)
    send_file("2/other", instruction("a", "10.00"))
    expect round().contains("sent again")
    expect paid() == "a" and names_in("rejected").is_empty()
  })
}

test "a payment that comes again with an empty reference, or without its empty one, is a repeat" {
  with_tool(() => {
    (first, again): (Str?, Str?) = each((none, some("")), (some(""), none))
    send_file("1/rent", instruction("rent", "700", first))
    send_file("2/van", instruction("van", "400", first))
    _ = round("1000")
    cancel("van")
    send_file("1/van", instruction("van", "400", again))
    send_file("1/rent", instruction("rent", "700", again))
    expect round("2000").count("sent again") == 2
    expect paid() == "rent" and names_in("rejected").is_empty()
    expect status().contains("room 1300.00")

    send_file("1/van", instruction("van", "400", "May"))
    _ = round("2000")
    expect paid() == "rent van" and status().contains("room 900.00")
    expect orders()[0].reference == first and orders()[1].reference == "May"
  })
}

test "a space is a reference" {
  with_tool(() => {
    send("1", "rent", "700")
    send("2", "van", "400")
    _ = round("1000")
    cancel("van")
    send_file("2/van", instruction("van", "400", " "))
    send_file("1/rent", instruction("rent", "700", " "))
    log = round("2000")
    expect log.contains(`-1-rent" reason="another payment has its id"`)
    expect log.ends_with("room=900.00\n") and paid() == "rent van" and orders()[1].reference == " "
  })
}
