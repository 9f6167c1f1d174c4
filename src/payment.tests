fn problem(contents: Str) -> Text {
  _ = parse(contents) catch e { return "{e}" }
  "none"
}

test "an instruction is read exactly" {
  expect parse(`{"id":"a","payee":"Ann","amount":0.1,"reference":"May"}`)
    == Instruction { id: "a", payee: "Ann", amount: 0.10, reference: "May" }
  expect parse(`{"id":"a","payee":"Ann","amount":92233720368547758.07}`).amount.units
    == Int.max_value()
}

test "an amount has to be a positive number of whole cents" {
  amount = each("0", "-1", "1.005", "92233720368547758.08", "1e30", "null", `"ten"`)
  expect parse(`{"id":"a","payee":"Ann","amount":` + amount + "}") fails json.Error {
    path: "amount",
    ..,
  }
}

test "a field can't be missing, blank, unknown or repeated" {
  expect problem(`{"id":"a","amount":1}`) == `"payee": is needed`
  expect problem(`{"id":" ","payee":"Ann","amount":1}`) == `"id": can't be blank`
  expect problem(`{"id":"a","payee":"Ann","amount":1,"currency":"JPY"}`)
    == "line 1: the name at column 36 isn't allowed here"
  expect parse(`{"id":"a","payee":"Ann","amount":1,"amount":900}`) fails _
}

test "a file that's only partly written is never taken for a payment" (instruction: Instruction) {
  whole = json.encode(instruction)
  expect parse(whole) == instruction
  for size in 0..whole.size { expect parse(whole.bytes[..size]) fails _ }
}
