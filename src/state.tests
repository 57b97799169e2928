fn definition(phrase: Str) -> Teaching {
  :define(phrase, conditions.parse("open") else panic("that's a condition"))
}

test "when the calls are full, one can still be changed or dropped" {
  var state = State {}
  for i in 0..200 { state.teach(definition("call {i}")) }

  expect state.teach(definition("another")) fails Refusal.too_many
  state.teach(definition("call 7"))
  state.teach(:drop("call 7"))
  state.teach(definition("another"))
}
