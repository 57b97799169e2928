fn definition(phrase: Str) -> Teaching {
  :define(phrase, conditions.parse("open") else panic("that's a condition"))
}

test "when the calls are full, one can still be changed or dropped" {
  var state = State {}
  for i in 0..200 { state.teach(definition("call {i}")) }

  expect state.teach(definition("another")) fails Refusal.too_many
  state.teach(definition("call 7"))
  state.teach(:drop("call 7"))
  state.teach(definition("another"))
}

test "when a call's labels are full, one can still be changed" {
  var state = State {}
  for phrase in ["time", "times"] { state.teach(definition(phrase)) }
  for i in 0..100 { state.teach(:label("time", "x-{i}", "solo")) }

  expect state.teach(:label("time", "es", "solo")) fails Refusal.too_many
  state.teach(:label("time", "x-7", "tid"))
  state.teach(:label("times", "es", "solos"))
  state.teach(:drop("time"))
  expect state.label("times", "es") == "solos"
}
