import ./measure

fn definition(phrase: Str) -> Teaching {
  :define(phrase, conditions.parse("open") else panic("that's a condition"))
}

fn shout_time(edit state: State) {
  _ = state.shout("ana", state.board, "time") catch _ { panic("that's a call") }
}

test "when the calls are full, one can still be changed or dropped" {
  var state = State {}
  for i in 0..200 { state.teach(definition("call {i}")) }

  expect state.teach(definition("another")) fails Refusal.too_many
  state.teach(definition("call 7"))
  state.teach(:drop("call 7"))
  state.teach(definition("another"))
}

test "when a call's labels are full, one can still be changed" {
  var state = State {}
  for phrase in ["time", "times"] { state.teach(definition(phrase)) }
  for i in 0..100 { state.teach(:label("time", "x-{i}", "solo")) }

  expect state.teach(:label("time", "es", "solo")) fails Refusal.too_many
  state.teach(:label("time", "x-7", "tid"))
  state.teach(:label("times", "es", "solos"))
  state.teach(:drop("time"))
  expect state.label("times", "es") == "solos"
}

test "when the drills are full, one can still be replaced or forgotten" {
  var state = State {}
  for i in 0..200 { state.quiz(:save("drill-{i}")) }

  expect state.quiz(:save("another")) fails Refusal.too_many
  state.quiz(:save("drill-7"))
  state.quiz(:forget("drill-7"))
  state.quiz(:save("another"))
}

test "an answer that an earlier build saved is revealed with the players that a shout gets now" {
  var state = State {}
  state.teach(definition("time"))
  shout_time(edit state)
  for step in [QuizStep.save("x"), :ask("x", false)] { state.quiz(step) }

  state.note_answer("bo", "time", Verdict {
    is_right: true,
    marks: [measure.Mark { player: :h10, role: :distant }],
  })

  state.quiz(:reveal_answers)
  expect state.shout_count == 2 and state.shouts.get(2)?.verdict == state.shouts.get(1)?.verdict
}
