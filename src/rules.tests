// No request breaks a rule, so only these tests would notice if one were weakened.

// Returns whether the rules allow an edit to board 2, which has one call and one verdict.
fn is_allowed(make_edit: fn(edit State)) -> Bool {
  var before = State {}
  before.teach(definition("time")) catch _ { panic("there's room for a call") }
  shout_time(edit before)
  is_allowed_from(before, make_edit)
}

fn is_allowed_from(before: State, make_edit: fn(edit State)) -> Bool {
  var after = copy before, tx = saved_state.fake_tx("", Moment.epoch())
  make_edit(edit after)
  saved_state.run_rules(before, after, edit tx)
  tx.broken_rule is none
}

test "a board's number can't be used for another position" {
  mirrored = pitch.kickoff().mirrored()
  for number in 1..=3 {
    expect is_allowed(state => state.board = Frozen.of(Board { number, position: mirrored }))
      == (number == 3)
  }
}

test "the calls and labels can't change without a new board" {
  expect not is_allowed(state => state.calls.remove("time"))
  expect not is_allowed(state => state.labels.put(("time", "es"), Label { phrase: "solo" }))
  expect is_allowed(state => {
    state.rearrange(:reset)
    state.calls.remove("time")
  })
}

test "a call has to date from the first board that had its conditions" {
  for (phrase, text, right_since) in [
    ("time", "open", 2),
    ("time", "offside", 3),
    ("new", "open", 3),
  ] {
    for since in 1..=4 {
      call = Call {
        phrase,
        conditions: conditions.parse(text) else panic("that's a condition"),
        since,
      }

      expect (since == right_since) == is_allowed(state => {
        state.rearrange(:reset)
        state.calls.put(phrase, call)
      })
    }
  }
}

test "a verdict can't be changed or removed early, or be kept under a number that was used" {
  expect is_allowed(state => shout_time(edit state))
  expect not is_allowed(state => state.shouts.remove(1))
  expect not is_allowed(state => _ = state.shouts.update(1, (edit shout) => shout.learner = "bo"))
  expect not is_allowed(state => state.shout_count = 0)
  expect not is_allowed(state => {
    shout_time(edit state)
    state.shout_count = 1
  })
}

// Returns whether the rules allow an edit to a question on board 3, which has one answer.
fn is_allowed_in_question(make_edit: fn(edit State)) -> Bool {
  var before = State {}
  {
    before.teach(definition("time"))
    for step in [QuizStep.save("x"), :ask("x", false)] { before.quiz(step) }
  } catch _ {
    panic("that call fits")
  }

  shout_time(edit before)
  is_allowed_from(before, make_edit)
}

test "a question's board, its answers and the scores can't change until the reveal" {
  expect is_allowed_in_question(state => state.note_answer("bo", "time", right) catch _ {
    panic("there's room")
  })

  expect not is_allowed_in_question(state => state.publish(pitch.kickoff()))
  expect not is_allowed_in_question(state => state.answers.remove("ana"))
  expect not is_allowed_in_question(
    state => _ = state.answers.update("ana", (edit answer) => answer.turn = 2)
  )
  expect not is_allowed_in_question(state => state.add_to_score("ana", true))
}

test "during a question, no board's verdict can be shown" {
  for number in [2, 3] {
    board = Board { number, position: pitch.kickoff() }
    shout = Shout { learner: "bo", phrase: "time", board, verdict: right }
    expect not is_allowed_in_question(state => state.announce(shout))
  }
}

const right = Verdict { is_right: true, marks: [] }
