// The rules that every change to the saved state has to keep. Each is proved for every request,
// and is also tested before a change is saved.
part of state

pub State is saved_state.Stored {
  fn rules(before: State, after: State, edit tx: saved_state.Tx) {
    kept_numbered = tx.keeps_rule(
      "a board's number is never used for another position",
      keeps_board_numbers(before, after),
    )
    proved require kept_numbered

    kept_announced = tx.keeps_rule(
      "the calls and labels only change with a new board",
      announces_calls(before, after),
    )
    proved require kept_announced

    kept_dated = tx.keeps_rule(
      "a call dates from the first board that had its conditions",
      dates_calls(before, after),
    )
    proved require kept_dated

    kept_on_record = tx.keeps_rule(
      "a verdict stays as it was given until there are 1,000 newer",
      keeps_verdicts(before, after),
    )
    proved require kept_on_record

    kept_held = tx.keeps_rule(
      "a question's board, its answers and the scores stand until the reveal",
      holds_question(before, after),
    )
    proved require kept_held

    kept_hidden =
      tx.keeps_rule("no verdict is shown while a question is open", hides_verdicts(before, after))
    proved require kept_hidden

    // These carry a proof from one change to the next (src/proofs/state.stet).
    if not tx.skips_proof {
      proved require after.follows(before)
      proved require after.keeps_score(before)
      proved require if before.is_valid() { after.is_valid() }
    }
  }
}

fn keeps_board_numbers(before: State, after: State) -> Bool {
  after.board.number > before.board.number or after.board == before.board
}

fn announces_calls(before: State, after: State) -> Bool {
  after.board.number > before.board.number
    or (after.calls.all_changes(before.calls, (_, _, _) => false)
      and after.labels.all_changes(before.labels, (_, _, _) => false))
}

fn dates_calls(before: State, after: State) -> Bool {
  after.calls.all_changes(before.calls, (_, was, now) => match (was, now) {
    (some(earlier), some(call)) if call.conditions == earlier.conditions =>
      call.since == earlier.since
    (_, some(call)) => call.since == after.board.number
    (_, none) => true
  })
}

fn keeps_verdicts(before: State, after: State) -> Bool {
  after.shout_count >= before.shout_count
    and after.shouts.all_changes(before.shouts, (number, was, now) => match (was, now) {
      (none, _) => before.shout_count < number <= after.shout_count
      (_, none) => number <= after.shout_count - 1000
      else => false
    })
}

fn holds_question(before: State, after: State) -> Bool {
  is_still_asking = before.is_asking and after.is_asking
  not is_still_asking
    or (after.board == before.board
      and after.answers.all_changes(before.answers, (_, was, _) => was is none)
      and after.scores.all_changes(before.scores, (_, _, _) => false))
}

fn hides_verdicts(before: State, after: State) -> Bool {
  not after.is_asking or after.shouts.all_changes(before.shouts, (_, _, _) => false)
}

// ## What's carried from one change to the next

pub spec fn State.is_valid(self) -> Bool {
  @has_valid_calls() and @has_latest_shouts() and @has_valid_answers()
}

// Each call is kept under its own key, and is no newer than the board. The prover has to be told
// that key_of returns, since it could run out of memory.
spec fn State.has_valid_calls(self) -> Bool {
  every key: Text {
    if @calls.row(key) is some(call) {
      key_of(call.phrase) returns _ and key == key_of(call.phrase) and call.since <= @board.number
    }
  }
}

// The last 1,000 shouts are all kept, and no others are.
spec fn State.has_latest_shouts(self) -> Bool {
  @shout_count >= 0 and every number: Int {
    (@shouts.row(number) is not none) == (max(@shout_count - 1000, 0) < number <= @shout_count)
  }
}

// A board is a question always or never. A call that dates from the earlier state's board, or
// before it, had the same conditions then.
pub spec fn State.follows(self, earlier: State) -> Bool {
  @board.number >= earlier.board.number
    and (@board.number > earlier.board.number or @is_asking == earlier.is_asking)
    and every key: Text {
      if @calls.row(key) is some(call) and call.since <= earlier.board.number {
        earlier.calls.row(key) is some(was)
          and was.conditions == call.conditions
          and was.since == call.since
      }
    }
}
