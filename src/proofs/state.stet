// A call that a board lists is judged right, and any other wrong, whatever has been moved since.
// But the shout is refused during a question, or if the call has been dropped or given new
// conditions since that board. An explanation agrees with the shouts in the same way.
//
// State.rules proves that each change keeps the state valid, and that its result follows the state
// before it. So by the first two lemmas, any state is valid and follows all the earlier ones.
part of state

pub proof fn new_state_is_valid() { claim State().is_valid() }

pub proof fn following_carries_on(first: State, second: State, third: State) {
  claim first.follows(first)
  claim if second.follows(first) and third.follows(second) { third.follows(first) }
}

// Nothing calls this. `shown` is the state whose board the learner was sent, with its FITS.
pub fn shout_agrees_with_fits(
  shown: State,
  edit now: State,
  learner: Name,
  phrase: Spelling,
) -> ProofOnly<Bool> fails nothing {
  proved require shown.is_valid() and not shown.is_asking and now.follows(shown)
  claim result

  key = key_of(phrase)
  is_listed = shown.fitting_calls().any(call => key_of(call.phrase) == key)
  is_unchanged = shown.calls.get(key) is some(was) and now.calls.get(key)?.since == was.since
  is_judged = is_unchanged and not now.is_asking
  verdict = now.shout(learner, shown.board, phrase) catch _ { return proof_only(not is_judged) }
  proof_only(is_judged and verdict?.is_right == is_listed)
}

// Nothing calls this. Whatever the words, they're explained just if shouting them would be right,
// and then everyone would be shown that call, with the players that its WHY line has.
pub fn explanation_agrees_with_shout(
  edit now: State,
  seen: Board,
  learner: Name,
  phrase: Spelling,
) -> ProofOnly<Bool> fails nothing {
  proved require now.is_valid() and not now.is_asking
  claim result

  calls = now.right_calls(seen) catch _ { return proof_only(false) }
  listed = calls.first_where(call => key_of(call.phrase) == key_of(phrase))
  verdict = now.shout(learner, seen, phrase) catch _ { return proof_only(listed is none) }
  given = verdict else return proof_only(false)
  explained = listed else return proof_only(not given.is_right)
  proof_only(
    given.is_right
      and given.marks == judge.verdict(seen.position, explained.conditions).marks
      and now.shouts.get(now.shout_count)?.phrase == explained.phrase
  )
}
