// A call that a board lists is judged right, and any other wrong, whatever has changed since.
//
// State.rules proves that each change keeps the state valid, and that its result follows the state
// before it. So by the first two lemmas, any state is valid and follows all the earlier ones.
part of state

pub proof fn new_state_is_valid() { claim State().is_valid() }

pub proof fn following_carries_on(first: State, second: State, third: State) {
  claim first.follows(first)
  claim if second.follows(first) and third.follows(second) { third.follows(first) }
}

// Nothing calls this. `shown` is the state whose board the learner was sent, with its FITS.
pub fn shout_agrees_with_fits(
  shown: State,
  edit now: State,
  learner: Name,
  phrase: Spelling,
) -> ProofOnly<Bool> fails nothing {
  proved require shown.is_valid() and not shown.is_asking and now.follows(shown)
  claim result

  key = key_of(phrase)
  is_listed = shown.fitting_calls().any(call => key_of(call.phrase) == key)
  is_unchanged = shown.calls.get(key) is some(was) and now.calls.get(key)?.since == was.since
  verdict = now.shout(learner, shown.board, phrase) catch _ { return proof_only(not is_unchanged) }
  proof_only(is_unchanged and verdict?.is_right == is_listed)
}
