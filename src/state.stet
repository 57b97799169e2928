// The stored data, and the changes to the board, the calls and the shouts. Its parts have the rest:
// upgrading old data, choosing a label, drills and questions, and the rules for every change.
//
// Keep upgrades before rules, or `stet accept` takes the rules for part of the saved form.
part upgrades, labels, quiz, rules, proofs/state

import server/saved_state
import server/store
import ./conditions { Conditions }
import ./judge { Verdict }
import ./pitch { are_mirrored, Piece, Point, Position }
import ./refusal { Refusal }
import ./words { covers, key_of, Language, Name, Phrase, share_parts, Spelling, VisiblePhrase }

// The claims and the rules write out each limit, here and in the parts, instead of using its
// constant. That way a slip in a constant breaks a proof, and doesn't change the claim with it.
const max_calls = 200
const max_labels_per_call = 100
const shouts_kept = 1000  // for clients that are slow to read them

// Each change makes a board with the next number. The number is saved, so it's never used twice.
pub data Board { number: Int, position: Position }

// The phrase is in the club's language. `since` is the first board that had these conditions.
pub data Call { phrase: Phrase, conditions: Conditions, since: Int }

pub data Shout { learner: Name, phrase: Phrase, board: Board, verdict: Verdict }

data Label { phrase: Phrase }

pub type State {
  pub readonly board: Frozen<Board> = Frozen.of(Board { number: 1, position: pitch.kickoff() }),
  pub readonly calls: store.Table<Text, Call> = store.Table(),   // by the phrase's key
  labels: store.Table<(Text, Language), Label> = store.Table(),  // by that key and a language
  pub readonly shouts: store.Table<Int, Shout> = store.Table(),  // numbered from 1
  pub readonly shout_count: Int = 0,
  drills: store.Table<Name, Drill> = store.Table(),
  pub readonly is_asking: Bool = false,                // The board is an open question.
  answers: store.Table<Name, Answer> = store.Table(),  // to that question
  pub readonly scores: store.Table<Name, Score> = store.Table(),
}

pub fn State.new() -> State { State {} }

pub const database = saved_state.Database<State>.new()

// ## The board

pub type Rearrangement = move(List<(Piece, Point)>) | mirror | reset

pub fn State.rearrange(edit self, rearrangement: Rearrangement) {
  // Unless a question is open, it makes the next board. It leaves everything else alone.
  claim succeeds == not old @is_asking
  claim identical(self, State { ..old self, board: @board })
  claim if succeeds { @board.number == old @board.number + 1 }
  claim if succeeds {
    match rearrangement {
      :move(moves) => every piece: Piece {
        @board.position.point_of(piece)
          == destination(moves, piece, (old @board).position.point_of(piece))
      }
      :mirror => are_mirrored((old @board).position, @board.position)
      :reset => @board.position == pitch.kickoff()
    }
  }

  if @is_asking { fail Refusal.question_open }
  var position = copy @board.position
  match rearrangement {
    :move(moves) => for (piece, to) in moves { position.place(piece, to) }
    :mirror => position = position.mirrored()
    :reset => position = pitch.kickoff()
  }

  @publish(position)
}

// A piece ends where the last of its moves puts it. If it has none, it stays where it was.
spec fn destination(moves: [(Piece, Point)], piece: Piece, start: Point) -> Point {
  (moved, to) = moves.last() else return start
  if moved == piece { to } else { destination(moves[..moves.size - 1], piece, start) }
}

fn State.publish(edit self, position: Position) {
  @board = Frozen.of(Board { number: @board.number + 1, position })
}

// ## The calls

pub type Teaching =
  | define(Phrase, Conditions)
  | label(call: Spelling, language: Language, label: VisiblePhrase)
  | drop(Spelling)

// This makes a new board too, since each board lists the calls that fit.
pub fn State.teach(edit self, teaching: Teaching) {
  // It moves nobody, and changes only the call that it names.
  claim if not old @is_asking { @board.number == old @board.number + 1 }
  claim @board.position == (old @board).position
  claim identical(self, State { ..old self, board: @board, calls: @calls, labels: @labels })
  claim if succeeds {
    match teaching {
      :define(phrase, conditions) => is_defined(old self, self, phrase, conditions)
      :label(phrase, language, label) =>
        is_labeled(old self, self, (key_of(phrase), language), label)
      :drop(phrase) => is_dropped(old self, self, key_of(phrase))
    }
  }

  // It's only refused during a question, for a call that doesn't exist, or for lack of room.
  claim succeeds
    == (not old @is_asking and match teaching {
      :define(phrase, _) => (old @calls).has(key_of(phrase)) or (old @calls).size() < 200
      :label(phrase, language, _) => (old @calls).has(key_of(phrase))
        and ((old @labels).has((key_of(phrase), language))
          or (old @labels).count_under(key_of(phrase)) < 100)
      :drop(phrase) => (old @calls).has(key_of(phrase))
    })

  if @is_asking { fail Refusal.question_open }
  @publish(@board.position)
  match teaching {
    :define(phrase, conditions) => @define(phrase, conditions)
    :label(phrase, language, label) => @set_label(phrase, language, label)
    :drop(phrase) => @drop(phrase)
  }
}

spec fn is_defined(before: State, after: State, phrase: Phrase, conditions: Conditions) -> Bool {
  after.calls.row(key_of(phrase)) is some(call)
    and call.phrase == phrase
    and call.conditions == conditions
    and call.since == match before.calls.row(key_of(phrase)) {
      some(was) if was.conditions == conditions => was.since
      else => after.board.number
    }
    and after.calls.differs_only_at(before.calls, key_of(phrase))
    and identical(after.labels, before.labels)
}

spec fn is_labeled(before: State, after: State, key: (Text, Language), label: Phrase) -> Bool {
  after.labels.row(key)?.phrase == label
    and after.labels.differs_only_at(before.labels, key)
    and identical(after.calls, before.calls)
}

spec fn is_dropped(before: State, after: State, key: Text) -> Bool {
  after.calls.row(key) is none
    and after.calls.differs_only_at(before.calls, key)
    and every label_key: (Text, Language) {
      after.labels.row(label_key)
        == if label_key.0 == key { none } else { before.labels.row(label_key) }
    }
}

fn State.define(edit self, phrase: Phrase, conditions: Conditions) {
  key = key_of(phrase)
  if not @calls.has(key) and @calls.size() >= max_calls { fail Refusal.too_many }
  since = match @calls.get(key) {
    some(call) if call.conditions == conditions => call.since
    else => @board.number
  }

  @calls.put(key, Call { phrase, conditions, since })
}

fn State.set_label(edit self, phrase: Spelling, language: Language, label: Phrase) {
  key = key_of(phrase)
  if not @calls.has(key) { fail Refusal.unknown_call }
  if not @labels.has((key, language)) and @labels.count_under(key) >= max_labels_per_call {
    fail Refusal.too_many
  }

  @labels.put((key, language), Label { phrase: label })
}

fn State.drop(edit self, phrase: Spelling) {
  claim succeeds == (old @calls).has(key_of(phrase))
  claim if succeeds { is_dropped(old self, self, key_of(phrase)) }

  key = key_of(phrase)
  if not @calls.has(key) { fail Refusal.unknown_call }
  @calls.remove(key)
  label_keys = @labels.all().under(key).keys()
  for done, label_key in label_keys {
    invariant every other: (Text, Language) {
      @labels.row(other)
        == if label_keys[..done].has(other) { none } else { (old @labels).row(other) }
    }

    @labels.remove(label_key)
  }
}

// Returns the calls that the board lists.
pub fn State.fitting_calls(self) -> List<Call> {
  claim every call in result {
    judge.fits(@board.position, call.conditions) and any key: Text { @calls.row(key) == call }
  }

  claim every key: Text {
    if @calls.row(key) is some(call) and judge.fits(@board.position, call.conditions) {
      result.has(call)
    }
  }

  @calls.all().values().filter(call => judge.fits(@board.position, call.conditions))
}

// ## Shouts

// Judges what a learner shouted against the board that they saw, and keeps it for everyone to see.
// If it answers the open question, the verdict waits for the reveal, and this returns none. Any
// other board is refused until then, since it may have the same position.
pub fn State.shout(edit self, learner: Name, seen: Board, phrase: Spelling) -> Verdict? {
  spec was_asking = old @is_asking
  spec call_known = (old @calls).get(key_of(phrase))

  // During a question, a shout for any other board is refused, whatever its words.
  claim if was_asking and seen.number != old @board.number { fails Refusal.question_open }

  // The current position plays no part, and the call is no newer than the board that was seen.
  claim succeeds
    == (call_known is some(known)
      and known.since <= seen.number
      and (not was_asking or (seen.number == old @board.number and (old self).may_answer(learner))))

  // What's kept for everyone is that same board and verdict, under the next number.
  claim if succeeds and not was_asking {
    call_known is some(known)
      and result is some(given)
      and given == judge.verdict(seen.position, known.conditions)
      and @shout_count == old @shout_count + 1
      and @shouts.row(@shout_count)
        == Shout { learner, phrase: known.phrase, board: seen, verdict: given }
  }

  // An answer gets the same verdict, which is only kept under its name, and takes the next turn.
  claim if succeeds and was_asking {
    result is none
      and call_known is some(known)
      and @answers.row(learner) is some(answer)
      and answer.verdict == judge.verdict(seen.position, known.conditions)
      and answer.phrase == known.phrase
      and answer.turn == (old @answers).size() + 1
      and @answers.differs_only_at(old @answers, learner)
  }

  // It leaves everything else alone.
  claim if was_asking { identical(self, State { ..old self, answers: @answers }) }
  claim if not was_asking {
    identical(self, State { ..old self, shouts: @shouts, shout_count: @shout_count })
  }

  if @is_asking and seen.number != @board.number { fail Refusal.question_open }
  call = @calls.get(key_of(phrase)) else fail Refusal.unknown_call
  if call.since > seen.number { fail Refusal.call_changed }
  verdict = judge.verdict(seen.position, call.conditions)
  if @is_asking {
    @note_answer(learner, call.phrase, verdict)
    return none
  }

  @announce(Shout { learner, phrase: call.phrase, board: seen, verdict })
  verdict
}

// Returns the calls that would be right if they were shouted for a board that was seen. During
// a question, that could give the answer away.
pub fn State.right_calls(self, seen: Board) -> List<Call> {
  claim succeeds == not @is_asking

  // They're in the order of their keys, and the current position plays no part.
  spec known = @calls.entries().map(((_, call)) => call)
  claim if succeeds {
    result == known.filter(
      call => call.since <= seen.number and judge.fits(seen.position, call.conditions)
    )
  }

  // The claim above covers this one, but the proof of explanation_agrees_with_shout needs it.
  claim if succeeds {
    every call in result {
      any key: Text { @calls.row(key) == call }
    }
  }

  if @is_asking { fail Refusal.question_open }
  @calls.all().values().filter(call => {
    call.since <= seen.number and judge.fits(seen.position, call.conditions)
  })
}

fn State.announce(edit self, take shout: Shout) {
  @shout_count += 1
  @shouts.insert(@shout_count, shout)
  @shouts.remove(@shout_count - shouts_kept)
}
