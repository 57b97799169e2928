// The tutor's saved drills, the questions that she sets from them, and the learners' scores.
part of state

const max_drills = 200
const max_scored_names = 500

data Drill { position: Position }

// Turns are numbered from 1, in the order of answering. Of the verdict, only `is_right` is ever
// read. Its players are still saved, so that the saved form stays the same, but an earlier build
// may have chosen them by an older rule. So the reveal points them out afresh.
data Answer { turn: Int, phrase: Phrase, verdict: Verdict }

pub data Score { right: Int, answered: Int }

// What only a tutor may do.
pub type QuizStep =
  | save(drill: Name)
  | forget(drill: Name)
  | ask(drill: Name, is_mirrored: Bool)
  | reveal_answers
  | clear_scores

pub fn State.quiz(edit self, step: QuizStep) {
  // It's refused for these reasons, and no others.
  claim succeeds == match step {
    :reveal_answers => old @is_asking
    _ if old @is_asking => false
    :save(drill) => (old @drills).has(drill) or (old @drills).size() < 200
    :forget(drill) => (old @drills).has(drill)
    :ask(drill, is_mirrored) => (old self).can_ask(drill, is_mirrored)
    :clear_scores => true
  }

  // It changes just what it names.
  claim if succeeds {
    match step {
      :save(drill) => @drills.row(drill)?.position == @board.position
        and differs_only_at_drill(old self, self, drill)
      :forget(drill) => @drills.row(drill) is none and differs_only_at_drill(old self, self, drill)
      :ask(drill, is_mirrored) => is_asked(old self, self, drill, is_mirrored)
      :reveal_answers => is_revealed(old self, self)
      :clear_scores => identical(self, State { ..old self, scores: @scores })
        and every learner: Name { @scores.row(learner) is none }
    }
  }

  if @is_asking and step is not :reveal_answers { fail Refusal.question_open }
  match step {
    :save(drill) => @save(drill)
    :forget(drill) => @forget(drill)
    :ask(drill, is_mirrored) => @ask(drill, is_mirrored)
    :reveal_answers => @reveal_answers()
    :clear_scores => @scores.clear()
  }
}

// ## Drills

pub fn State.drill_names(self) -> List<Name> { @drills.all().keys() }

fn State.save(edit self, drill: Name) {
  if not @drills.has(drill) and @drills.size() >= max_drills { fail Refusal.too_many }
  @drills.put(drill, Drill { position: @board.position })
}

fn State.forget(edit self, drill: Name) {
  if not @drills.has(drill) { fail Refusal.unknown_drill }
  @drills.remove(drill)
}

spec fn differs_only_at_drill(before: State, after: State, drill: Name) -> Bool {
  after.drills.differs_only_at(before.drills, drill)
    and identical(after, State { ..before, drills: after.drills })
}

// ## Questions

// A question has a board of its own, so nobody has been sent that board's FITS.
fn State.ask(edit self, drill: Name, is_mirrored: Bool) {
  saved = @drills.get(drill) else fail Refusal.unknown_drill
  position = if is_mirrored { saved.position.mirrored() } else { saved.position }
  if not @calls.all().values().any(call => judge.fits(position, call.conditions)) {
    fail Refusal.nothing_fits
  }

  @publish(position)
  @is_asking = true
}

spec fn State.can_ask(self, drill: Name, is_mirrored: Bool) -> Bool {
  saved = @drills.row(drill) else return false
  position = if is_mirrored { saved.position.mirrored() } else { saved.position }
  any key: Text {
    @calls.row(key) is some(call) and judge.fits(position, call.conditions)
  }
}

spec fn is_asked(before: State, after: State, drill: Name, is_mirrored: Bool) -> Bool {
  identical(after, State { ..before, board: after.board, is_asking: true })
    and after.board.number == before.board.number + 1
    and before.drills.row(drill) is some(saved)
    and if is_mirrored {
      are_mirrored(saved.position, after.board.position)
    } else {
      after.board.position == saved.position
    }
}

// ## Answers

pub fn State.answer_count(self) -> Int { @answers.size() }

fn State.note_answer(edit self, learner: Name, phrase: Phrase, verdict: Verdict) {
  if @answers.has(learner) { fail Refusal.already_answered }
  if not @scores.has(learner) and @scored_name_count() >= max_scored_names { fail Refusal.too_many }
  @answers.insert(learner, Answer { turn: @answers.size() + 1, phrase, verdict })
}

// It's his first answer, and there's room for his name.
spec fn State.may_answer(self, learner: Name) -> Bool {
  unscored = @answers.entries().count(((name, _)) => not @scores.has(name))
  not @answers.has(learner) and (@scores.has(learner) or @scores.size() + unscored < 500)
}

// Answers only wait during a question, and the next turn comes after all of theirs.
spec fn State.has_valid_answers(self) -> Bool {
  every learner: Name {
    if @answers.row(learner) is some(answer) { @is_asking and answer.turn <= @answers.size() }
  }
}

fn State.answers_in_order(self) -> List<(Name, Answer)> {
  claim result.size == @answers.size()
  claim every (learner, answer) in result { identical(@answers.row(learner), some(answer)) }
  claim every learner: Name {
    if @answers.has(learner) { result.any(row => row.0 == learner) }
  }

  claim every j in 0..result.size {
    every i in 0..j {
      result[i].0 != result[j].0 and result[i].1.turn <= result[j].1.turn
    }
  }

  @answers.all().to_list().sorted_by(((_, answer)) => answer.turn)
}

fn State.reveal_answers(edit self) {
  claim succeeds == old @is_asking
  claim if succeeds { is_revealed(old self, self) }

  if not @is_asking { fail Refusal.no_question }
  answers = @answers_in_order()
  for done, (learner, answer) in answers {
    invariant @shout_count == old @shout_count + done

    // The answers so far have become the next verdicts, in order.
    invariant every i in max(done - 1000, 0)..done {
      is_verdict_of(@shouts.row(old @shout_count + 1 + i), answers[i], old self)
    }

    invariant every name: Name {
      if answers[..done].any(row => row.0 == name) {
        is_scored(old self, self, name)
      } else {
        @scores.row(name) == (old @scores).row(name)
      }
    }

    verdict = @verdict_to_show(answer)
    @announce(Shout { learner, phrase: answer.phrase, board: @board, verdict })
    @add_to_score(learner, answer.verdict.is_right)
  }

  @answers.clear()
  @is_asking = false
  @publish(@board.position)
}

// Returns the outcome that was saved, with the players that a shout would get now.
fn State.verdict_to_show(self, answer: Answer) -> Verdict {
  call = @calls.get(key_of(answer.phrase)) else panic("no call is dropped during a question")
  marks = judge.verdict(@board.position, call.conditions).marks
  Verdict { is_right: answer.verdict.is_right, marks }
}

// The answers become the next verdicts, of which 1,000 are kept, and each is scored.
spec fn is_revealed(before: State, after: State) -> Bool {
  answers = before.answers_in_order()
  not after.is_asking
    and after.board.number == before.board.number + 1
    and after.board.position == before.board.position
    and after.shout_count == before.shout_count + answers.size
    and (every i in max(answers.size - 1000, 0)..answers.size {
      is_verdict_of(after.shouts.row(before.shout_count + 1 + i), answers[i], before)
    })
    and (every learner: Name {
      is_scored(before, after, learner) and not after.answers.has(learner)
    })
    and identical(after.calls, before.calls)
    and identical(after.labels, before.labels)
    and identical(after.drills, before.drills)
}

spec fn is_verdict_of(kept: Shout?, given: (Name, Answer), asked: State) -> Bool {
  (learner, answer) = given
  call = asked.calls.row(key_of(answer.phrase)) else return false
  marks = judge.verdict(asked.board.position, call.conditions).marks
  verdict = Verdict { is_right: answer.verdict.is_right, marks }
  kept == Shout { learner, phrase: answer.phrase, board: asked.board, verdict }
}

// ## Scores

// Counts the names that have a score, or will have one at the reveal.
fn State.scored_name_count(self) -> Int {
  @scores.size() + @answers.all().keys().count(learner => not @scores.has(learner))
}

fn State.add_to_score(edit self, learner: Name, is_right: Bool) {
  var score = @scores.get(learner) else Score { right: 0, answered: 0 }
  score.answered += 1
  if is_right { score.right += 1 }
  @scores.put(learner, score)
}

// His score has gained just the answer that was waiting, if he had one.
spec fn is_scored(before: State, after: State, learner: Name) -> Bool {
  was = before.scores.row(learner)
  answer = before.answers.row(learner) else return after.scores.row(learner) == was
  after.scores.row(learner) is some(now)
    and now.answered == (was?.answered else 0) + 1
    and now.right == (was?.right else 0) + (if answer.verdict.is_right { 1 } else { 0 })
}

// A change that closes a question scores its answers. Any other keeps all the scores, or none.
spec fn State.keeps_score(self, before: State) -> Bool {
  if before.is_asking and not @is_asking {
    every learner: Name {
      is_scored(before, self, learner) and not @answers.has(learner)
    }
  } else {
    identical(@scores, before.scores) or every learner: Name { @scores.row(learner) is none }
  }
}
