// The tutor's saved drills, and the questions that she sets from them.
part of state

const max_drills = 200

data Drill { position: Position }

// Turns are numbered from 1, in the order of answering.
data Answer { turn: Int, phrase: Phrase, verdict: Verdict }

// What only a tutor may do.
pub type QuizStep =
  | save(drill: Name)
  | forget(drill: Name)
  | ask(drill: Name, is_mirrored: Bool)
  | reveal_answers

pub fn State.quiz(edit self, step: QuizStep) {
  if @is_asking and step is not :reveal_answers { fail Refusal.question_open }
  match step {
    :save(drill) => @save(drill)
    :forget(drill) => @forget(drill)
    :ask(drill, is_mirrored) => @ask(drill, is_mirrored)
    :reveal_answers => @reveal_answers()
  }
}

// ## Drills

pub fn State.drill_names(self) -> List<Name> { @drills.all().keys() }

fn State.save(edit self, drill: Name) {
  if not @drills.has(drill) and @drills.size() >= max_drills { fail Refusal.too_many }
  @drills.put(drill, Drill { position: @board.position })
}

fn State.forget(edit self, drill: Name) {
  if not @drills.has(drill) { fail Refusal.unknown_drill }
  @drills.remove(drill)
}

// ## Questions

// A question has a board of its own, so nobody has been sent that board's FITS.
fn State.ask(edit self, drill: Name, is_mirrored: Bool) {
  saved = @drills.get(drill) else fail Refusal.unknown_drill
  position = if is_mirrored { saved.position.mirrored() } else { saved.position }
  if not @calls.all().values().any(call => judge.fits(position, call.conditions)) {
    fail Refusal.nothing_fits
  }

  @publish(position)
  @is_asking = true
}

pub fn State.is_question(self, board: Board) -> Bool {
  @is_asking and board.number == @board.number
}

pub fn State.answer_count(self) -> Int { @answers.size() }

fn State.note_answer(edit self, learner: Name, phrase: Phrase, verdict: Verdict) {
  if @answers.has(learner) { fail Refusal.already_answered }
  @answers.insert(learner, Answer { turn: @answers.size() + 1, phrase, verdict })
}

fn State.answers_in_order(self) -> List<(Name, Answer)> {
  @answers.all().to_list().sorted_by(((_, answer)) => answer.turn)
}

fn State.reveal_answers(edit self) {
  if not @is_asking { fail Refusal.no_question }
  for (learner, answer) in @answers_in_order() {
    @announce(Shout { learner, phrase: answer.phrase, board: @board, verdict: answer.verdict })
  }

  @answers.clear()
  @is_asking = false
  @publish(@board.position)
}
