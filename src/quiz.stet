// The tutor's saved drills, the questions that she sets from them, and the learners' scores.
part of state

const max_drills = 200
const max_scored_names = 500

data Drill { position: Position }

// Turns are numbered from 1, in the order of answering.
data Answer { turn: Int, phrase: Phrase, verdict: Verdict }

pub data Score { right: Int, answered: Int }

// What only a tutor may do.
pub type QuizStep =
  | save(drill: Name)
  | forget(drill: Name)
  | ask(drill: Name, is_mirrored: Bool)
  | reveal_answers
  | clear_scores

pub fn State.quiz(edit self, step: QuizStep) {
  if @is_asking and step is not :reveal_answers { fail Refusal.question_open }
  match step {
    :save(drill) => @save(drill)
    :forget(drill) => @forget(drill)
    :ask(drill, is_mirrored) => @ask(drill, is_mirrored)
    :reveal_answers => @reveal_answers()
    :clear_scores => @scores.clear()
  }
}

// ## Drills

pub fn State.drill_names(self) -> List<Name> { @drills.all().keys() }

fn State.save(edit self, drill: Name) {
  if not @drills.has(drill) and @drills.size() >= max_drills { fail Refusal.too_many }
  @drills.put(drill, Drill { position: @board.position })
}

fn State.forget(edit self, drill: Name) {
  if not @drills.has(drill) { fail Refusal.unknown_drill }
  @drills.remove(drill)
}

// ## Questions

// A question has a board of its own, so nobody has been sent that board's FITS.
fn State.ask(edit self, drill: Name, is_mirrored: Bool) {
  saved = @drills.get(drill) else fail Refusal.unknown_drill
  position = if is_mirrored { saved.position.mirrored() } else { saved.position }
  if not @calls.all().values().any(call => judge.fits(position, call.conditions)) {
    fail Refusal.nothing_fits
  }

  @publish(position)
  @is_asking = true
}

pub fn State.is_question(self, board: Board) -> Bool {
  @is_asking and board.number == @board.number
}

pub fn State.answer_count(self) -> Int { @answers.size() }

fn State.note_answer(edit self, learner: Name, phrase: Phrase, verdict: Verdict) {
  if @answers.has(learner) { fail Refusal.already_answered }
  if not @scores.has(learner) and @scored_name_count() >= max_scored_names { fail Refusal.too_many }
  @answers.insert(learner, Answer { turn: @answers.size() + 1, phrase, verdict })
}

fn State.answers_in_order(self) -> List<(Name, Answer)> {
  @answers.all().to_list().sorted_by(((_, answer)) => answer.turn)
}

fn State.reveal_answers(edit self) {
  if not @is_asking { fail Refusal.no_question }
  for (learner, answer) in @answers_in_order() {
    @announce(Shout { learner, phrase: answer.phrase, board: @board, verdict: answer.verdict })
    @add_to_score(learner, answer.verdict)
  }

  @answers.clear()
  @is_asking = false
  @publish(@board.position)
}

// ## Scores

// Counts the names that have a score, or will have one at the reveal.
fn State.scored_name_count(self) -> Int {
  @scores.size() + @answers.all().keys().count(learner => not @scores.has(learner))
}

fn State.add_to_score(edit self, learner: Name, verdict: Verdict) {
  var score = @scores.get(learner) else Score { right: 0, answered: 0 }
  score.answered += 1
  if verdict.is_right { score.right += 1 }
  @scores.put(learner, score)
}
