// The tutor's saved drills.
part of state

const max_drills = 200

data Drill { position: Position }

// What only a tutor may do.
pub type QuizStep = save(drill: Name) | forget(drill: Name)

pub fn State.quiz(edit self, step: QuizStep) {
  match step {
    :save(drill) => @save(drill)
    :forget(drill) => @forget(drill)
  }
}

// ## Drills

pub fn State.drill_names(self) -> List<Name> { @drills.all().keys() }

fn State.save(edit self, drill: Name) {
  if not @drills.has(drill) and @drills.size() >= max_drills { fail Refusal.too_many }
  @drills.put(drill, Drill { position: @board.position })
}

fn State.forget(edit self, drill: Name) {
  if not @drills.has(drill) { fail Refusal.unknown_drill }
  @drills.remove(drill)
}
