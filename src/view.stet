// The lines that show the board to a client. Only the labels of calls depend on their language.
import ./conditions
import ./judge { Verdict }
import ./measure { Mark }
import ./pitch { meters_text, spelled_meters, Player, Point, Position }
import ./state { Board, Call, Shout, State }
import ./words { Language }

pub fn board_lines(state: State, language: Language) -> List<Text> {
  // Whatever the language, these spell out the saved board.
  claim result.size == if state.is_asking { 2 } else { 3 }
  claim result[0]
    == "BOARD " + signed_decimal(state.board.number) + " " + spelled_position(state.board.position)
  claim result[1]
    == if state.is_asking {
      question_line(state)
    } else {
      "MARKS" + spelled_marks(measure.survey(state.board.position))
    }

  // FITS has the label of each call that fits, and nothing else.
  spec labels = state.fitting_calls().map(call => state.label(call.phrase, language))
  claim if not state.is_asking {
    result[2] == if labels.size == 0 { "FITS" } else { "FITS " + labels.join(" | ") }
  }

  board = state.board
  heading = "BOARD {board.number} {position_text(board.position)}"
  if state.is_asking { return [heading, question_line(state)] }
  [heading, marks_line("MARKS", measure.survey(board.position)), fits_line(state, language)]
}

pub fn question_line(state: State) -> Text {
  claim result
    == "QUESTION " + signed_decimal(state.board.number) + " " + signed_decimal(state.answer_count())

  "QUESTION {state.board.number} {state.answer_count()}"
}

// Returns the verdicts that came after the first `count`, which the client has had.
pub fn verdicts_after(state: State, count: Int, language: Language) -> List<Text> {
  // It has the lines of each later shout that's kept, in order, after a count of any that aren't.
  spec later = shouts_after(state, count)
  spec lost = state.shout_count - count - later.size
  claim result
    == (if lost > 0 { ["MISSED " + signed_decimal(lost)] } else { [] })
      + later.flat_map(shout => verdict_lines(state, shout, language))

  shouts = shouts_after(state, count)
  missed = state.shout_count - count - shouts.size
  lines = shouts.flat_map(shout => verdict_lines(state, shout, language))
  if missed > 0 { ["MISSED {missed}"] + lines } else { lines }
}

fn shouts_after(state: State, count: Int) -> List<Shout> {
  spec kept = state.shouts.entries().filter(((number, _)) => number > count)
  claim result == kept.map(((_, shout)) => shout)

  rows = state.shouts.all().after(count).to_list()

  // Both lists have the same rows, in the order of their numbers.
  prove identical(rows, kept) by {
    prove every row in rows { row.0 > count and state.shouts.row(row.0) == row.1 }
    same_members_sorted(rows, kept, (a, b) => a.0 < b.0)
  }

  rows.map(((_, shout)) => shout)
}

// These repeat the position, since the others may have moved on from it, or never had it.
fn verdict_lines(state: State, shout: Shout, language: Language) -> List<Text> {
  // They spell out the shout that was kept, and only its label depends on the language.
  claim result.size == 3
  claim result[0]
    == "VERDICT "
      + signed_decimal(shout.board.number)
      + " "
      + shout.learner
      + (if shout.verdict.is_right { " right " } else { " wrong " })
      + shout.phrase
      + " | "
      + state.label(shout.phrase, language)
  claim result[1] == "AT " + spelled_position(shout.board.position)
  claim result[2] == "BECAUSE" + spelled_marks(shout.verdict.marks)

  words = "{shout.phrase} | {state.label(shout.phrase, language)}"
  [
    "VERDICT {shout.board.number} {shout.learner} {outcome(shout.verdict)} {words}",
    "AT {position_text(shout.board.position)}",
    marks_line("BECAUSE", shout.verdict.marks),
  ]
}

pub fn outcome(verdict: Verdict) -> Str {
  if verdict.is_right { "right" } else { "wrong" }
}

pub fn call_lines(state: State, language: Language) -> List<Text> {
  state.calls.all().values().map(call => {
    "CALL {call.phrase} = {conditions.text(call.conditions)} | {state.label(call.phrase, language)}"
  })
}

pub fn why_lines(state: State, seen: Board, language: Language) -> List<Text> {
  // No board is explained during a question, and at other times any is.
  claim fails == state.is_asking

  // They spell out each right call, in order, and only its label depends on the language.
  claim if succeeds { result.size == state.right_calls(seen).size }
  claim if succeeds {
    every i, call in state.right_calls(seen) {
      result[i]
        == "WHY "
          + call.phrase
          + " | "
          + state.label(call.phrase, language)
          + " |"
          + spelled_marks(judge.verdict(seen.position, call.conditions).marks)
    }
  }

  state.right_calls(seen).map(call => why_line(state, seen, call, language))
}

fn why_line(state: State, seen: Board, call: Call, language: Language) -> Text {
  heading = "WHY {call.phrase} | {state.label(call.phrase, language)} |"
  marks_line(heading, judge.verdict(seen.position, call.conditions).marks)
}

pub fn drill_lines(state: State) -> List<Text> { state.drill_names().map(name => "DRILL {name}") }

pub fn score_lines(state: State) -> List<Text> {
  spec rows = state.scores.entries()
  claim result.size == rows.size
  claim every i, (name, score) in rows {
    result[i]
      == "SCORE " + name + " " + signed_decimal(score.right) + " " + signed_decimal(score.answered)
  }

  state.scores.all().to_list().map(((name, score)) => "SCORE {name} {score.right} {score.answered}")
}

fn fits_line(state: State, language: Language) -> Text {
  labels = state.fitting_calls().map(call => state.label(call.phrase, language))
  if labels.is_empty() { "FITS" } else { "FITS {labels.join(" | ")}" }
}

fn marks_line(heading: Str, marks: [Mark]) -> Text {
  claim result == heading + spelled_marks(marks)

  var line = "{heading}"
  for mark in marks { line.add(" {mark.player.name}={mark.role.name}") }

  line
}

fn position_text(position: Position) -> Text {
  claim result == spelled_position(position)

  players = Player.all.map(player => "{player.name}={point_text(position.at(player))}")
  "ball={point_text(position.ball)} {players.join(" ")}"
}

fn point_text(point: Point) -> Text { "{meters_text(point.x)},{meters_text(point.y)}" }

// ## How the protocol spells things

spec fn spelled_position(position: Position) -> [u8] {
  players = Player.all.map(player => spelled_piece(player.name, position.players[Int(player)]))
  spelled_piece("ball", position.ball) + " " + players.join(" ")
}

spec fn spelled_piece(name: [u8], point: Point) -> [u8] {
  name + "=" + spelled_meters(point.x) + "," + spelled_meters(point.y)
}

spec fn spelled_marks(marks: [Mark]) -> [u8] {
  marks.flat_map(mark => " " + mark.player.name + "=" + mark.role.name)
}

// ## Every language's view holds the same positions and marks

pub proof fn boards_agree(state: State, one: Language, another: Language) {
  claim board_lines(state, one)[..2] == board_lines(state, another)[..2]
}

pub proof fn verdicts_agree(state: State, shout: Shout, one: Language, another: Language) {
  claim verdict_lines(state, shout, one)[1..] == verdict_lines(state, shout, another)[1..]
}

// ## A question's lines tell nothing of the calls, the drills or what was answered

pub proof fn question_hides_the_rest(one: State, another: State, language: Language) {
  require one.is_asking and another.is_asking
  require one.board == another.board and one.answer_count() == another.answer_count()
  claim board_lines(one, language) == board_lines(another, language)
}
