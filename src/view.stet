// The lines that show the board to a client. Only the labels of calls depend on their language.
import ./conditions
import ./judge
import ./measure { Mark }
import ./pitch { meters_text, Player, Point, Position }
import ./state { State }
import ./words { Language }

pub fn board_lines(state: State, language: Language) -> List<Text> {
  board = state.board
  [
    "BOARD {board.number} {position_text(board.position)}",
    marks_line(measure.survey(board.position)),
    fits_line(state, language),
  ]
}

pub fn call_lines(state: State, language: Language) -> List<Text> {
  state.calls.all().values().map(call => {
    "CALL {call.phrase} = {conditions.text(call.conditions)} | {state.label(call.phrase, language)}"
  })
}

fn fits_line(state: State, language: Language) -> Text {
  calls = state.calls.all().values()
  fitting = calls.filter(call => judge.fits(state.board.position, call.conditions))
  labels = fitting.map(call => state.label(call.phrase, language))
  if labels.is_empty() { "FITS" } else { "FITS {labels.join(" | ")}" }
}

fn marks_line(marks: [Mark]) -> Text {
  var line = "MARKS"
  for mark in marks { line.add(" {mark.player.name}={mark.role.name}") }

  line
}

fn position_text(position: Position) -> Text {
  players = Player.all.map(player => "{player.name}={point_text(position.at(player))}")
  "ball={point_text(position.ball)} {players.join(" ")}"
}

fn point_text(point: Point) -> Text { "{meters_text(point.x)},{meters_text(point.y)}" }
