// The lines that show the board to a client.
import ./measure { Mark }
import ./pitch { meters_text, Player, Point, Position }
import ./state { Board }

pub fn board_lines(board: Board) -> List<Text> {
  [
    "BOARD {board.number} {position_text(board.position)}",
    marks_line(measure.survey(board.position)),
  ]
}

fn marks_line(marks: [Mark]) -> Text {
  var line = "MARKS"
  for mark in marks { line.add(" {mark.player.name}={mark.role.name}") }

  line
}

fn position_text(position: Position) -> Text {
  players = Player.all.map(player => "{player.name}={point_text(position.at(player))}")
  "ball={point_text(position.ball)} {players.join(" ")}"
}

fn point_text(point: Point) -> Text { "{meters_text(point.x)},{meters_text(point.y)}" }
