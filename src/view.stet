// The lines that show the board to a client.
import ./pitch { Meters, Player, Point, Position }
import ./state { Board }

pub fn board_lines(board: Board) -> List<Text> {
  ["BOARD {board.number} {position_text(board.position)}"]
}

fn position_text(position: Position) -> Text {
  players = Player.all.map(player => "{player.name}={point_text(position.at(player))}")
  "ball={point_text(position.ball)} {players.join(" ")}"
}

fn point_text(point: Point) -> Text { "{meters_text(point.x)},{meters_text(point.y)}" }

fn meters_text(tenths: Int) -> Text { Meters.units(tenths).text().without_trailing_zeros() }
