// The pitch, and where the ball and the players are on it.
//
// Lengths are whole tenths of a meter, so that no rounding can differ between a position and its
// mirror image. The center spot is (0, 0). The home team attacks toward +y, with +x on its right.

type Meters = Decimal(1)  // A length as clients write it. Its units are those tenths.

pub const meter = 10
const half_width = 340
const half_length = 525

pub type X = Int where -half_width <= it <= half_width
pub type Y = Int where -half_length <= it <= half_length
pub data Point { x: X, y: Y }

pub const max_length = 126 * meter  // No two points on the pitch are this far apart.
pub type Length = Int where 0 <= it <= max_length

pub fn parse_meters(text: Str) -> Int? { Meters.read(text)?.units }

pub fn meters_text(tenths: Int) -> Text {
  claim result == spelled_meters(tenths)

  Meters.units(tenths).text().without_trailing_zeros()
}

// As in 12, 12.5 or -0.5.
pub spec fn spelled_meters(tenths: Int) -> [u8] {
  size = if tenths < 0 { -tenths } else { tenths }
  whole = (if tenths < 0 { "-" } else { "" }) + signed_decimal(size / 10)
  if size % 10 == 0 { whole } else { whole + "." + signed_decimal(size % 10) }
}

pub type Team = home | away

// Both teams start in a 4-4-2, given here in meters, with h9 about to kick off.
pub table Player | team: Team | start_x: Int | start_y: Int {
  h1             | :home      | 0            | -50
  h2             | :home      | 24           | -32
  h3             | :home      | -24          | -32
  h4             | :home      | 8            | -36
  h5             | :home      | -8           | -36
  h6             | :home      | -8           | -20
  h7             | :home      | 24           | -16
  h8             | :home      | 8            | -20
  h9             | :home      | 0            | -1
  h10            | :home      | -10          | -3
  h11            | :home      | -24          | -16
  a1             | :away      | 0            | 50
  a2             | :away      | -24          | 32
  a3             | :away      | 24           | 32
  a4             | :away      | -8           | 36
  a5             | :away      | 8            | 36
  a6             | :away      | 8            | 20
  a7             | :away      | -24          | 16
  a8             | :away      | -8           | 20
  a9             | :away      | 0            | 10
  a10            | :away      | 10           | 10
  a11            | :away      | 24           | 16
}

pub data Position { ball: Point, players: [Point; 22] }

pub fn Position.at(self, player: Player) -> Point { @players[Int(player)] }

pub fn kickoff() -> Position {
  claim result.ball == Point { x: 0, y: 0 }
  claim every player: Player {
    result.at(player).x == 10 * player.start_x and result.at(player).y == 10 * player.start_y
  }

  var players = [Point { x: 0, y: 0 }; 22]
  for player in Player.all {
    players[Int(player)] = Point { x: player.start_x * meter, y: player.start_y * meter }
  }

  Position { ball: Point { x: 0, y: 0 }, players }
}

pub type Piece = ball | player(Player)

pub spec fn Position.point_of(self, piece: Piece) -> Point {
  match piece {
    :ball => @ball
    :player(player) => @players[Int(player)]
  }
}

pub fn Position.place(edit self, piece: Piece, to: Point) {
  match piece {
    :ball => @ball = to
    :player(player) => @players[Int(player)] = to
  }
}

pub fn Point.mirrored(self) -> Point { Point { x: -@x, y: @y } }

pub fn Position.mirrored(self) -> Position {
  claim are_mirrored(self, result)

  var players = @players
  for i in 0..players.size { players[i] = @players[i].mirrored() }

  Position { ball: @ball.mirrored(), players }
}

pub spec fn are_opposite(a: Point, b: Point) -> Bool { a.x == -b.x and a.y == b.y }

pub spec fn are_mirrored(a: Position, b: Position) -> Bool {
  are_opposite(a.ball, b.ball) and every player: Player { are_opposite(a.at(player), b.at(player)) }
}
