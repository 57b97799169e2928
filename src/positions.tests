// Makes positions for other tests.
import random
import ./pitch { Player, Point, Position }
import ./request

// Starts with everyone out of the way in their own goal, and then makes these moves.
pub fn arranged(moves: Str) -> Position {
  var position = pitch.kickoff()
  for player in Player.all {
    position.place(:player(player), Point {
      x: 0,
      y: if player.team is :home { -525 } else { 525 },
    })
  }

  parsed = request.parse("MOVE {moves}") catch _ { panic("bad moves") }
  :rearrange(:move(list)) = parsed else panic("that isn't a move")
  for (piece, to) in list { position.place(piece, to) }

  position
}

// Moves every opponent but a1 back to the halfway line, out on the wing.
pub const high_line =
  "a2 34 0 a3 34 0 a4 34 0 a5 34 0 a6 34 0 a7 34 0 a8 34 0 a9 34 0 a10 34 0 a11 34 0"

// Scatters the players on a grid, so that they're often level, on a diagonal or exactly in range.
// Someone on either team usually has the ball, though it's seldom right at his feet.
pub fn scatter(edit rng: random.Rng) -> Position {
  spacing = [1, 5, 10, 15, 25, 50][rng.below(6)]
  steps = if spacing == 1 { 300 } else { 6 }
  middle = [-200, 0, 200][rng.below(3)]
  var position = pitch.kickoff()
  for edit point in position.players {
    point = Point {
      x: spacing * spread(edit rng, steps),
      y: middle + spacing * spread(edit rng, steps),
    }
  }

  near = position.players[rng.below(22)]
  position.ball = Point { x: near.x + 5 * spread(edit rng, 3), y: near.y + 4 * spread(edit rng, 4) }
  position
}

fn spread(edit rng: random.Rng, limit: Int) -> Int { rng.below(2 * limit + 1) - limit }
