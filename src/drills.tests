// Positions for the tests.
import ./pitch { Player, Point, Position }
import ./request

// Starts with everyone out of the way in their own goal, and then makes these moves.
pub fn drill(moves: Str) -> Position {
  var position = pitch.kickoff()
  for player in Player.all {
    position.place(:player(player), Point {
      x: 0,
      y: if player.team is :home { -525 } else { 525 },
    })
  }

  parsed = request.parse("MOVE {moves}") catch _ { panic("bad moves") }
  :rearrange(:move(list)) = parsed else panic("that isn't a move")
  for (piece, to) in list { position.place(piece, to) }

  position
}

// Moves every opponent but a1 back to the halfway line, out on the wing.
pub const high_line =
  "a2 34 0 a3 34 0 a4 34 0 a5 34 0 a6 34 0 a7 34 0 a8 34 0 a9 34 0 a10 34 0 a11 34 0"
