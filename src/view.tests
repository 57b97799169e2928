import ./positions { arranged }

// Reads a line's positions back, by sending them as a MOVE.
fn read_back(line: Str, heading: Str) -> Position {
  pieces = line.strip_prefix(heading) else panic("{line} doesn't begin with {heading}")
  expect pieces.words().count() == 23
  arranged(pieces.replace("=", " ").replace(",", " "))
}

test "BOARD and AT read back as the position that was judged" (position: Position) {
  var state = State()
  state.teach(:define("time", conditions.parse("no pressure") else panic("that's a condition")))
  players = Player.all.map(player => (pitch.Piece.player(player), position.at(player)))
  state.rearrange(:move(players + [(:ball, position.ball)]))
  seen = state.board
  expect read_back(board_lines(state, "es")[0], "BOARD 3 ") == position

  state.rearrange(:reset)
  _ = state.shout("ana", seen, "time")
  expect read_back(verdicts_after(state, 0, "ja")[1], "AT ") == position
}

test "every coordinate is written and read as its meters" {
  for tenths in -525..=525 {
    meters = "{F64(tenths) / 10.0}"
    expect meters_text(tenths) == meters
    expect arranged("ball 0 {meters}").ball.y == tenths
  }
}

test "a client that's over 1,000 verdicts behind is told how many it missed" {
  var state = State()
  state.teach(:define("time", conditions.parse("no pressure") else panic("that's a condition")))
  board = state.board
  for i in 1..=1003 { _ = state.shout("p{i}", board, "time") }

  lines = verdicts_after(state, 1, "en")
  expect lines[..2] == ["MISSED 2", "VERDICT 2 p4 right time | time"]
  expect lines.size == 1 + 3 * 1000
  expect verdicts_after(state, 3, "en") == lines[1..]
}
