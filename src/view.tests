test "a client that's over 1,000 verdicts behind is told how many it missed" {
  var state = State()
  state.teach(:define("time", conditions.parse("no pressure") else panic("that's a condition")))
  board = state.board
  for i in 1..=1003 { _ = state.shout("p{i}", board, "time") }

  lines = verdicts_after(state, 1, "en")
  expect lines[..2] == ["MISSED 2", "VERDICT 2 p4 right time | time"]
  expect lines.size == 1 + 3 * 1000
  expect verdicts_after(state, 3, "en") == lines[1..]
}
