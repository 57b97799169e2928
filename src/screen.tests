import ./pitch

test "the last 10,000 boards that were shown are found, and no others" {
  var screen = Screen()
  position = pitch.kickoff()
  for i in 0..=10_000 { screen.show(Frozen.of(Board { number: 2 * i, position })) }

  for number in [2, 5000, 20_000] { expect screen.find(number)?.number == number }
  for number in [0, 5001, 20_002] { expect screen.find(number) is none }
}
