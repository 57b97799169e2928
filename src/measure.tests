import random
import ./model
import ./positions { arranged, high_line, scatter }

test "the nearest player within two meters has the ball" {
  expect carrier(arranged("h8 0 2")) == :h8
  expect carrier(arranged("h8 0 2.1")) is none
  expect carrier(arranged("h8 0 1 a4 0.9 0")) == :a4
  expect carrier(arranged("h8 0 1 a4 1 0")) is none
}

test "pressure reaches five meters from the carrier" {
  pressing = Mark { player: :a4, role: :pressing }
  expect survey(arranged("h8 0 1 a4 3 5")).has(pressing)
  expect not survey(arranged("h8 0 1 a4 3 5.1")).has(pressing)
}

test "a player is offside beyond the halfway line, the ball and the second-last opponent" {
  expect is_offside(arranged("{high_line} a2 0 20 h9 0 20.1"), :h9)
  expect not is_offside(arranged("{high_line} a2 0 20 h9 0 20"), :h9)
  expect not is_offside(arranged("{high_line} ball 5 30 h9 0 30"), :h9)
  expect not is_offside(arranged("{high_line.replace("34 0", "34 -9")} ball 0 -20 h9 0 0"), :h9)

  // The goalkeeper is just another opponent.
  expect is_offside(arranged("{high_line} a1 0 5 a2 0 50 h9 0 30"), :h9)
}

test "the away team attacks the other way" {
  line = "h2 0 -9 h3 0 -9 h4 0 -9 h5 0 -9 h6 0 -9 h7 0 -9 h8 0 -9 h9 0 -9 h10 0 -9 h11 0 -9"
  expect is_offside(arranged("{line} a9 0 -10"), :a9)
  expect not is_offside(arranged("{line} a9 0 -9"), :a9)
}

test "a lane is closed by an opponent within a meter and a half of it" {
  expect not is_open(arranged("h7 20 0 a4 {each("10 0", "10 1.5", "10 -1.5", "21.5 0")}"), :h7)
  expect is_open(arranged("h7 20 0 a4 {each("10 1.6", "21.6 0", "21.1 1.1", "-1 0", "0 1")}"), :h7)
  expect is_open(arranged("h7 20 0 h4 10 0"), :h7)
}

type Near = Int where -40 <= it <= 40

// The model turns the pitch so that the pass runs along the x axis.
test "lanes match a model in floating point" (to: (Near, Near), spot: (Near, Near), scale: u8) {
  from = Point { x: 7, y: -3 }
  (x, y) = (to.0 * (1 + Int(scale) % 8), to.1 * (1 + Int(scale) % 8))
  if x == 0 and y == 0 { return }

  turn = F64(spot.1).atan2(F64(spot.0)) - F64(y).atan2(F64(x))
  radius = F64(spot.0).hypot(F64(spot.1))
  forward = radius * turn.cos()
  gap = max(forward - F64(x).hypot(F64(y)), 0.0).hypot(radius * turn.sin())

  blocked =
    can_intercept(from, Point { x: 7 + x, y: y - 3 }, Point { x: 7 + spot.0, y: spot.1 - 3 })
  expect blocked == (forward > 1e-9 and gap <= 15.0 + 1e-9)
}

test "the board's marks match the model" (seed: u64) {
  var rng = random.new(seed)
  for _ in 0..10 {
    position = scatter(edit rng)
    expect survey(position) == model.marks(position)
  }
}
