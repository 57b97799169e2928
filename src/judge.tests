import random
import ./model
import ./positions { arranged, high_line, scatter }

fn wants(measure: Measure, direction: Direction = :anywhere, range: Length = 1260) -> Condition {
  Condition { is_wanted: true, measure, direction, range }
}

fn forbids(condition: Condition) -> Condition { Condition { ..condition, is_wanted: false } }

fn judged(moves: Str, conditions: [Condition]) -> Text {
  Verdict { is_right, marks } = verdict(arranged(moves), conditions)
  players = marks.map(mark => "{mark.player.name}={mark.role.name}").join(" ")
  "{if is_right { "right" } else { "wrong" }}: {players}"
}

test "man on shows who's pressing, or else the nearest opponents" {
  man_on = wants(:pressure, range: 50)
  expect judged("h8 0 0 a4 0 -5 a5 1 1 a6 6 0", [man_on])
    == "right: h8=carrier a4=pressing a5=pressing"
  expect judged("h8 0 0 a4 0 -6 a5 9 0 a6 6 0", [man_on])
    == "wrong: h8=carrier a4=distant a6=distant"
  expect judged("h8 0 0 a4 0 -5", [forbids(man_on)]) == "wrong: h8=carrier a4=pressing"
  expect judged("h8 0 0 a4 0 -6", [forbids(man_on)]) == "right: h8=carrier a4=distant"
}

test "a pass shows who's open, or else who's covered, blocking and offside" {
  left = wants(:open, :left)
  expect judged("h8 0 0 h11 -20 0 h3 -9 -9 a4 -9 0", [left]) == "right: h8=carrier h3=open"
  expect judged("{high_line} h8 0 0 h11 -20 0 h9 -30 20 h7 20 0 a4 -9 0 a5 -15 10", [left])
    == "wrong: h8=carrier h9=offside h11=covered a4=blocking"
}

test "offside shows the defender who sets the line" {
  ahead = wants(:offside, :ahead)
  expect judged("{high_line} a2 9 20 h8 0 0 h9 0 21", [ahead])
    == "right: h8=carrier h9=offside a2=offside_line"
  expect judged("{high_line} a2 9 20 h8 0 0 h9 0 20", [ahead])
    == "wrong: h8=carrier h9=onside a2=offside_line"
}

test "distant goes to the nearest who would count, and without one the range plays no part" {
  expect judged("h8 0 0 h2 -11 0 h3 0 12 h4 0 -12 h5 13 0 a4 -5 0", [wants(:open, range: 100)])
    == "wrong: h8=carrier h3=distant h4=distant"

  ahead = wants(:offside, :ahead, 100)
  expect judged("{high_line} a2 9 20 h8 0 0 h9 0 15 h10 0 25", [ahead])
    == "wrong: h8=carrier h10=distant"
  expect judged("{high_line} a2 9 20 h8 0 0 h9 0 15", [ahead])
    == "wrong: h8=carrier h9=onside a2=offside_line"
  expect judged("{high_line} a2 9 20 h8 0 0", [ahead]) == "wrong: h8=carrier"
}

test "a wrong call shows only the conditions that failed, and nobody twice for one reason" {
  conditions = [wants(:pressure, range: 50), wants(:open, :right), wants(:pressure, range: 40)]
  expect judged("h8 0 0 a4 0 3 h7 20 0", conditions) == "right: h8=carrier a4=pressing h7=open"
  expect judged("h8 0 0 a4 0 9 h7 20 0", conditions) == "wrong: h8=carrier a4=distant"
}

test "the away team's wrong calls are explained as it faces, toward the home goal" {
  line = high_line.replace("a", "h")
  expect judged("{line} a8 0 0 a11 20 0 a9 30 -20 a7 -20 0 h4 9 0 h5 15 -10", [wants(:open, :left)])
    == "wrong: a8=carrier h4=blocking a9=offside a11=covered"
  expect judged("{line} h2 9 -20 a8 0 0 a9 0 -20", [wants(:offside, :ahead)])
    == "wrong: a8=carrier h2=offside_line a9=onside"
  expect judged("a8 0 0 h4 0 -3 h5 0 6", [wants(:pressure, :behind, 50)])
    == "wrong: a8=carrier h5=distant"
}

expect judged("a4 0 3", [forbids(wants(:offside))]) == "wrong: "

fn directions(team: Team, from_x: pitch.X, x: pitch.X, y: pitch.Y) -> Text {
  found = Direction.all.filter(
    direction => lies(direction, team, Point { x: from_x, y: 0 }, Point { x, y })
  )
  found[1..].map(direction => "{direction.name}").join(" ")
}

expect directions(:home, 0, -100, 99) == "left"
expect directions(:away, 0, -100, 99) == "right"
expect directions(:home, 0, 100, 100) == "right ahead"
expect directions(:away, 0, 10, 100) == "behind"
expect directions(:home, 0, 0, 0) == ""
expect directions(:home, 100, -100, 0) == "left across"
expect directions(:home, 100, -99, 0) == "left"
expect directions(:home, 300, 10, 0) == "left"
expect directions(:home, 0, 300, 0) == "right"

// ## Against the plain model in src/model.tests

// Returns a verdict, once it and its players have been compared with the model's.
fn compared_verdict(position: Position, conditions: [Condition]) -> Verdict {
  found = verdict(position, conditions)
  expect found == model.verdict(position, conditions)
  expect fits(position, conditions) == found.is_right
  found
}

type Step = Int where -6 <= it <= 6

// The players stand on a coarse grid, so that they're often level or on a diagonal.
test "each measure and direction matches the model" (
  steps: [(Step, Step); 22],
  holder: Player,
  meters: Step,
) {
  var position = pitch.kickoff()
  for player in Player.all {
    (x, y) = steps[Int(player)]
    position.place(:player(player), Point { x: 40 * x, y: 40 * y })
  }

  position.place(:ball, position.at(holder))
  if Player.all.count(player => position.at(player) == position.ball) > 1 {
    expect measure.carrier(position) is none
    return
  }

  expect measure.carrier(position) == holder
  for kind in Measure.all {
    for direction in Direction.all {
      wanted = wants(kind, direction, 80 * meters.abs())
      for condition in [wanted, forbids(wanted)] { _ = compared_verdict(position, [condition]) }
    }
  }
}

fn draw_conditions(edit rng: random.Rng) -> List<Condition> {
  List.filled_by(1 + rng.below(3), _ => Condition {
    is_wanted: rng.below(2) == 0,
    measure: Measure.all[rng.below(Measure.all.size)],
    direction: Direction.all[rng.below(Direction.all.size)],
    range: [0, 30, 50, 100, 200, 1260][rng.below(6)],
  })
}

// Compares a drawn position's verdicts with the model's, and returns them.
fn drawn_verdicts(seed: u64) -> List<Verdict> {
  var rng = random.new(seed)
  position = scatter(edit rng)
  List.filled_by(8, _ => compared_verdict(position, draw_conditions(edit rng)))
}

test "right and wrong verdicts point out the model's players" (seed: u64) {
  _ = drawn_verdicts(seed)
}

test "the model is compared on every role, for both teams and both outcomes" {
  var seen = Set<(Int, Bool, Int)>()
  for seed in 0..300 {
    for found in drawn_verdicts(u64(seed)) {
      for mark in found.marks {
        seen.add((Int(found.marks[0].player.team), found.is_right, Int(mark.role)))
      }
    }
  }

  expect seen.size == 2 * 2 * Role.all.size
}
