import ./drills { drill, high_line }

fn wants(measure: Measure, direction: Direction = :anywhere, range: Length = 1260) -> Condition {
  Condition { is_wanted: true, measure, direction, range }
}

fn forbids(condition: Condition) -> Condition { Condition { ..condition, is_wanted: false } }

fn judged(moves: Str, conditions: [Condition]) -> Text {
  Verdict { is_right, marks } = verdict(drill(moves), conditions)
  players = marks.map(mark => "{mark.player.name}={mark.role.name}").join(" ")
  "{if is_right { "right" } else { "wrong" }}: {players}"
}

test "man on shows who's pressing, or else the nearest opponents" {
  man_on = wants(:pressure, range: 50)
  expect judged("h8 0 0 a4 0 -5 a5 1 1 a6 6 0", [man_on])
    == "right: h8=carrier a4=pressing a5=pressing"
  expect judged("h8 0 0 a4 0 -6 a5 9 0 a6 6 0", [man_on])
    == "wrong: h8=carrier a4=distant a6=distant"
  expect judged("h8 0 0 a4 0 -5", [forbids(man_on)]) == "wrong: h8=carrier a4=pressing"
  expect judged("h8 0 0 a4 0 -6", [forbids(man_on)]) == "right: h8=carrier a4=distant"
}

test "a pass shows who's open, or else who's covered, blocking and offside" {
  left = wants(:open, :left)
  expect judged("h8 0 0 h11 -20 0 h3 -9 -9 a4 -9 0", [left]) == "right: h8=carrier h3=open"
  expect judged("{high_line} h8 0 0 h11 -20 0 h9 -30 20 h7 20 0 a4 -9 0 a5 -15 10", [left])
    == "wrong: h8=carrier h9=offside h11=covered a4=blocking"
}

test "offside shows the defender who sets the line" {
  ahead = wants(:offside, :ahead)
  expect judged("{high_line} a2 9 20 h8 0 0 h9 0 21", [ahead])
    == "right: h8=carrier h9=offside a2=offside_line"
  expect judged("{high_line} a2 9 20 h8 0 0 h9 0 20", [ahead])
    == "wrong: h8=carrier h9=onside a2=offside_line"
}

test "a wrong call shows only the conditions that failed, and nobody twice for one reason" {
  conditions = [wants(:pressure, range: 50), wants(:open, :right), wants(:pressure, range: 40)]
  expect judged("h8 0 0 a4 0 3 h7 20 0", conditions) == "right: h8=carrier a4=pressing h7=open"
  expect judged("h8 0 0 a4 0 9 h7 20 0", conditions) == "wrong: h8=carrier a4=distant"
}

expect judged("a4 0 3", [forbids(wants(:offside))]) == "wrong: "

fn directions(team: Team, from_x: pitch.X, x: pitch.X, y: pitch.Y) -> Text {
  found = Direction.all.filter(
    direction => lies(direction, team, Point { x: from_x, y: 0 }, Point { x, y })
  )
  found[1..].map(direction => "{direction.name}").join(" ")
}

expect directions(:home, 0, -100, 99) == "left"
expect directions(:away, 0, -100, 99) == "right"
expect directions(:home, 0, 100, 100) == "right ahead"
expect directions(:away, 0, 10, 100) == "behind"
expect directions(:home, 0, 0, 0) == ""
expect directions(:home, 100, -100, 0) == "left across"
expect directions(:home, 100, -99, 0) == "left"
expect directions(:home, 300, 10, 0) == "left"
expect directions(:home, 0, 300, 0) == "right"
