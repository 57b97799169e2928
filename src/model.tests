// A plain model of what the board points out, written from README.md's and NOTES.md's words.
// It calls nothing in measure.stet or judge.stet, so that a slip there isn't a slip here too.
import ./judge { Condition, Verdict }
import ./measure { Mark, Role }
import ./pitch { Player, Point, Position }

const slack = 1e-10  // This absorbs rounding, and is less than any real difference on the pitch.

pub fn marks(position: Position) -> List<Mark> {
  play = Play.of(position) else return []
  in_order(
    as_role([play.carrier], :carrier)
      + as_role(play.opponents().filter(player => play.gap(player) <= 5.0 + slack), :pressing)
      + as_role(play.teammates().filter(player => play.is_offside(player)), :offside)
      + as_role(play.teammates().filter(player => play.is_open(player)), :open)
  )
}

pub fn verdict(position: Position, conditions: [Condition]) -> Verdict {
  play = Play.of(position) else return Verdict { is_right: false, marks: [] }
  failed = conditions.filter(condition => play.meeting(condition).is_empty() == condition.is_wanted)
  var shown = as_role([play.carrier], :carrier)
  for condition in if failed.is_empty() { conditions } else { failed } {
    for mark in in_order(play.reasons(condition)) { shown.push_unique(mark) }
  }

  Verdict { is_right: failed.is_empty(), marks: shown }
}

fn as_role(players: [Player], role: Role) -> List<Mark> {
  players.map(player => Mark { player, role })
}

fn in_order(shown: [Mark]) -> List<Mark> { shown.sorted_by(mark => Int(mark.player)) }

// A place in meters, with the pitch turned so that the carrier attacks toward +y.
type Spot { x: F64, y: F64 }

fn Spot.distance(self, to: Spot) -> F64 { (to.x - @x).hypot(to.y - @y) }

// This is clockwise from straight ahead, in radians.
fn Spot.bearing(self, to: Spot) -> F64 { (to.x - @x).atan2(to.y - @y) }

// A position in which someone has the ball.
type Play { position: Position, carrier: Player }

fn Play.of(position: Position) -> Play? {
  by_gap = Player.all
    .map(player => {
      play = Play { position, carrier: player }
      (play.ball().distance(play.at(player)), player)
    })
    .sorted_by(((gap, _)) => gap)

  (gap, carrier) = by_gap[0]
  if gap > 2.0 + slack or by_gap[1].0 < gap + slack { none } else { Play { position, carrier } }
}

fn Play.turned(self, point: Point) -> Spot {
  scale = if @carrier.team is :home { 10.0 } else { -10.0 }
  Spot { x: F64(point.x) / scale, y: F64(point.y) / scale }
}

fn Play.ball(self) -> Spot { @turned(@position.ball) }

fn Play.at(self, player: Player) -> Spot { @turned(@position.players[Int(player)]) }

fn Play.gap(self, player: Player) -> F64 { @at(@carrier).distance(@at(player)) }

fn Play.opponents(self) -> List<Player> {
  Player.all.filter(player => player.team != @carrier.team)
}

fn Play.teammates(self) -> List<Player> {
  Player.all.filter(player => player.team == @carrier.team and player != @carrier)
}

fn Play.offside_line(self) -> F64 {
  @opponents().map(player => @at(player).y).sorted_by(y => -y)[1]
}

fn Play.is_offside(self, player: Player) -> Bool {
  y = @at(player).y
  y > 0.0 and y > @ball().y and y > @offside_line()
}

fn Play.cuts_out(self, opponent: Player, receiver: Player) -> Bool {
  turn = @ball().bearing(@at(opponent)) - @ball().bearing(@at(receiver))
  radius = @ball().distance(@at(opponent))
  length = @ball().distance(@at(receiver))
  along = radius * turn.cos()
  length > 0.0
    and along > slack
    and max(along - length, 0.0).hypot(radius * turn.sin()) <= 1.5 + slack
}

fn Play.is_open(self, player: Player) -> Bool {
  not @is_offside(player) and not @opponents().any(opponent => @cuts_out(opponent, player))
}

// The players on the right team and in the right direction, however far away.
fn Play.candidates(self, condition: Condition) -> List<Player> {
  side = if condition.measure is :pressure { @opponents() } else { @teammates() }
  side.filter(player => {
    (from, to) = (@at(@carrier), @at(player))
    degrees = from.bearing(to).to_degrees()
    is_apart = @gap(player) > 0.0
    match condition.direction {
      :anywhere => true
      :left => is_apart and -135.001 < degrees < -44.999
      :right => is_apart and 44.999 < degrees < 135.001
      :ahead => is_apart and degrees.abs() < 45.001
      :behind => is_apart and degrees.abs() > 134.999
      :across => to.x * from.x < 0.0 and (to.x - from.x).abs() >= 20.0 - slack
    }
  })
}

fn Play.in_range(self, condition: Condition) -> List<Player> {
  @candidates(condition).filter(player => @gap(player) <= F64(condition.range) / 10.0 + slack)
}

fn Play.meeting(self, condition: Condition) -> List<Player> {
  @in_range(condition).filter(player => match condition.measure {
    :pressure => true
    :open => @is_open(player)
    :offside => @is_offside(player)
  })
}

fn Play.reasons(self, condition: Condition) -> List<Mark> {
  near = @in_range(condition)
  if near.is_empty() {
    if @candidates(condition).is_empty() { return [] }
    anywhere_on_pitch = Condition { ..condition, range: 1260 }
    far = @meeting(anywhere_on_pitch)
    if far.is_empty() { return @reasons(anywhere_on_pitch) }
    nearest = far.filter(player => far.all(other => @gap(player) <= @gap(other) + slack))
    return as_role(nearest, :distant)
  }

  met_by = @meeting(condition)
  match condition.measure {
    :pressure => as_role(met_by, :pressing)
    :open if not met_by.is_empty() => as_role(met_by, :open)
    :open => {
      covered = near.filter(player => not @is_offside(player))
      blockers = @opponents().filter(blocker => covered.any(player => @cuts_out(blocker, player)))
      as_role(near.filter(player => @is_offside(player)), :offside)
        + as_role(covered, :covered)
        + as_role(blockers, :blocking)
    }
    :offside => {
      line = as_role(@opponents().filter(player => @at(player).y == @offside_line()), :offside_line)
      line + if met_by.is_empty() { as_role(near, :onside) } else { as_role(met_by, :offside) }
    }
  }
}
