// Measures a position: who has the ball, who's pressing, which lanes are open and who's offside.
part proofs/measure

import ./pitch { are_mirrored, are_opposite, meter, Player, Point, Position, Team }

const control_range = 2 * meter
pub const pressure_range = 5 * meter
const reach = 15  // An opponent can cut out a pass from 1.5 m away.

pub fn distance_squared(a: Point, b: Point) -> Int {
  (a.x - b.x) * (a.x - b.x) + (a.y - b.y) * (a.y - b.y)
}

pub fn is_within(a: Point, b: Point, range: pitch.Length) -> Bool {
  distance_squared(a, b) <= range * range
}

// How far a point is past the halfway line, in the direction that a team attacks.
pub fn depth(team: Team, point: Point) -> Int {
  if team is :home { point.y } else { -point.y }
}

// ## The ball

// Returns none if the ball is loose, as it is when two players are equally near it.
pub fn carrier(position: Position) -> Player? {
  claim every player: Player { (result == player) == is_on_the_ball(position, player) }

  Player.all.filter(player => has_ball(position, player)).first()
}

// He's within 2 m of the ball, and nearer to it than everyone else.
spec fn is_on_the_ball(position: Position, player: Player) -> Bool {
  squared_gap(position.at(player), position.ball) <= 20 * 20 and every other: Player {
    other == player
      or squared_gap(position.at(other), position.ball)
        > squared_gap(position.at(player), position.ball)
  }
}

pub spec fn squared_gap(a: Point, b: Point) -> Int {
  (a.x - b.x) * (a.x - b.x) + (a.y - b.y) * (a.y - b.y)
}

fn has_ball(position: Position, player: Player) -> Bool {
  claim result == is_on_the_ball(position, player)

  gap = distance_squared(position.at(player), position.ball)
  is_within(position.at(player), position.ball, control_range)
    and Player.all.all(
      other => other == player or distance_squared(position.at(other), position.ball) > gap
    )
}

// ## Offside

pub fn is_offside(position: Position, player: Player) -> Bool {
  // Nobody is offside in his own half, or level with the ball, or with two opponents to beat.
  claim if player.team is :home {
    if result { position.at(player).y > max(position.ball.y, 0) }
  }

  claim if player.team is :away {
    if result { position.at(player).y < min(position.ball.y, 0) }
  }

  claim every one: Player, another: Player {
    if one != another
        and plays_onside(position, one, player)
        and plays_onside(position, another, player) {
      not result
    }
  }

  // Everyone else is offside.
  claim result
    or not is_past_halfway_and_ball(position, player)
    or any one: Player, another: Player {
      one != another
        and plays_onside(position, one, player)
        and plays_onside(position, another, player)
    }

  line = depth(player.team, position.at(player))
  line > 0
    and line > depth(player.team, position.ball)
    and defenders_from(position, player.team, line) < 2
}

spec fn is_past_halfway_and_ball(position: Position, player: Player) -> Bool {
  match player.team {
    :home => position.at(player).y > max(position.ball.y, 0)
    :away => position.at(player).y < min(position.ball.y, 0)
  }
}

spec fn plays_onside(position: Position, defender: Player, attacker: Player) -> Bool {
  match (attacker.team, defender.team) {
    (:home, :away) => position.at(defender).y >= position.at(attacker).y
    (:away, :home) => position.at(defender).y <= position.at(attacker).y
    else => false
  }
}

// Whether a player is the attackers' second-last opponent, or level with him.
pub fn holds_offside_line(position: Position, attackers: Team, player: Player) -> Bool {
  line = depth(attackers, position.at(player))
  player.team != attackers
    and defenders_from(position, attackers, line) >= 2
    and defenders_from(position, attackers, line + 1) < 2
}

// Counts a team's opponents who are at this depth or nearer to their own goal line.
fn defenders_from(position: Position, attackers: Team, line: Int) -> Int {
  Player.all.count(
    other => other.team != attackers and depth(attackers, position.at(other)) >= line
  )
}

// ## Passing lanes

// Whether someone standing at `spot` can cut out a pass. He can't from behind the ball.
fn can_intercept(from: Point, to: Point, spot: Point) -> Bool {
  length_squared = distance_squared(from, to)

  // These are how far he is along the lane and to its side, each multiplied by its length.
  along = (to.x - from.x) * (spot.x - from.x) + (to.y - from.y) * (spot.y - from.y)
  aside = (to.x - from.x) * (spot.y - from.y) - (to.y - from.y) * (spot.x - from.x)

  if along <= 0 { return false }
  if along >= length_squared { return is_within(spot, to, reach) }
  aside * aside <= reach * reach * length_squared
}

pub fn blocks(position: Position, blocker: Player, receiver: Player) -> Bool {
  blocker.team != receiver.team
    and can_intercept(position.ball, position.at(receiver), position.at(blocker))
}

pub fn is_open(position: Position, receiver: Player) -> Bool {
  not is_offside(position, receiver)
    and not Player.all.any(other => blocks(position, other, receiver))
}

// ## Marks

pub type Role =
  | carrier       // He has the ball.
  | pressing      // He's an opponent, near the carrier.
  | open          // He's an onside teammate, and no opponent can cut out a pass to him.
  | offside       // He's a teammate in an offside position.
  | onside        // He's a teammate who isn't.
  | covered       // He's an onside teammate, but a pass to him can be cut out.
  | blocking      // He's an opponent who can cut out such a pass.
  | offside_line  // He's the second-last opponent, or level with him.
  | distant       // He's the nearest player who would have counted, if he weren't out of range.

// A player that the board points out, and why.
pub data Mark { player: Player, role: Role }

// What a role says of a player, whichever call it explains. A range belongs to a condition, so this
// says little of `distant`. The real claim is on `verdict`, by is_only_too_far in src/judge.stet.
pub spec fn is_true_of(position: Position, holder: Player, mark: Mark) -> Bool {
  player = mark.player
  is_opponent = player.team != holder.team
  is_teammate = not is_opponent and player != holder
  match mark.role {
    :carrier => player == holder
    :pressing => is_opponent
    :open => is_teammate and is_open(position, player)
    :offside => is_teammate and is_offside(position, player)
    :onside => is_teammate and not is_offside(position, player)
    :covered => is_teammate and not is_offside(position, player) and not is_open(position, player)
    :blocking => is_opponent and any receiver: Player {
      receiver != holder
        and not is_offside(position, receiver)
        and blocks(position, player, receiver)
    }
    :offside_line => holds_offside_line(position, holder.team, player)
    :distant => player != holder
  }
}

// Returns what every board shows. It's empty if the ball is loose.
pub fn survey(position: Position) -> List<Mark> {
  // It gives nobody a role that isn't true of him.
  claim every shown in result {
    carrier(position) is some(holder) and is_true_of(position, holder, shown)
  }

  holder = carrier(position) else return []
  Player.all.flat_map(player => mark(player, role_of(position, holder, player)))
}

pub fn mark(player: Player, role: Role?) -> List<Mark> {
  claim every shown in result { shown.player == player and role == shown.role }

  [Mark { player, role: role else return [] }]
}

fn role_of(position: Position, holder: Player, player: Player) -> Role? {
  claim if result is some(role) { is_true_of(position, holder, Mark { player, role }) }

  if player == holder { return :carrier }
  if player.team != holder.team {
    is_near = is_within(position.at(holder), position.at(player), pressure_range)
    return if is_near { :pressing } else { none }
  }

  if is_offside(position, player) {
    :offside
  } else if is_open(position, player) {
    :open
  } else {
    none
  }
}
