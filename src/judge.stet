// Decides whether a call's conditions hold in a position, and which players decided it.
part proofs/judge

import ./measure { Mark, Role }
import ./pitch { are_mirrored, meter, Length, Player, Point, Position, Team }

const switch_width = 20 * meter  // How far sideways a player has to be to count as across.

// Pressure looks for an opponent of the carrier, and the others look for a teammate.
pub type Measure = pressure | open | offside

// Directions are from the carrier, as he faces the goal that he's attacking.
pub type Direction = anywhere | left | right | ahead | behind | across

// Asks for a player who fits, or if `is_wanted` is false, for there to be none.
pub data Condition { is_wanted: Bool, measure: Measure, direction: Direction, range: Length }

pub data Verdict { is_right: Bool, marks: List<Mark> }

// A call fits if someone has the ball and all of its conditions hold.
pub fn fits(position: Position, conditions: [Condition]) -> Bool {
  carrier = measure.carrier(position) else return false
  conditions.all(condition => holds(position, carrier, condition))
}

pub fn verdict(position: Position, conditions: [Condition]) -> Verdict {
  claim result.is_right == fits(position, conditions)

  // It points out the carrier first, and gives nobody a role that isn't true of him.
  claim match measure.carrier(position) {
    some(holder) => result.marks.first() == Mark { player: holder, role: :carrier }
      and every mark in result.marks { measure.is_true_of(position, holder, mark) }
    none => not result.is_right and result.marks.is_empty()
  }

  // A player is only called distant if the range is all that kept him from meeting a condition.
  claim if measure.carrier(position) is some(holder) {
    every mark in result.marks {
      if mark.role is :distant {
        any condition in conditions { is_only_too_far(position, holder, condition, mark.player) }
      }
    }
  }

  carrier = measure.carrier(position) else return Verdict { is_right: false, marks: [] }
  is_right = fits(position, conditions)
  reasons = conditions.flat_map(condition => reasons_from(position, carrier, condition, is_right))
  Verdict { is_right, marks: [Mark { player: carrier, role: :carrier }] + without_repeats(reasons) }
}

// He doesn't meet the condition, and would if its range were longer.
spec fn is_only_too_far(
  position: Position,
  carrier: Player,
  condition: Condition,
  player: Player,
) -> Bool {
  not meets(position, carrier, condition, player) and any range: Length {
    meets(position, carrier, Condition { ..condition, range }, player)
  }
}

// A right call is explained by all of its conditions, and a wrong one by those that failed.
fn reasons_from(
  position: Position,
  carrier: Player,
  condition: Condition,
  is_right: Bool,
) -> List<Mark> {
  claim every mark in result { measure.is_true_of(position, carrier, mark) }
  claim every mark in result {
    if mark.role is :distant { is_only_too_far(position, carrier, condition, mark.player) }
  }

  if holds(position, carrier, condition) != is_right { return [] }
  finding = finding_for(position, carrier, condition)
  Player.all.flat_map(
    player => measure.mark(player, part_played(position, carrier, condition, finding, player))
  )
}

fn without_repeats(marks: [Mark]) -> List<Mark> {
  claim every mark in result { marks.has(mark) }

  var unique = List<Mark>()
  for mark in marks { unique.push_unique(mark) }

  unique
}

// ## One condition

fn holds(position: Position, carrier: Player, condition: Condition) -> Bool {
  is_met(position, carrier, condition) == condition.is_wanted
}

fn is_met(position: Position, carrier: Player, condition: Condition) -> Bool {
  Player.all.any(player => meets(position, carrier, condition, player))
}

fn meets(position: Position, carrier: Player, condition: Condition, player: Player) -> Bool {
  if not is_in_zone(position, carrier, condition, player) { return false }
  match condition.measure {
    :pressure => true
    :open => measure.is_open(position, player)
    :offside => measure.is_offside(position, player)
  }
}

fn is_in_zone(position: Position, carrier: Player, condition: Condition, player: Player) -> Bool {
  is_candidate(position, carrier, condition, player)
    and measure.is_within(position.at(carrier), position.at(player), condition.range)
}

// Whether a player is on the right team and in the right direction, however far away.
fn is_candidate(position: Position, carrier: Player, condition: Condition, player: Player) -> Bool {
  player != carrier
    and (player.team != carrier.team) == (condition.measure is :pressure)
    and lies(condition.direction, carrier.team, position.at(carrier), position.at(player))
}

// The four main directions are quarters of a circle, and a diagonal belongs to both of its own.
fn lies(direction: Direction, team: Team, from: Point, to: Point) -> Bool {
  forward = measure.depth(team, to) - measure.depth(team, from)
  rightward = if team is :home { to.x - from.x } else { from.x - to.x }
  match direction {
    :anywhere => true
    :left => rightward < 0 and -rightward >= forward.abs()
    :right => rightward > 0 and rightward >= forward.abs()
    :ahead => forward > 0 and forward >= rightward.abs()
    :behind => forward < 0 and -forward >= rightward.abs()
    :across => from.x.sign() == -to.x.sign() and rightward.abs() >= switch_width
  }
}

// ## The players who decided a condition

// Whether anyone meets a condition, and if not, why not. It's the same for a `no` condition.
type Finding =
  | met                 // Someone meets it.
  | unmet_in_range      // Someone's in its direction and range, but none of those counts.
  | only_too_far        // Nobody's in range, and someone who's further away would count.
  | unmet_at_any_range  // Nobody's in range, and none of those further away would count.
  | nobody_there        // Nobody's in its direction at all.

fn finding_for(position: Position, carrier: Player, condition: Condition) -> Finding {
  if is_met(position, carrier, condition) { return :met }
  if not is_zone_empty(position, carrier, condition) { return :unmet_in_range }

  // Nobody is in range, and that's only to blame if someone would count without it.
  unlimited = without_range(condition)
  if is_met(position, carrier, unlimited) { return :only_too_far }
  if is_zone_empty(position, carrier, unlimited) { :nobody_there } else { :unmet_at_any_range }
}

fn without_range(condition: Condition) -> Condition {
  Condition { ..condition, range: pitch.max_length }
}

// Returns one player's role in what was found about a condition.
fn part_played(
  position: Position,
  carrier: Player,
  condition: Condition,
  finding: Finding,
  player: Player,
) -> Role? {
  spec is_found = finding == finding_for(position, carrier, condition)
  claim if is_found and result is some(role) {
    measure.is_true_of(position, carrier, Mark { player, role })
  }

  claim if is_found and result is some(:distant) {
    is_only_too_far(position, carrier, condition, player)
  }

  unlimited = without_range(condition)
  match finding {
    :nobody_there => none
    :only_too_far => if is_nearest(position, carrier, unlimited, player) { :distant } else { none }
    _ if shows_offside_line(position, carrier, condition, player) => :offside_line
    :met if meets(position, carrier, condition, player) => role_for(condition.measure)
    :met => none
    :unmet_in_range => shortfall(position, carrier, condition, player)
    :unmet_at_any_range => shortfall(position, carrier, unlimited, player)
  }
}

// A condition about offside points out whoever holds the line, as well as the teammates.
fn shows_offside_line(
  position: Position,
  carrier: Player,
  condition: Condition,
  player: Player,
) -> Bool {
  condition.measure is :offside and measure.holds_offside_line(position, carrier.team, player)
}

// The role of a player who meets a condition.
table role_for(kind: Measure) -> Role {
  :pressure => :pressing
  :open     => :open
  :offside  => :offside
}

fn is_zone_empty(position: Position, carrier: Player, condition: Condition) -> Bool {
  not Player.all.any(player => is_in_zone(position, carrier, condition, player))
}

// Whether he meets the condition, and nobody who's nearer to the carrier does.
fn is_nearest(position: Position, carrier: Player, condition: Condition, player: Player) -> Bool {
  gap = measure.distance_squared(position.at(carrier), position.at(player))
  meets(position, carrier, condition, player) and not Player.all.any(other => {
    measure.distance_squared(position.at(carrier), position.at(other)) < gap
      and meets(position, carrier, condition, other)
  })
}

// A player's part in there being nobody open, or nobody offside, among those in the zone.
fn shortfall(position: Position, carrier: Player, condition: Condition, player: Player) -> Role? {
  if is_in_zone(position, carrier, condition, player) {
    if measure.is_offside(position, player) { return :offside }
    return if condition.measure is :open { :covered } else { :onside }
  }

  is_blocking = condition.measure is :open and Player.all.any(receiver => {
    is_in_zone(position, carrier, condition, receiver)
      and not measure.is_offside(position, receiver)
      and measure.blocks(position, player, receiver)
  })

  if is_blocking { :blocking } else { none }
}
