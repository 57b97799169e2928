// Mirroring the pitch changes no measurement.
part of measure

pub proof fn mirror_keeps_distance(a: Position, b: Position, from: Player, to: Player) {
  require are_mirrored(a, b)
  claim distance_squared(a.at(from), a.at(to)) == distance_squared(b.at(from), b.at(to))
}

proof fn mirror_keeps_gap(a: Position, b: Position, player: Player) {
  require are_mirrored(a, b)
  claim distance_squared(a.at(player), a.ball) == distance_squared(b.at(player), b.ball)
}

proof fn mirror_keeps_has_ball(a: Position, b: Position, player: Player) {
  require are_mirrored(a, b)
  claim has_ball(a, player) == has_ball(b, player)

  prove every other: Player {
    distance_squared(a.at(other), a.ball) == distance_squared(b.at(other), b.ball)
  } by {
    mirror_keeps_gap(a, b, other)
  }
}

pub proof fn mirror_keeps_carrier(a: Position, b: Position) {
  require are_mirrored(a, b)
  claim carrier(a) == carrier(b)

  prove every player: Player { has_ball(a, player) == has_ball(b, player) } by {
    mirror_keeps_has_ball(a, b, player)
  }

  filter_same(Player.all, player => has_ball(a, player), player => has_ball(b, player))
}

pub proof fn mirror_keeps_offside(a: Position, b: Position, team: Team, player: Player) {
  require are_mirrored(a, b)
  claim is_offside(a, player) == is_offside(b, player)
  claim holds_offside_line(a, team, player) == holds_offside_line(b, team, player)
}

pub proof fn mirror_keeps_block(a: Position, b: Position, blocker: Player, receiver: Player) {
  require are_mirrored(a, b)
  claim blocks(a, blocker, receiver) == blocks(b, blocker, receiver)
}

pub proof fn mirror_keeps_open(a: Position, b: Position, player: Player) {
  require are_mirrored(a, b)
  claim is_open(a, player) == is_open(b, player)

  mirror_keeps_offside(a, b, player.team, player)
  prove every other: Player { blocks(a, other, player) == blocks(b, other, player) } by {
    mirror_keeps_block(a, b, other, player)
  }
}

pub proof fn mirror_keeps_survey(a: Position, b: Position) {
  require are_mirrored(a, b)
  claim survey(a) == survey(b)

  mirror_keeps_carrier(a, b)
  if carrier(a) is some(holder) {
    prove every player: Player { role_of(a, holder, player) == role_of(b, holder, player) } by {
      mirror_keeps_distance(a, b, holder, player)
      mirror_keeps_offside(a, b, player.team, player)
      mirror_keeps_open(a, b, player)
    }

    flat_map_same(
      Player.all,
      player => mark(player, role_of(a, holder, player)),
      Player.all,
      player => mark(player, role_of(b, holder, player)),
    )
  }
}
