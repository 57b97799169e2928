// Mirroring the pitch changes no measurement.
part of measure

proof fn mirror_keeps_has_ball(a: Position, b: Position, player: Player) {
  require are_mirrored(a, b)
  claim has_ball(a, player) == has_ball(b, player)
}

pub proof fn mirror_keeps_carrier(a: Position, b: Position) {
  require are_mirrored(a, b)
  claim carrier(a) == carrier(b)

  prove every player: Player { has_ball(a, player) == has_ball(b, player) } by {
    mirror_keeps_has_ball(a, b, player)
  }
}

pub proof fn mirror_keeps_offside(a: Position, b: Position, team: Team, player: Player) {
  require are_mirrored(a, b)
  claim is_offside(a, player) == is_offside(b, player)
  claim holds_offside_line(a, team, player) == holds_offside_line(b, team, player)

  // These counts are all that offside asks of the other players, so they keep the search short.
  mirror_keeps_defenders(a, b, player.team, depth(player.team, a.at(player)))
  mirror_keeps_defenders(a, b, team, depth(team, a.at(player)))

  // The offside line also depends on how many are strictly behind him.
  mirror_keeps_defenders(a, b, team, depth(team, a.at(player)) + 1)
}

proof fn mirror_keeps_defenders(a: Position, b: Position, team: Team, line: Int) {
  require are_mirrored(a, b)
  claim defenders_from(a, team, line) == defenders_from(b, team, line)

  // The two counts test each player alike.
  count_same(
    Player.all,
    other => other.team != team and depth(team, a.at(other)) >= line,
    other => other.team != team and depth(team, b.at(other)) >= line,
  )
}

pub proof fn mirror_keeps_block(a: Position, b: Position, blocker: Player, receiver: Player) {
  require are_mirrored(a, b)
  claim blocks(a, blocker, receiver) == blocks(b, blocker, receiver)
}

pub proof fn mirror_keeps_open(a: Position, b: Position, player: Player) {
  require are_mirrored(a, b)
  claim is_open(a, player) == is_open(b, player)

  mirror_keeps_offside(a, b, player.team, player)
  prove every other: Player { blocks(a, other, player) == blocks(b, other, player) } by {
    mirror_keeps_block(a, b, other, player)
  }
}

pub proof fn mirror_keeps_survey(a: Position, b: Position) {
  require are_mirrored(a, b)
  claim survey(a) == survey(b)

  mirror_keeps_carrier(a, b)
  if carrier(a) is some(holder) {
    prove every player: Player { role_of(a, holder, player) == role_of(b, holder, player) } by {
      mirror_keeps_offside(a, b, player.team, player)
      mirror_keeps_open(a, b, player)
    }

    flat_map_same(
      Player.all,
      player => mark(player, role_of(a, holder, player)),
      Player.all,
      player => mark(player, role_of(b, holder, player)),
    )
  }
}
