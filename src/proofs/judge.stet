// Mirroring the pitch changes no verdict, except by swapping left and right.
part of judge

spec fn swap_sides(condition: Condition) -> Condition {
  direction: Direction = match condition.direction {
    :left => :right
    :right => :left
    else => condition.direction
  }

  Condition { ..condition, direction }
}

// The verdict includes the players that it points out.
pub proof fn mirror_keeps_verdict(
  position: Position,
  conditions: [Condition],
  swapped: [Condition],
) {
  require swapped == conditions.map(condition => swap_sides(condition))
  claim fits(position.mirrored(), swapped) == fits(position, conditions)
  claim verdict(position.mirrored(), swapped) == verdict(position, conditions)

  spec mirror = position.mirrored()
  measure.mirror_keeps_carrier(position, mirror)
  if measure.carrier(position) is some(carrier) {
    prove every i in 0..conditions.size {
      holds(position, carrier, conditions[i]) == holds(mirror, carrier, swapped[i])
    } by {
      mirror_keeps_condition(position, mirror, carrier, conditions[i])
    }

    spec is_right = fits(position, conditions)

    // The outcome is the same, so the same conditions are asked for their reasons.
    prove fits(mirror, swapped) == is_right
    prove every i in 0..conditions.size {
      reasons_from(position, carrier, conditions[i], is_right)
        == reasons_from(mirror, carrier, swapped[i], is_right)
    } by {
      mirror_keeps_reasons(position, mirror, carrier, conditions[i], is_right)
    }

    flat_map_same(
      conditions,
      condition => reasons_from(position, carrier, condition, is_right),
      swapped,
      condition => reasons_from(mirror, carrier, condition, is_right),
    )
  }
}

proof fn mirror_keeps_reasons(
  a: Position,
  b: Position,
  carrier: Player,
  condition: Condition,
  is_right: Bool,
) {
  require are_mirrored(a, b)

  spec swapped = swap_sides(condition)
  claim reasons_from(a, carrier, condition, is_right) == reasons_from(b, carrier, swapped, is_right)

  // The condition holds in both or in neither, and for the same reason.
  mirror_keeps_condition(a, b, carrier, condition)
  mirror_keeps_finding(a, b, carrier, condition)

  spec finding = finding_for(a, carrier, condition)
  prove every player: Player {
    part_played(a, carrier, condition, finding, player)
      == part_played(b, carrier, swapped, finding, player)
  } by {
    mirror_keeps_part(a, b, carrier, condition, finding, player)
  }

  flat_map_same(
    Player.all,
    player => measure.mark(player, part_played(a, carrier, condition, finding, player)),
    Player.all,
    player => measure.mark(player, part_played(b, carrier, swapped, finding, player)),
  )
}

proof fn mirror_keeps_finding(a: Position, b: Position, carrier: Player, condition: Condition) {
  require are_mirrored(a, b)
  claim finding_for(a, carrier, condition) == finding_for(b, carrier, swap_sides(condition))

  mirror_keeps_condition(a, b, carrier, condition)
  mirror_keeps_condition(a, b, carrier, without_range(condition))
}

proof fn mirror_keeps_part(
  a: Position,
  b: Position,
  carrier: Player,
  condition: Condition,
  finding: Finding,
  player: Player,
) {
  require are_mirrored(a, b)
  claim part_played(a, carrier, condition, finding, player)
    == part_played(b, carrier, swap_sides(condition), finding, player)

  spec unlimited = without_range(condition)
  mirror_keeps_nearest(a, b, carrier, unlimited, player)
  measure.mirror_keeps_offside(a, b, carrier.team, player)
  mirror_keeps_player(a, b, carrier, condition, player)
  mirror_keeps_shortfall(a, b, carrier, condition, player)
  mirror_keeps_shortfall(a, b, carrier, unlimited, player)
}

proof fn mirror_keeps_nearest(
  a: Position,
  b: Position,
  carrier: Player,
  condition: Condition,
  player: Player,
) {
  require are_mirrored(a, b)

  spec swapped = swap_sides(condition)
  claim is_nearest(a, carrier, condition, player) == is_nearest(b, carrier, swapped, player)

  prove every other: Player {
    meets(a, carrier, condition, other) == meets(b, carrier, swapped, other)
      and measure.distance_squared(a.at(carrier), a.at(other))
        == measure.distance_squared(b.at(carrier), b.at(other))
  } by {
    mirror_keeps_player(a, b, carrier, condition, other)
  }
}

proof fn mirror_keeps_shortfall(
  a: Position,
  b: Position,
  carrier: Player,
  condition: Condition,
  player: Player,
) {
  require are_mirrored(a, b)

  spec swapped = swap_sides(condition)
  claim shortfall(a, carrier, condition, player) == shortfall(b, carrier, swapped, player)

  prove every other: Player {
    is_in_zone(a, carrier, condition, other) == is_in_zone(b, carrier, swapped, other)
      and measure.is_offside(a, other) == measure.is_offside(b, other)
      and measure.blocks(a, player, other) == measure.blocks(b, player, other)
  } by {
    measure.mirror_keeps_offside(a, b, carrier.team, other)
    measure.mirror_keeps_block(a, b, player, other)
  }
}

proof fn mirror_keeps_condition(a: Position, b: Position, carrier: Player, condition: Condition) {
  require are_mirrored(a, b)

  spec swapped = swap_sides(condition)
  claim is_met(a, carrier, condition) == is_met(b, carrier, swapped)
  claim is_zone_empty(a, carrier, condition) == is_zone_empty(b, carrier, swapped)

  prove every player: Player {
    meets(a, carrier, condition, player) == meets(b, carrier, swapped, player)
      and is_in_zone(a, carrier, condition, player) == is_in_zone(b, carrier, swapped, player)
  } by {
    mirror_keeps_player(a, b, carrier, condition, player)
  }
}

proof fn mirror_keeps_player(
  a: Position,
  b: Position,
  carrier: Player,
  condition: Condition,
  player: Player,
) {
  require are_mirrored(a, b)

  spec swapped = swap_sides(condition)
  claim is_candidate(a, carrier, condition, player) == is_candidate(b, carrier, swapped, player)
  claim is_in_zone(a, carrier, condition, player) == is_in_zone(b, carrier, swapped, player)
  claim meets(a, carrier, condition, player) == meets(b, carrier, swapped, player)

  measure.mirror_keeps_offside(a, b, carrier.team, player)
  measure.mirror_keeps_open(a, b, player)
}
