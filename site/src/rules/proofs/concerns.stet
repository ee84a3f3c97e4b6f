part of concerns

proof fn aims_scale(
  strength: Int,
  large: Int,
  small: Int,
  own: Int,
  total: Int,
  was: Int,
  now: Int,
  given: Int,
) {
  require strength >= 1 and 1 <= small < large and own >= 1 and total >= 1 and given >= 0
  require strength * large * own < (was + 1) * total and now * total <= strength * small * own
  claim now * large < (was + 1) * small
  claim now <= was and if was * small <= given * large { now <= given }
}

proof fn a_smaller_aim_is_met(was: Portion, now: Portion, pipette: Pipette) {
  require now.sample == was.sample and was.is_within_reach(pipette)
  require now.is_nearest(pipette) and now.is_doable(pipette)
  require now.aim <= if was.falls_short(pipette) { was.amount() } else { was.aim }
  claim not now.falls_short(pipette)
}
