part of concerns

// After "Make … µL instead", no sample is short of its share.
pub proof fn the_smaller_pool_leaves_none_short(
  plan: Plan,
  forecasts: [Forecast],
  about: List<Text>,
  volume: PoolVolume,
) {
  spec smaller = Plan { ..plan, goal: Goal { ..plan.goal, volume } }
  claim if Recipe.of(plan) returns recipe
      and concerns_of(plan, recipe, forecasts) returns concerns
      and concerns.has(:runs_out(about, volume))
      and Recipe.of(smaller) returns mended {
    not mended.portions.any(it => it.falls_short(plan.pipette))
  } by {
    spec recipe = Recipe.of(plan)
    spec mended = Recipe.of(smaller)
    spec short = recipe.portions.filter(it => it.falls_short(plan.pipette))
    spec members = plan.members()
    spec strength = plan.goal.concentration.units * 1_000_000
    prove is_right_offer(volume, plan, short)
    prove identical(smaller.members(), members)
    prove is_divided(recipe, members, strength * plan.goal.volume.units)
    prove is_divided(mended, members, strength * volume.units)
    prove every at, it in mended.portions { not it.falls_short(plan.pipette) } by {
      spec was = recipe.portions[at]
      prove if was.falls_short(plan.pipette) { short.has(was) }
      prove if was.falls_short(plan.pipette) {
        was.aim * volume.units <= was.amount() * plan.goal.volume.units
      }

      aims_scale(
        strength,
        plan.goal.volume.units,
        volume.units,
        weight(members[at]),
        members.sum(weight),
        was.aim,
        it.aim,
        was.amount(),
      )
      a_smaller_aim_is_met(was, it, plan.pipette)
    }
  }
}

proof fn aims_scale(
  strength: Int,
  large: Int,
  small: Int,
  own: Int,
  total: Int,
  was: Int,
  now: Int,
  given: Int,
) {
  require strength >= 1 and 1 <= small < large and own >= 1 and total >= 1 and given >= 0
  require strength * large * own < (was + 1) * total and now * total <= strength * small * own
  claim now * large < (was + 1) * small
  claim now <= was and if was * small <= given * large { now <= given }
}

proof fn a_smaller_aim_is_met(was: Portion, now: Portion, pipette: Pipette) {
  require now.sample == was.sample and was.is_within_reach(pipette)
  require now.is_nearest(pipette) and now.is_doable(pipette)
  require now.aim <= if was.falls_short(pipette) { was.amount() } else { was.aim }
  claim not now.falls_short(pipette)
}
