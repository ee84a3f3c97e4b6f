// A plan turned into volumes.
import ./pipette { Pipette }
import ./plan { Goal, Plan }
import ./portion { Portion, measure_out, strength_of }
import ./roster { Sample }
import ./shares { share_of, total_weight, weight }
import ./sub_pools { SubPool, are_grouped, is_outside, outside, sub_pools_of }
import ./sub_pools { each_goes_in_once, the_draw_has_the_same_dna }
import ./units { Microliters, Nanomolar }

part proofs/recipe

// Only this file can make one, so every recipe that the page shows keeps these rules. Each of the
// `portions` reaches the pool through one of the `sub_pools`, or else is one of the `others`, which
// have their own steps. `buffer` tops the pool up, and is 0 if there's none to add.
pub type Recipe {
  pub readonly pipette: Pipette,
  pub readonly portions: List<Portion>,
  pub readonly sub_pools: List<SubPool>,
  pub readonly others: List<Portion>,
  pub readonly buffer: Microliters,
}
  claim every portion in @portions { portion.is_doable(@pipette) and portion.strength() >= 1 }
  claim every portion in @portions {
    portion.delivers(portion.amount()) and portion.is_within_reach(@pipette)
  }
  claim @sub_pools.is_empty() or are_grouped(@sub_pools, @portions)
  claim every it in @sub_pools { it.is_doable(@pipette) and it.has_least_draw(@pipette) }
  claim identical(@others, @portions.filter(it => is_outside(it, @sub_pools)))
  claim @buffer == 0 or @pipette.can_measure(@buffer)
  claim every i, a in @portions {
    every j, b in @portions { i == j or not a.sample.tag.clashes_with(b.sample.tag) }
  }

pub fn amount_in(goal: Goal) -> Int {
  claim result == goal.concentration.units * 1_000_000 * goal.volume.units

  strength_of(goal.concentration) * goal.volume.units
}

// Whether each member has a portion that's aimed at its part of `whole`, and comes as near as it
// can.
pub spec fn is_divided(recipe: Recipe, members: [Sample], whole: Int) -> Bool {
  total = members.sum(weight)
  recipe.portions.size == members.size and every at, it in recipe.portions {
    it.sample == members[at]
      and it.is_nearest(recipe.pipette)
      and it.aim >= 0
      and it.aim * total <= whole * weight(members[at]) < (it.aim + 1) * total
  }
}

pub fn Recipe.of(plan: Plan) -> Recipe {
  spec sharing = plan.members()
  claim result.pipette == plan.pipette and result.portions.size == sharing.size
  claim every at, portion in result.portions {
    portion.sample == sharing[at]
      and portion.aim == share_of(amount_in(plan.goal), weight(sharing[at]), total_weight(sharing))
      and portion.is_nearest(plan.pipette)
  }

  claim is_divided(
    result,
    sharing,
    plan.goal.concentration.units * 1_000_000 * plan.goal.volume.units,
  )
  claim if plan.uses_sub_pools {
    are_grouped(result.sub_pools, result.portions)
  } else {
    result.sub_pools.is_empty()
  }

  claim tops_up(
    result.buffer,
    result.portions,
    poured(result.sub_pools, result.others),
    plan.goal,
    plan.pipette,
  )

  // The volumes are worked out with no maximum, so that it can change none of them.
  pipette = Pipette { ..plan.pipette, maximum: none }
  members = plan.members()
  total = total_weight(members)
  portions = members.map(
    sample => measure_out(sample, share_of(amount_in(plan.goal), weight(sample), total), pipette)
  )
  sub_pools: List<SubPool> = if plan.uses_sub_pools { sub_pools_of(portions, pipette) } else { [] }

  others = outside(portions, sub_pools)
  buffer = top_up(portions, liquid_from(sub_pools, others), plan.goal, pipette)
  Recipe { pipette: plan.pipette, portions, sub_pools, others, buffer }
}

// What goes into the pool besides its buffer, in hundredths of a microliter.
pub spec fn poured(sub_pools: [SubPool], others: [Portion]) -> Int {
  sub_pools.sum(it => it.draw.units) + others.sum(it => it.volume.units)
}

fn liquid_from(sub_pools: [SubPool], others: [Portion]) -> Microliters {
  claim result.units == poured(sub_pools, others)

  sub_pools.sum(it => it.draw) + others.sum(it => it.volume)
}

pub fn total_amount(portions: [Portion]) -> i128 {
  claim result == portions.sum(portion => portion.amount())

  portions.sum(portion => i128(portion.amount()))
}

// Whether `buffer` is as near as the pipette gets to bringing the portions to a concentration. It's
// within half an increment, or else it's 0 since what's needed would round to less than the
// minimum.
pub spec fn tops_up(
  buffer: Microliters,
  portions: [Portion],
  liquid: Int,
  goal: Goal,
  pipette: Pipette,
) -> Bool {
  strength = goal.concentration.units * 1_000_000
  dna = portions.sum(it => it.amount())
  excess = dna - strength * (liquid + buffer.units)
  per_click = strength * pipette.increment.units
  if buffer == 0 {
    2 * excess < 2 * strength * pipette.least() - per_click
  } else {
    -per_click <= 2 * excess <= per_click
  }
}

// The machine is loaded by concentration, so the buffer aims for that, and lets the volume drift.
fn top_up(portions: [Portion], liquid: Microliters, goal: Goal, pipette: Pipette) -> Microliters {
  claim result == 0 or pipette.can_measure(result)
  claim tops_up(result, portions, liquid.units, goal, pipette)

  strength = i128(strength_of(goal.concentration))
  excess = total_amount(portions) - strength * liquid.units
  if excess <= 0 { return 0 }
  per_click = strength * pipette.increment.units
  clicks = Int((excess + per_click / 2) / per_click)
  if clicks < pipette.fewest_clicks() { 0 } else { pipette.at(clicks) }
}

pub fn Recipe.volume(self) -> Microliters {
  claim result.units == @buffer.units + poured(@sub_pools, @others)

  liquid_from(@sub_pools, @others) + @buffer
}

pub fn Recipe.concentration(self) -> Nanomolar {
  // It's the DNA over the liquid, to the nearest 0.01 nM.
  spec dna = @portions.sum(it => it.amount())
  spec liquid = 1_000_000 * (@buffer.units + poured(@sub_pools, @others))
  claim if @portions.is_empty() {
    result == 0
  } else {
    -liquid <= 2 * (result.units * liquid - dna) <= liquid
  }

  if @portions.is_empty() { return 0 }
  per_unit = i128(@volume().units) * strength_of(0.01)
  Nanomolar.units(Int((total_amount(@portions) + per_unit / 2) / per_unit))
}

// A step counts once, however many fills it takes.
pub fn Recipe.step_count(self) -> Int {
  for_buffer = if @buffer == 0 { 0 } else { 1 }
  for_buffer + @sub_pools.sum(it => it.step_count()) + @others.sum(it => 2 * it.dilutions.size + 1)
}

// The dilutions and the sub-pools.
pub fn Recipe.extra_tubes(self) -> Int { @sub_pools.size + @others.sum(it => it.dilutions.size) }

// What turning sub-pools on or off would give, unless that's the plan's own `recipe` again.
pub fn other_choice(plan: Plan, recipe: Recipe) -> Recipe? {
  spec turned = Recipe.of(Plan { ..plan, uses_sub_pools: not plan.uses_sub_pools })
  claim if result is some(found) { found == turned }
  claim if Recipe.of(plan) returns own and identical(own, recipe) {
    (result is none) == (turned == recipe)
  }

  other = Recipe.of(Plan { ..plan, uses_sub_pools: not plan.uses_sub_pools })
  if other.sub_pools.is_empty() and recipe.sub_pools.is_empty() { none } else { other }
}
