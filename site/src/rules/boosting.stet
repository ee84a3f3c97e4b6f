// What raising one sample's boost does to the recipe.
import ./pipette { Pipette }
import ./plan { Plan }
import ./portion { Portion }
import ./recipe { Recipe, amount_in, is_divided }
import ./roster { Sample }
import ./shares { weight }
import ./units { Boost }

part proofs/boosting

// Whether `after` has more DNA than `before` only by rounding: at most half a click of each.
spec fn gains_only_by_rounding(before: Portion, after: Portion, pipette: Pipette) -> Bool {
  2 * (after.amount() - before.amount())
    <= (before.strength() + after.strength()) * pipette.increment.units
}

// The boosted sample is aimed no lower. Every other is aimed no higher, and puts no more DNA in the
// pool. Its depth can still rise, since that's a part of a total which may have fallen.
spec fn thins_the_rest(before: Recipe, after: Recipe, boosted: Sample) -> Bool {
  after.portions.size == before.portions.size and every at, was in before.portions {
    now = after.portions[at]
    if now.sample == was.sample {
      now.aim <= was.aim and gains_only_by_rounding(was, now, before.pipette)
    } else {
      now.sample == boosted and now.aim >= was.aim
    }
  }
}

// The two plans differ only in the boost of the sample at `at`.
pub proof fn a_boost_thins_the_rest(low: Plan, high: Plan, at: Size, boost: Boost) {
  require at < low.roster.samples.size

  spec sample = low.roster.samples[at]
  spec boosted = Sample { ..sample, boost }

  require boost > sample.boost
    and identical(high.roster.samples, low.roster.samples.with_item_at(at, boosted))
  require high.goal == low.goal and high.pipette == low.pipette

  claim weight(boosted) > weight(sample)
  claim if Recipe.of(low) returns before and Recipe.of(high) returns after {
    thins_the_rest(before, after, boosted)
  } by {
    spec before = Recipe.of(low)
    spec after = Recipe.of(high)
    spec least = low.pipette.least()
    prove is_divided(before, low.members(), amount_in(low.goal))
    prove is_divided(after, high.members(), amount_in(low.goal))
    prove identical(low.members(), low.roster.samples.filter(it => takes_part(it, least)))
    prove identical(high.members(), high.roster.samples.filter(it => takes_part(it, least)))
    only_that_member_changes(low.roster.samples, at, boosted, least)
    if takes_part(sample, least) {
      spec place = low.roster.samples[..at].filter(it => takes_part(it, least)).size
      prove weight(boosted) > weight(sample)
      heavier_thins_the_rest(
        before,
        after,
        low.members(),
        high.members(),
        amount_in(low.goal),
        place,
      )
    } else {
      prove identical(low.members(), high.members())
      prove every i, was in before.portions {
        gains_only_by_rounding(was, after.portions[i], low.pipette)
      } by {
        a_lower_aim_gives_no_more(was, after.portions[i], low.pipette)
      }
    }
  }
}

spec fn rounding_in(portions: [Portion], pipette: Pipette) -> Int {
  portions.sum(it => it.strength() * pipette.increment.units + 2)
}

// The pool has less DNA than is wanted only if a sample runs out, and more only if one is too
// strong, give or take half a click of each. So otherwise only rounding can deepen another sample.
pub proof fn the_pool_has_the_dna_that_is_wanted(plan: Plan) {
  claim if Recipe.of(plan) returns recipe and recipe.portions.size > 0 {
    excess = recipe.portions.sum(it => it.amount()) - amount_in(plan.goal)
    rounding = rounding_in(recipe.portions, plan.pipette)
    (-rounding <= 2 * excess or recipe.portions.any(it => it.falls_short(plan.pipette)))
      and (2 * excess <= rounding or recipe.portions.any(it => it.is_least(plan.pipette)))
  } by {
    spec portions = Recipe.of(plan).portions
    spec members = plan.members()
    spec whole = amount_in(plan.goal)
    aims_add_up(portions, members, whole, members.sum(weight))
    prove members.sum(weight) >= 1
    misses_add_up(portions, plan.pipette)
  }
}
