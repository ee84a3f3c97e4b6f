// What a technician should know about a plan before making it.
import unicode
import ./forecast { Forecast }
import ./pipette { Pipette }
import ./plan { Goal, Plan, PoolVolume }
import ./portion { Portion }
import ./recipe { Recipe, is_divided }
import ./roster { Sample }
import ./shares { weight }
import ./units { Microliters, Nanomolar }

part proofs/concerns

// Each list has the names of the samples, or the pairs of them, that it's about.
pub type Concern =
  | too_scarce(List<Text>)
  | runs_out(List<Text>, smaller_pool: PoolVolume?)
  | too_strong(List<Text>)
  | too_shallow(List<Text>)
  | off_concentration(Nanomolar, Remedies)
  | close_tags(List<Text>)
  | unclear_tags(List<Text>)
  | same_tags(List<Text>)
  | same_wells(List<Text>)

// What to advise for a pool that misses its concentration.
pub data Remedies { sub_pools: Bool, larger_pool: Bool }

// How far, in percent, the pool's concentration can be from the goal without a warning.
pub const tolerance = 5

pub fn concerns_of(plan: Plan, recipe: Recipe, forecasts: [Forecast]) -> List<Concern> {
  // Every sample that gets less than its share is named, with the smaller pool to offer.
  spec short = recipe.portions.filter(it => it.falls_short(plan.pipette))
  claim short.size == 0 or result.any(it => it is :runs_out(_, _))
  claim every concern in result {
    if concern is :runs_out(about, volume) {
      about == short.map(it => it.sample.name) and is_right_offer(volume, plan, short)
    }
  }

  claim result.any(it => it is :off_concentration(_, _)) == misses(recipe, plan.goal)
  claim every concern in result {
    if concern is :off_concentration(actual, advised) {
      actual == recipe.concentration()
        and advised.larger_pool == (short.size == 0)
        and advised.sub_pools == would_sub_pools_mend(plan, recipe)
    }
  }

  samples = plan.roster.samples
  drained = running_out(recipe.portions, plan.pipette)
  offer = smaller_pool(plan, drained)
  prove is_right_offer(offer, plan, short)
  remedies = Remedies {
    sub_pools: would_sub_pools_mend(plan, recipe),
    larger_pool: drained.is_empty(),
  }

  all: List<Concern> = [
    :too_scarce(
      names(samples.filter(it => it.is_pooled and not plan.pipette.can_draw_from(it.stock)))
    ),
    :runs_out(drained.map(it => it.sample.name), offer),
    :too_strong(over_their_shares(recipe.portions, plan.pipette).map(it => it.sample.name)),
    :too_shallow(forecasts.filter(it => not it.is_enough_at(100)).map(it => it.sample.name)),
    :off_concentration(recipe.concentration(), remedies),
    :close_tags(close_pairs(recipe.portions)),
    :unclear_tags(names(samples.filter(it => it.is_pooled and not it.tag.is_clear()))),
    :same_tags(
      names(samples.filter(it => not it.is_pooled and plan.roster.blocker_of(it) is not none))
    ),
    :same_wells(sharing_wells(samples)),
  ]

  prove every concern in all {
    if concern is :runs_out(about, volume) {
      about == short.map(it => it.sample.name) and volume == offer
    }
  }

  prove remedies.larger_pool == (short.size == 0)
  prove every concern in all {
    if concern is :off_concentration(actual, advised) {
      actual == recipe.concentration() and advised == remedies
    }
  }

  all.filter(concern => applies(concern, plan, recipe))
}

fn applies(concern: Concern, plan: Plan, recipe: Recipe) -> Bool {
  match concern {
    :off_concentration(_, _) => is_off(recipe, plan.goal)
    :too_scarce(about)
      | :runs_out(about, _)
      | :too_strong(about)
      | :too_shallow(about)
      | :close_tags(about)
      | :unclear_tags(about)
      | :same_tags(about)
      | :same_wells(about) => not about.is_empty()
  }
}

// Whether there's a pool, and it's more than 5% off the concentration that's wanted.
spec fn misses(recipe: Recipe, goal: Goal) -> Bool {
  wanted = goal.concentration.units
  recipe.portions.size > 0 and not 95 * wanted <= 100 * recipe.concentration().units <= 105 * wanted
}

fn is_off(recipe: Recipe, goal: Goal) -> Bool {
  claim result == misses(recipe, goal)

  miss = (recipe.concentration() - goal.concentration).abs()
  not recipe.portions.is_empty() and miss * 100 > goal.concentration * tolerance
}

fn would_sub_pools_mend(plan: Plan, recipe: Recipe) -> Bool {
  claim result
    == (not plan.uses_sub_pools
      and misses(recipe, plan.goal)
      and not misses(Recipe.of(Plan { ..plan, uses_sub_pools: true }), plan.goal))

  if plan.uses_sub_pools or not is_off(recipe, plan.goal) { return false }
  not is_off(Recipe.of(Plan { ..plan, uses_sub_pools: true }), plan.goal)
}

fn running_out(portions: [Portion], pipette: Pipette) -> List<Portion> {
  claim identical(result, portions.filter(it => it.falls_short(pipette)))

  portions.filter(it => it.amount() < it.aim and not it.is_on_aim(pipette))
}

fn over_their_shares(portions: [Portion], pipette: Pipette) -> List<Portion> {
  claim identical(result, portions.filter(it => it.goes_over(pipette)))

  portions.filter(it => it.amount() > it.aim and not it.is_on_aim(pipette))
}

fn names(samples: [Sample]) -> List<Text> { samples.map(sample => sample.name) }

// The most whole microliters of pool that could be made without any of these running out.
fn smaller_pool(plan: Plan, drained: [Portion]) -> PoolVolume? {
  proved require every it in drained { it.amount() < it.aim }
  claim is_right_offer(result, plan, drained)

  units = try drained.map(it => Int(i128(plan.goal.volume.units) * it.amount() / it.aim)).min()
  PoolVolume.of(Microliters.units(units.round_down(100)))
}

// What a pool would really come to. `too_strong` names the samples that would be over their shares.
pub data Outcome {
  volume: Microliters,
  concentration: Nanomolar,
  is_off: Bool,
  too_strong: List<Text>,
}

// What "Make … µL instead" would give.
pub fn outcome_at(plan: Plan, volume: PoolVolume) -> Outcome {
  spec made = Recipe.of(Plan { ..plan, goal: Goal { ..plan.goal, volume } })
  spec wanted = plan.goal.concentration.units
  claim result.volume == made.volume() and result.concentration == made.concentration()
  claim result.is_off
    == (made.portions.size > 0
      and not 95 * wanted <= 100 * result.concentration.units <= 105 * wanted)
  claim result.too_strong
    == made.portions.filter(it => it.goes_over(plan.pipette)).map(it => it.sample.name)

  resized = Plan { ..plan, goal: Goal { ..plan.goal, volume } }
  recipe = Recipe.of(resized)
  Outcome {
    volume: recipe.volume(),
    concentration: recipe.concentration(),
    is_off: is_off(recipe, resized.goal),
    too_strong: over_their_shares(recipe.portions, plan.pipette).map(it => it.sample.name),
  }
}

fn close_pairs(portions: [Portion]) -> List<Text> {
  var pairs = List<Text>()
  for at, later in portions {
    for earlier in portions[..at] {
      if earlier.sample.tag.is_close_to(later.sample.tag) {
        pairs.push("{earlier.sample.name} with {later.sample.name}")
      }
    }
  }

  pairs
}

// The pooled samples whose well another has too. Those in one well come together.
fn sharing_wells(samples: [Sample]) -> List<Text> {
  var wells = Map<Text, List<Text>>()
  for it in samples {
    well = unicode.words(unicode.name_key(it.well)).join("")
    if it.is_pooled and not well.is_empty() {
      wells.get_or_insert(well, []).push("{it.name} ({it.well})")
    }
  }

  wells.values().filter(sharers => sharers.size > 1).flatten()
}

// Whether each of these would have its share of a pool of so many hundredths of a microliter.
spec fn are_enough_for(volume: Int, plan: Plan, short: [Portion]) -> Bool {
  every it in short { it.aim * volume <= it.amount() * plan.goal.volume.units }
}

spec fn is_right_offer(offer: PoolVolume?, plan: Plan, short: [Portion]) -> Bool {
  volume = offer else return short.size == 0 or not are_enough_for(100, plan, short)
  volume < plan.goal.volume
    and volume.units % 100 == 0
    and are_enough_for(volume.units, plan, short)
    and not are_enough_for(volume.units + 100, plan, short)
}
