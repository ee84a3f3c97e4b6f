// What a technician should know about a plan before making it.
import ./forecast { Forecast }
import ./plan { Plan, PoolVolume }
import ./portion { Portion }
import ./recipe { Recipe }
import ./roster { Sample }
import ./units { Microliters, Nanomolar }

// Each list has the names of the samples, or the pairs of them, that it's about.
pub type Concern =
  | too_scarce(List<Text>)
  | runs_out(List<Text>, smaller_pool: PoolVolume?)
  | too_strong(List<Text>)
  | too_shallow(List<Text>)
  | off_concentration(Nanomolar)
  | close_tags(List<Text>)
  | same_tags(List<Text>)

// How far, in percent, the pool's concentration can be from the goal without a warning.
const tolerance = 5

pub fn concerns_of(plan: Plan, recipe: Recipe, forecasts: [Forecast]) -> List<Concern> {
  samples = plan.roster.samples
  off_aim = recipe.portions.filter(it => not it.is_on_aim(plan.pipette))
  drained = off_aim.filter(it => it.amount() < it.aim)

  all: List<Concern> = [
    :too_scarce(
      names(samples.filter(it => it.is_pooled and not plan.pipette.can_draw_from(it.stock)))
    ),
    :runs_out(drained.map(it => it.sample.name), smaller_pool(plan, drained)),
    :too_strong(off_aim.filter(it => it.amount() > it.aim).map(it => it.sample.name)),
    :too_shallow(forecasts.filter(it => not it.is_enough_at(100)).map(it => it.sample.name)),
    :off_concentration(recipe.concentration()),
    :close_tags(close_pairs(recipe.portions)),
    :same_tags(
      names(samples.filter(it => not it.is_pooled and plan.roster.blocker_of(it) is not none))
    ),
  ]

  all.filter(concern => applies(concern, plan, recipe))
}

fn applies(concern: Concern, plan: Plan, recipe: Recipe) -> Bool {
  goal = plan.goal.concentration
  match concern {
    :off_concentration(actual) =>
      not recipe.portions.is_empty() and (actual - goal).abs() * 100 > goal * tolerance
    :too_scarce(about)
      | :runs_out(about, _)
      | :too_strong(about)
      | :too_shallow(about)
      | :close_tags(about)
      | :same_tags(about) => not about.is_empty()
  }
}

fn names(samples: [Sample]) -> List<Text> { samples.map(sample => sample.name) }

// The most whole microliters of pool that could be made without any of these running out.
fn smaller_pool(plan: Plan, drained: [Portion]) -> PoolVolume? {
  units = try drained.map(it => Int(i128(plan.goal.volume.units) * it.amount() / it.aim)).min()
  PoolVolume.of(Microliters.units(units.round_down(100)))
}

fn close_pairs(portions: [Portion]) -> List<Text> {
  var pairs = List<Text>()
  for at, later in portions {
    for earlier in portions[..at] {
      if earlier.sample.tag.is_close_to(later.sample.tag) {
        pairs.push("{earlier.sample.name} with {later.sample.name}")
      }
    }
  }

  pairs
}
