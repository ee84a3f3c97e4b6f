// Several pools side by side, for a run that yields less than expected.
import ./forecast { Forecast, Yield, forecast }
import ./plan { Plan }
import ./recipe { Recipe }
import ./roster { Sample }
import ./summary { Summary, deep_enough, summarize }

// Only this file can make one, so its counts are always those of its own depths.
pub type Contender {
  pub readonly title: Text,
  pub readonly plan: Plan,
  pub readonly forecasts: List<Forecast>,
  pub readonly summary: Summary,
}
  claim every percent: Yield {
    @summary.enough_at(percent) == deep_enough(@forecasts, percent)
  }

pub fn contender(title: Str, plan: Plan) -> Contender {
  spec pooled = plan.roster.samples.count(it => it.is_pooled)
  claim result.title == title and identical(result.plan, plan) and result.summary.pooled == pooled
  claim result.forecasts == forecast(Recipe.of(plan), plan.run)

  // "All are deep enough from …" is the very yield from which they are.
  claim every percent: Yield {
    (result.summary.safe_down_to() is some(lowest) and lowest <= percent)
      == (0 < deep_enough(result.forecasts, percent) == pooled)
  }

  forecasts = forecast(Recipe.of(plan), plan.run)
  Contender { title, plan, summary: summarize(plan, forecasts), forecasts }
}

// The titles of the pools in which the most samples are deep enough, unless that's no samples.
pub fn leaders(contenders: [Contender], percent: Yield) -> (List<Text>, Size)? {
  claim (result is none) == contenders.all(it => deep_enough(it.forecasts, percent) == 0)
  claim if result is some((titles, count)) {
    titles.size > 0
      and contenders.all(it => deep_enough(it.forecasts, percent) <= count)
      and titles
        == contenders.filter(it => deep_enough(it.forecasts, percent) == count).map(it => it.title)
  }

  most = try contenders.map(it => it.summary.enough_at(percent)).max()
  if most == 0 { return none }
  proof filter_same(
    contenders,
    it => it.summary.enough_at(percent) == most,
    it => deep_enough(it.forecasts, percent) == most,
  )
  (contenders.filter(it => it.summary.enough_at(percent) == most).map(it => it.title), most)
}

// A sample is matched from pool to pool by its name and its tag. No pool has two that share those.
pub fn identity(sample: Sample) -> Text { "{sample.tag.letters.utf8_lossy()} {sample.name}" }

// Each sample that's in any of the pools, once.
pub fn pooled_anywhere(contenders: [Contender]) -> List<Sample> {
  var found = Map<Text, Sample>()
  for it in contenders {
    for sample in it.plan.roster.samples {
      if sample.is_pooled and not found.has(identity(sample)) { found[identity(sample)] = sample }
    }
  }

  found.values()
}
