// Several pools side by side, for a run that yields less than expected.
import ./forecast { Forecast, Yield, forecast }
import ./plan { Plan }
import ./recipe { Recipe }
import ./roster { Sample }
import ./summary { Summary, summarize }

pub data Contender { title: Text, plan: Plan, forecasts: List<Forecast>, summary: Summary }

pub fn contender(title: Str, plan: Plan) -> Contender {
  forecasts = forecast(Recipe.of(plan), plan.run)
  Contender { title, plan, summary: summarize(plan, forecasts), forecasts }
}

// The titles of the pools in which the most samples are deep enough, unless that's no samples.
pub fn leaders(contenders: [Contender], percent: Yield) -> (List<Text>, Size)? {
  most = try contenders.map(it => it.summary.enough_at(percent)).max()
  if most == 0 { return none }
  (contenders.filter(it => it.summary.enough_at(percent) == most).map(it => it.title), most)
}

// A sample is matched from pool to pool by its name and its tag. No pool has two that share those.
pub fn identity(sample: Sample) -> Text { "{sample.tag.letters.utf8_lossy()} {sample.name}" }

// Each sample that's in any of the pools, once.
pub fn pooled_anywhere(contenders: [Contender]) -> List<Sample> {
  var found = Map<Text, Sample>()
  for it in contenders {
    for sample in it.plan.roster.samples {
      if sample.is_pooled and not found.has(identity(sample)) { found[identity(sample)] = sample }
    }
  }

  found.values()
}
