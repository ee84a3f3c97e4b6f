// A whole pool's prospects, in a few figures.
import ./forecast { Forecast, Yield }
import ./plan { Plan }
import ./units { Megabases }

part proofs/summary

// `pooled` counts a sample that's too scarce to pipette, which never reaches its depth.
// `thresholds` has the lowest yield that's enough, for each sample that has one.
pub data Summary { pooled: Size, thresholds: List<Yield>, wanted: Megabases, usable: Megabases }

// How many of the depths that are shown at this yield reach the depth that's wanted.
pub spec fn deep_enough(forecasts: [Forecast], percent: Yield) -> Int {
  forecasts.count(it => it.depth_at(percent) >= it.sample.wanted)
}

pub fn summarize(plan: Plan, forecasts: [Forecast]) -> Summary {
  claim result.pooled == plan.roster.samples.count(it => it.is_pooled)
  claim result.usable.units == plan.run.output()
  claim result.thresholds.size <= forecasts.size
  claim every percent: Yield { result.enough_at(percent) == deep_enough(forecasts, percent) }

  thresholds = forecasts.filter_map(it => it.lowest_yield())
  prove every percent: Yield {
    thresholds.count(it => it <= percent) == deep_enough(forecasts, percent)
  } by {
    thresholds_count_depths(forecasts, percent)
  }

  pooled = plan.roster.samples.filter(sample => sample.is_pooled)
  Summary {
    pooled: pooled.size,
    thresholds,
    wanted: pooled.sum(it => it.genome.mul(it.wanted, :half_up) else panic("both are limited")),
    usable: Megabases.units(plan.run.output()),
  }
}

// How many samples reach their wanted depth.
pub fn Summary.enough_at(self, percent: Yield) -> Size { @thresholds.count(it => it <= percent) }

// The lowest yield at which all of them do.
pub fn Summary.safe_down_to(self) -> Yield? {
  claim every percent: Yield {
    if @thresholds.size <= @pooled {
      (result is some(lowest) and lowest <= percent) == (0 < @enough_at(percent) == @pooled)
    }
  }

  if @thresholds.size < @pooled { none } else { @thresholds.max() }
}
