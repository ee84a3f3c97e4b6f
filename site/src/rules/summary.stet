// A whole pool's prospects, in a few figures.
import ./forecast { Forecast, Yield }
import ./plan { Plan }
import ./units { Megabases }

// `pooled` counts a sample that's too scarce to pipette, which never reaches its depth.
// `thresholds` has the lowest yield that's enough, for each sample that has one.
pub data Summary { pooled: Size, thresholds: List<Yield>, wanted: Megabases, usable: Megabases }

pub fn summarize(plan: Plan, forecasts: [Forecast]) -> Summary {
  pooled = plan.roster.samples.filter(sample => sample.is_pooled)
  Summary {
    pooled: pooled.size,
    thresholds: forecasts.filter_map(it => it.lowest_yield()),
    wanted: pooled.sum(it => it.genome.mul(it.wanted, :half_up) else panic("both are limited")),
    usable: Megabases.units(plan.run.output()),
  }
}

// How many samples reach their wanted depth.
pub fn Summary.enough_at(self, percent: Yield) -> Size { @thresholds.count(it => it <= percent) }

// The lowest yield at which all of them do.
pub fn Summary.safe_down_to(self) -> Yield? {
  if @thresholds.size < @pooled { none } else { @thresholds.max() }
}
