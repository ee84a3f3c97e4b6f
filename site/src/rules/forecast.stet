// What each sample will get from a run. It goes only by a recipe's rounded volumes, and never by
// the shares that were aimed for.
import ./plan { Run }
import ./portion { Portion }
import ./recipe { Recipe, total_amount }
import ./roster { Sample }
import ./units { Depth }

part proofs/forecast

pub const highest_yield = 120

// What a run really gives, as a percentage of what was expected.
pub type Yield = Int where 0 <= it <= highest_yield

// The sample is `amount` of the `total` DNA in the pool, and `output` is the run's.
pub type Forecast { pub readonly sample: Sample, amount: Int, total: i128, output: Int }
  where 1 <= amount <= total <= 1_000_000_000_000_000_000_000_000_000_000
    and 1 <= output <= 1_000_000_000_000

// Rounded down, so that it never promises too much.
pub fn Forecast.depth_at(self, percent: Yield) -> Depth {
  spec bases = @output * percent * @amount
  spec per_depth = @total * @sample.genome.units
  claim result.units * per_depth <= bases < (result.units + 1) * per_depth

  Depth.units(Int(i128(@output) * percent * @amount / (@total * @sample.genome.units)))
}

pub fn Forecast.is_enough_at(self, percent: Yield) -> Bool {
  claim result
    == (@output * percent * @amount >= @total * @sample.genome.units * @sample.wanted.units)

  @depth_at(percent) >= @sample.wanted
}

// The lowest yield that gives the sample its wanted depth, if there is one.
pub fn Forecast.lowest_yield(self) -> Yield? {
  claim every percent: Yield {
    @is_enough_at(percent) == (result is some(lowest) and lowest <= percent)
  }

  per_percent = i128(@output) * @amount
  needed = @total * @sample.genome.units * @sample.wanted.units
  if needed > per_percent * highest_yield { return none }
  Int((needed + per_percent - 1) / per_percent)
}

// Its fraction of the reads, from 0 to 1.
pub fn Forecast.share(self) -> F64 { F64(@amount) / F64(@total) }

// `total` is all the DNA in the pool.
pub fn forecast_of(portion: Portion, total: i128, run: Run) -> Forecast {
  Forecast { sample: portion.sample, amount: portion.amount(), total, output: run.output() }
}

pub fn forecast(recipe: Recipe, run: Run) -> List<Forecast> {
  claim result.size == recipe.portions.size
  claim every at, portion in recipe.portions {
    result[at].sample == portion.sample
      and result[at].amount == portion.amount()
      and portion.delivers(result[at].amount)
      and result[at].total == total_amount(recipe.portions)
      and result[at].output == run.output()
  }

  // The depths never add up to more bases than the run gives.
  claim every percent: Yield { bases_promised(result, percent) <= run.output() * percent }

  total = total_amount(recipe.portions)
  forecasts = recipe.portions.map(portion => forecast_of(portion, total, run))

  prove every percent: Yield {
    bases_promised(forecasts, percent) * total <= run.output() * percent * total
  } by {
    promised_within_share(forecasts, run.output(), total, percent)
  }

  forecasts
}

spec fn bases_promised(forecasts: [Forecast], percent: Yield) -> Int {
  forecasts.sum(it => it.depth_at(percent).units * it.sample.genome.units)
}
