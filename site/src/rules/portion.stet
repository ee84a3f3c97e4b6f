// How one sample gets from its own tube into the pool.
//
// A strength is a concentration in millionths of 0.01 nM, which keeps it a whole number through
// three dilutions. An amount of DNA is a strength times a volume in hundredths of a microliter.
import ./pipette { Pipette }
import ./roster { Sample }
import ./units { Concentration, Microliters }

part proofs/portion

pub const most_dilutions = 3

// Each of these divides 100.
const strongest_fold = 100
const folds = [2, 5, 10, 20, 50, strongest_fold]

// No step comes near these limits, which follow from those on what's entered.
pub type Poured = Microliters where 0.01 <= it <= 20_000
pub type Strength = Int where 0 <= it <= 1_000_000_000_000

// A new tube, which gets `aliquot` from the tube before it, and `buffer`. It's always a whole
// number of times weaker.
pub data Dilution { aliquot: Poured, buffer: Poured } where buffer.units % aliquot.units == 0

// `volume` goes into the pool from the last dilution, or else straight from the sample. `aim` is
// the amount that was asked for, which no prediction uses.
pub data Portion { sample: Sample, aim: Int, dilutions: List<Dilution>, volume: Poured }

pub fn strength_of(concentration: Concentration) -> Strength { concentration.units * 1_000_000 }

// The strength of the mixture, going only by the volumes that were mixed.
fn Dilution.weaken(self, strength: Strength) -> Strength {
  // The new tube has the DNA that the aliquot brought, less any rounding.
  spec liquid = @aliquot.units + @buffer.units
  claim result * liquid <= strength * @aliquot.units < (result + 1) * liquid

  strength * @aliquot.units / (@aliquot + @buffer).units
}

// The strength of the last tube in a series.
pub fn strength_after(concentration: Concentration, dilutions: [Dilution]) -> Strength {
  decreases dilutions.size

  last = dilutions.last() else return strength_of(concentration)
  last.weaken(strength_after(concentration, dilutions[..dilutions.size - 1]))
}

pub fn Portion.strength(self) -> Strength { strength_after(@sample.concentration, @dilutions) }

// How much DNA reaches the pool.
pub fn Portion.amount(self) -> Int { @strength() * @volume.units }

// A series leaves `carried` parts of the sample in `mixed` parts of liquid. These two are the
// claims' own account of it, and share nothing with `strength_after`.
pub spec fn carried(dilutions: [Dilution]) -> Int {
  claim result >= 1

  last = dilutions.last() else return 1
  carried(dilutions[..dilutions.size - 1]) * last.aliquot.units
}

pub spec fn mixed(dilutions: [Dilution]) -> Int {
  claim result >= 1

  last = dilutions.last() else return 1
  mixed(dilutions[..dilutions.size - 1]) * (last.aliquot.units + last.buffer.units)
}

// How many times weaker than the sample the last tube in a series is.
pub fn fold_of(dilutions: [Dilution]) -> Int {
  decreases dilutions.size
  claim result * carried(dilutions) == mixed(dilutions)

  last = dilutions.last() else return 1
  fold_of(dilutions[..dilutions.size - 1]) * (last.buffer.units / last.aliquot.units + 1)
}

// Whether its volumes bring just this amount of DNA to the pool, with nothing lost to rounding.
pub spec fn Portion.delivers(self, amount: Int) -> Bool {
  amount * mixed(@dilutions)
    == @sample.concentration.units * 1_000_000 * carried(@dilutions) * @volume.units
}

// The tubes are numbered along the series, and the sample's own is 0.
pub fn Portion.held_in(self, tube: Size) -> Microliters {
  require tube <= @dilutions.size

  if tube == 0 { @sample.stock } else { @dilutions[tube - 1].aliquot + @dilutions[tube - 1].buffer }
}

pub fn Portion.drawn_from(self, tube: Size) -> Microliters {
  if tube < @dilutions.size { @dilutions[tube].aliquot } else { @volume }
}

// Every volume can be set on the pipette, and no tube gives more than it holds.
pub spec fn Portion.is_doable(self, pipette: Pipette) -> Bool {
  @dilutions.all(it => pipette.can_measure(it.aliquot) and pipette.can_measure(it.buffer))
    and pipette.can_measure(@volume)
    and every tube in 0..=@dilutions.size { @drawn_from(tube) <= @held_in(tube) }
}

// Whether it's within half a click of its aim.
pub fn Portion.is_on_aim(self, pipette: Pipette) -> Bool {
  spec per_click = @strength() * pipette.increment.units
  claim result == (-per_click <= 2 * (@amount() - @aim) <= per_click)

  2 * (i128(@amount()) - @aim).abs() <= @strength() * pipette.increment.units
}

// Whether the sample gives all that can be drawn from it, undiluted.
pub spec fn Portion.is_drained(self, pipette: Pipette) -> Bool {
  @dilutions.is_empty() and @volume + pipette.increment > @sample.stock
}

// Whether it's as little as can be given: the smallest volume, after three dilutions of 1:100.
pub spec fn Portion.is_least(self, pipette: Pipette) -> Bool {
  @dilutions.size == 3
    and @strength() == @sample.concentration.units
    and @volume.units == pipette.least()
}

// A portion only misses its aim when the bench allows nothing nearer.
pub spec fn Portion.is_nearest(self, pipette: Pipette) -> Bool {
  @is_on_aim(pipette)
    or (@amount() < @aim and @is_drained(pipette))
    or (@amount() > @aim and @is_least(pipette))
}

// Whether it's more than half a click below its aim.
pub spec fn Portion.falls_short(self, pipette: Pipette) -> Bool {
  2 * (@aim - @amount()) > @strength() * pipette.increment.units
}

// Whether it's more than half a click above its aim.
pub spec fn Portion.goes_over(self, pipette: Pipette) -> Bool {
  2 * (@amount() - @aim) > @strength() * pipette.increment.units
}

// All the DNA that the pipette can draw from a sample's own tube.
pub spec fn most_from(sample: Sample, pipette: Pipette) -> Int {
  clicks = sample.stock.units / pipette.increment.units
  sample.concentration.units * 1_000_000 * clicks * pipette.increment.units
}

// Diluting never makes DNA out of nothing, and goes no further than a millionth.
pub spec fn Portion.is_within_reach(self, pipette: Pipette) -> Bool {
  @sample.concentration.units <= @strength() <= @sample.concentration.units * 1_000_000
    and @amount() <= most_from(@sample, pipette)
}

// The mildest dilution that makes `amount` measurable, or failing that the strongest.
fn fold_for(amount: Int, strength: Int, pipette: Pipette) -> Int {
  require amount >= 0 and strength >= strongest_fold
  claim result is 2 | 5 | 10 | 20 | 50 | 100
  claim result == 100 or pipette.clicks_for(amount, strength / result) >= pipette.fewest_clicks()

  folds.first_where(fold => pipette.clicks_for(amount, strength / fold) >= pipette.fewest_clicks())
    else strongest_fold
}

fn dilution(clicks: Int, fold: Int, pipette: Pipette) -> Dilution {
  proved require clicks >= pipette.fewest_clicks() and fold is 2 | 5 | 10 | 20 | 50 | 100
  claim pipette.can_measure(result.aliquot) and pipette.can_measure(result.buffer)
  claim result.aliquot.units == clicks * pipette.increment.units
  claim (result.aliquot + result.buffer).units == result.aliquot.units * fold
  claim every strength: Strength { result.weaken(strength) == strength / fold }

  Dilution { aliquot: pipette.at(clicks), buffer: pipette.at(clicks * (fold - 1)) }
}

// Works out how to put `amount` of a sample in the pool, or as near to it as the bench allows.
pub fn measure_out(sample: Sample, amount: Int, pipette: Pipette) -> Portion {
  proved require amount >= 0 and pipette.can_draw_from(sample.stock)
  claim result.sample == sample and result.aim == amount and result.strength() >= 1
  claim result.is_doable(pipette) and result.is_nearest(pipette)
  claim result.delivers(result.amount()) and result.dilutions.size <= 3
  claim result.is_within_reach(pipette)

  fewest = pipette.fewest_clicks()
  var portion = Portion { sample, aim: amount, dilutions: [], volume: pipette.at(fewest) }
  var strength = strength_of(sample.concentration)
  var clicks_held = pipette.clicks_within(sample.stock)
  while portion.dilutions.size < most_dilutions and pipette.clicks_for(amount, strength) < fewest {
    spec count = portion.dilutions.size

    invariant portion.sample == sample and portion.aim == amount and count <= most_dilutions
    invariant strength == portion.strength() and strength >= 1 and strength % grain(count) == 0
    invariant strength * mixed(portion.dilutions)
      == strength_of(sample.concentration) * carried(portion.dilutions)
    invariant if pipette.clicks_for(amount, strength) < fewest {
      strength == sample.concentration.units * grain(count)
    }

    invariant sample.concentration.units * grain(count)
      <= strength
      <= strength_of(sample.concentration)
    invariant strength * clicks_held * pipette.increment.units <= most_from(sample, pipette)
    invariant clicks_held >= fewest
      and clicks_held * pipette.increment.units <= portion.held_in(count).units
    invariant if count == 0 {
      clicks_held == pipette.clicks_within(sample.stock)
    } else {
      amount <= clicks_held * pipette.increment.units * strength
    }

    invariant portion.dilutions.all(
      it => pipette.can_measure(it.aliquot) and pipette.can_measure(it.buffer)
    )
    invariant every tube in 0..count { portion.drawn_from(tube) <= portion.held_in(tube) }

    // A pipette is least accurate at its minimum, so take twice that if there's enough.
    clicks = min(2 * fewest, clicks_held)
    fold = fold_for(amount, strength, pipette)
    spec before = portion.dilutions
    portion.dilutions.push(dilution(clicks, fold, pipette))
    prove amount <= clicks * pipette.increment.units * strength
    proof diluting_loses_nothing(
      before,
      portion.dilutions,
      strength,
      fold,
      strength_of(sample.concentration),
    )
    strength /= fold
    clicks_held = clicks * fold
  }

  portion.volume = pipette.at(pipette.clicks_for(amount, strength).clamp(fewest, clicks_held))
  portion
}
