// What a pipette can measure.
import ./units { Microliters }

pub type Minimum = Microliters where 0.01 <= it <= 50, "Enter a minimum from 0.01 to 50 µL."
pub type Increment = Microliters where 0.01 <= it <= 10, "Enter an increment from 0.01 to 10 µL."

pub type Maximum = Microliters
  where 0 < it <= 10_000, "Enter a maximum above 0 and up to 10,000 µL, or leave it blank."

// `increment` is the finest change that its dial shows. `maximum` is the most that it holds at
// once, and limits only a fill, never a step.
pub data Pipette { minimum: Minimum = 1, increment: Increment = 0.1, maximum: Maximum? = none }
  where has_range(minimum, increment, maximum)

pub const range_rule =
  "The maximum has to be at least five times the minimum, and five times the increment."

fn has_range(minimum: Minimum, increment: Increment, maximum: Maximum?) -> Bool {
  claim result
    == (if maximum is some(it) {
      it.units >= 5 * max(minimum.units, increment.units)
    } else {
      true
    })

  most = maximum else return true
  most >= minimum * 5 and most >= increment * 5
}

// An entry in one of the pipette's fields.
pub type Setting = minimum(Minimum) | increment(Increment) | maximum(Maximum?)

// It's none if the setting would break `range_rule`.
pub fn Pipette.given(self, setting: Setting) -> Pipette? {
  (minimum, increment, maximum) = match setting {
    :minimum(it) => (it, @increment, @maximum)
    :increment(it) => (@minimum, it, @maximum)
    :maximum(it) => (@minimum, @increment, it)
  }

  if not has_range(minimum, increment, maximum) { return none }
  Pipette { minimum, increment, maximum }
}

pub spec fn Pipette.can_measure(self, volume: Microliters) -> Bool {
  volume >= @minimum and volume.units % @increment.units == 0
}

// The least that it can measure, in hundredths of a microliter.
pub spec fn Pipette.least(self) -> Int {
  claim result >= @minimum.units and result % @increment.units == 0
  claim every volume: Microliters {
    if @can_measure(volume) { result <= volume.units }
  }

  @minimum.units.ceil_div(@increment.units) * @increment.units
}

// The volume at so many clicks of the dial.
pub fn Pipette.at(self, clicks: Int) -> Microliters {
  claim result.units == clicks * @increment.units
  claim if clicks >= @fewest_clicks() { @can_measure(result) }

  @increment * clicks
}

// The minimum may fall between two clicks, and then it's the higher one that counts.
pub fn Pipette.fewest_clicks(self) -> Int {
  claim result >= 1 and result * @increment.units >= @minimum.units
  claim (result - 1) * @increment.units < @minimum.units
  claim result * @increment.units == @least()

  @minimum.units.ceil_div(@increment.units)
}

pub fn Pipette.clicks_within(self, volume: Microliters) -> Int {
  claim result * @increment.units <= volume.units < (result + 1) * @increment.units

  volume.units.floor_div(@increment.units)
}

// Whether there's enough in a tube to take anything from it.
pub fn Pipette.can_draw_from(self, held: Microliters) -> Bool {
  claim result == (held.units >= @least())
  claim if result { held >= @minimum }
  claim every volume: Microliters {
    if @can_measure(volume) and volume <= held { result }
  }

  @clicks_within(held) >= @fewest_clicks()
}

// The setting that comes nearest to moving `amount` of a liquid, even if that's below the minimum.
pub fn Pipette.clicks_for(self, amount: Int, strength: Int) -> Int {
  require amount >= 0 and strength >= 1
  spec per_click = strength * @increment.units
  claim -per_click <= 2 * (result * per_click - amount) <= per_click

  each_click = strength * @increment.units
  (amount + each_click / 2) / each_click
}
