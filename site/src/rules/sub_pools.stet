// Samples that need the same dilution can share one tube for it.
import ./pipette { Pipette }
import ./portion { Dilution, Portion, carried, fold_of, mixed }
import ./units { Microliters }

part proofs/sub_pools

const weakest_fold = 1_000

// The N of the 1:N sub-pool that a portion qualifies for.
pub spec fn qualifies_for(portion: Portion) -> Int? {
  fold = mixed(portion.dilutions) / carried(portion.dilutions)
  if 2 <= fold <= 1_000 and portion.volume <= portion.sample.stock { fold } else { none }
}

fn fold_to_share(portion: Portion) -> Int? {
  claim result == qualifies_for(portion)

  fold = fold_of(portion.dilutions)
  if fold < 2 or fold > weakest_fold or portion.held_in(0) < portion.volume { none } else { fold }
}

// A new tube, which gets `buffer` unless that's 0, and then each portion's volume, undiluted. The
// portions' own dilutions aren't made. `draw` goes into the pool, and is exactly one part in
// `fold`.
pub type SubPool {
  pub readonly fold: Int,
  pub readonly portions: List<Portion>,
  pub readonly buffer: Microliters,
  pub readonly draw: Microliters,
}
  claim @portions.size >= 2 and every it in @portions { qualifies_for(it) == @fold }
  claim @fold >= 2 and @buffer >= 0 and @draw > 0
  claim @buffer.units + @portions.sum(it => it.volume.units) == @fold * @draw.units

pub spec fn SubPool.is_doable(self, pipette: Pipette) -> Bool {
  pipette.can_measure(@draw)
    and (@buffer == 0 or pipette.can_measure(@buffer))
    and @portions.all(it => pipette.can_measure(it.volume))
}

// Whether each smaller draw that the pipette can take would need buffer that it can't.
pub spec fn SubPool.has_least_draw(self, pipette: Pipette) -> Bool {
  every draw: Microliters {
    needed = @fold * draw.units - @portions.sum(it => it.volume.units)
    if pipette.can_measure(draw) and draw < @draw { needed != 0 and needed < pipette.minimum.units }
  }
}

pub fn SubPool.left_over(self) -> Microliters {
  claim result.units == @buffer.units + @portions.sum(it => it.volume.units) - @draw.units
  claim result > 0

  @draw * (@fold - 1)
}

pub fn SubPool.step_count(self) -> Int {
  @portions.size + if @buffer == 0 { 1 } else { 2 }
}

// Whether a draw of so many clicks needs no buffer, or enough to pipette.
spec fn can_fill(clicks: Int, filled: Int, fold: Int, fewest: Int) -> Bool {
  fold * clicks == filled or fold * clicks >= filled + fewest
}

// The clicks to draw from a sub-pool whose samples come to `filled` clicks.
fn clicks_to_draw(filled: Int, fold: Int, fewest: Int) -> Int {
  proved require filled >= 0 and fold >= 2 and fewest >= 1
  claim result >= fewest and can_fill(result, filled, fold, fewest)
  claim every less in fewest..result { not can_fill(less, filled, fold, fewest) }

  needs_no_buffer = filled % fold == 0 and filled / fold >= fewest
  if needs_no_buffer { filled / fold } else { max(fewest, (filled + fewest).ceil_div(fold)) }
}

fn mix(take portions: List<Portion>, fold: Int, pipette: Pipette) -> SubPool {
  proved require portions.size >= 2 and fold >= 2
  proved require every it in portions {
    qualifies_for(it) == fold and pipette.can_measure(it.volume)
  }

  claim result.fold == fold and identical(result.portions, old portions)
  claim result.is_doable(pipette) and result.has_least_draw(pipette)

  filled = pipette.clicks_within(portions.sum(it => it.volume))
  clicks = clicks_to_draw(filled, fold, pipette.fewest_clicks())
  proof volumes_are_whole_clicks(portions, pipette.increment.units)
  prove portions.sum(it => it.volume.units) == filled * pipette.increment.units
  prove every draw: Microliters {
    needed = fold * draw.units - filled * pipette.increment.units
    if pipette.can_measure(draw) and draw.units < clicks * pipette.increment.units {
      needed != 0 and needed < pipette.minimum.units
    }
  } by {
    too_few_clicks(draw, filled, fold, clicks, pipette)
  }

  SubPool { fold, portions, buffer: pipette.at(fold * clicks - filled), draw: pipette.at(clicks) }
}

// Whether the smallest N comes first, and each has just the portions that qualify for it, in order.
pub spec fn are_sorted_into(sub_pools: [SubPool], portions: [Portion]) -> Bool {
  every at, tube in sub_pools {
    identical(tube.portions, portions.filter(it => qualifies_for(it) == tube.fold))
      and every earlier in 0..at { sub_pools[earlier].fold < tube.fold }
  }
}

// Whether there's also a sub-pool for each N that two or more qualify for.
pub spec fn are_grouped(sub_pools: [SubPool], portions: [Portion]) -> Bool {
  are_sorted_into(sub_pools, portions) and every fold in 2..=1_000 {
    portions.count(it => qualifies_for(it) == fold) < 2 or sub_pools.any(it => it.fold == fold)
  }
}

pub fn sub_pools_of(portions: [Portion], pipette: Pipette) -> List<SubPool> {
  proved require every it in portions { pipette.can_measure(it.volume) }
  claim are_grouped(result, portions)
  claim every it in result { it.is_doable(pipette) and it.has_least_draw(pipette) }

  needed = Set.of(portions.filter_map(fold_to_share))
  var sub_pools = List<SubPool>()
  for fold in 2..=weakest_fold {
    invariant are_sorted_into(sub_pools, portions) and every it in sub_pools { it.fold < fold }

    // No N that two qualify for has been passed over.
    invariant every done in 2..fold {
      portions.count(it => qualifies_for(it) == done) < 2 or sub_pools.any(it => it.fold == done)
    }

    prove needed.has(fold) or portions.count(it => qualifies_for(it) == fold) == 0
    if not needed.has(fold) { continue }
    alike = portions.filter(it => fold_to_share(it) == fold)
    prove identical(alike, portions.filter(it => qualifies_for(it) == fold))
    if alike.size >= 2 { sub_pools.push(mix(alike, fold, pipette)) }
  }

  sub_pools
}

pub spec fn is_outside(portion: Portion, sub_pools: [SubPool]) -> Bool {
  every it in sub_pools { qualifies_for(portion) != it.fold }
}

// The portions that keep their own steps.
pub fn outside(portions: [Portion], sub_pools: [SubPool]) -> List<Portion> {
  claim identical(result, portions.filter(it => is_outside(it, sub_pools)))

  portions.filter(portion => sub_pools.all(it => fold_to_share(portion) != it.fold))
}

// Whether the draw takes just this much of a sample's DNA, going only by the volumes.
pub spec fn SubPool.delivers(self, portion: Portion, amount: Int) -> Bool {
  put_in = portion.sample.concentration.units * 1_000_000 * portion.volume.units
  amount * (@buffer.units + @portions.sum(it => it.volume.units)) == put_in * @draw.units
}
