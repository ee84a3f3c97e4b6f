part of sub_pools

// Whatever is added up, no portion is missed, and none is counted twice.
pub proof fn each_goes_in_once(sub_pools: [SubPool], portions: [Portion], f: fn(Portion) -> Int) {
  require are_sorted_into(sub_pools, portions)
  claim portions.sum(f)
    == sub_pools.sum(tube => tube.portions.sum(f))
      + portions.filter(it => is_outside(it, sub_pools)).sum(f)

  if sub_pools.size > 0 {
    each_goes_in_once(sub_pools[..sub_pools.size - 1], portions, f)
    the_last_takes_its_own(sub_pools, portions, f)
  } else {
    filter_all(portions, it => is_outside(it, sub_pools))
  }
}

// A sub-pool gives the pool as much of a sample as its own dilutions would have.
pub proof fn the_draw_has_the_same_dna(tube: SubPool, portion: Portion, amount: Int) {
  require qualifies_for(portion) == tube.fold and portion.delivers(amount)
  claim tube.delivers(portion, amount)

  folds_are_whole(portion.dilutions)
  prove amount * tube.fold == portion.sample.concentration.units * 1_000_000 * portion.volume.units
}

proof fn volumes_are_whole_clicks(portions: [Portion], increment: Int) {
  require increment >= 1 and every it in portions { it.volume.units % increment == 0 }
  claim portions.sum(it => it.volume.units)
    == increment * portions.sum(it => it.volume.units / increment)
}

proof fn too_few_clicks(draw: Microliters, filled: Int, fold: Int, clicks: Int, pipette: Pipette) {
  spec increment = pipette.increment.units
  spec fewest = pipette.fewest_clicks()

  require every less in fewest..clicks { not can_fill(less, filled, fold, fewest) }

  spec needed = fold * draw.units - filled * increment
  claim if pipette.can_measure(draw) and draw.units < clicks * increment {
    needed != 0 and needed < pipette.minimum.units
  } by {
    spec less = draw.units / increment
    prove not can_fill(less, filled, fold, fewest)
  }
}

proof fn folds_are_whole(dilutions: [Dilution]) {
  claim mixed(dilutions) == whole_fold(dilutions) * carried(dilutions)

  if dilutions.size > 0 { folds_are_whole(dilutions[..dilutions.size - 1]) }
}

spec fn whole_fold(dilutions: [Dilution]) -> Int {
  last = dilutions.last() else return 1
  whole_fold(dilutions[..dilutions.size - 1]) * (last.buffer.units / last.aliquot.units + 1)
}

proof fn the_last_takes_its_own(sub_pools: [SubPool], portions: [Portion], f: fn(Portion) -> Int) {
  require sub_pools.size > 0

  spec earlier = sub_pools[..sub_pools.size - 1]
  spec fold = sub_pools[sub_pools.size - 1].fold

  require every it in earlier { it.fold < fold }

  claim portions.filter(it => is_outside(it, earlier)).sum(f)
    == portions.filter(it => is_outside(it, sub_pools)).sum(f)
      + portions.filter(it => qualifies_for(it) == fold).sum(f)

  if portions.last() is some(last) {
    the_last_takes_its_own(sub_pools, portions[..portions.size - 1], f)
    prove is_outside(last, sub_pools) == (is_outside(last, earlier) and qualifies_for(last) != fold)
  }
}
