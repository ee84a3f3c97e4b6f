part of boosting

proof fn aims_add_up(portions: [Portion], members: [Sample], whole: Int, total: Int) {
  require portions.size == members.size
  require every at, it in portions {
    it.aim * total <= whole * weight(members[at]) < (it.aim + 1) * total
  }

  claim portions.sum(it => it.aim) * total
    <= whole * members.sum(weight)
    <= portions.sum(it => it.aim + 1) * total

  if portions.size > 0 {
    aims_add_up(portions[..portions.size - 1], members[..members.size - 1], whole, total)
  }
}

proof fn misses_add_up(portions: [Portion], pipette: Pipette) {
  require every it in portions { it.is_nearest(pipette) }

  spec dna = portions.sum(it => it.amount())
  claim 2 * (portions.sum(it => it.aim + 1) - dna) <= rounding_in(portions, pipette)
    or portions.any(it => it.falls_short(pipette))
  claim 2 * (dna - portions.sum(it => it.aim)) <= rounding_in(portions, pipette)
    or portions.any(it => it.is_least(pipette))

  if portions.size > 0 { misses_add_up(portions[..portions.size - 1], pipette) }
}

spec fn takes_part(sample: Sample, least: Int) -> Bool {
  sample.is_pooled and sample.stock.units >= least
}

proof fn only_that_member_changes(samples: [Sample], at: Size, changed: Sample, least: Int) {
  require at < samples.size and takes_part(changed, least) == takes_part(samples[at], least)

  spec members = samples.filter(it => takes_part(it, least))
  spec place = samples[..at].filter(it => takes_part(it, least)).size
  spec now = samples.with_item_at(at, changed).filter(it => takes_part(it, least))
  claim if takes_part(changed, least) {
    place < members.size
      and identical(members[place], samples[at])
      and identical(now, members.with_item_at(place, changed))
  } else {
    identical(now, members)
  }

  prove identical(samples, samples[..at] + [samples[at]] + samples[at + 1..])
  prove identical(samples.with_item_at(at, changed), samples[..at] + [changed] + samples[at + 1..])
}

proof fn heavier_thins_the_rest(
  before: Recipe,
  after: Recipe,
  lows: [Sample],
  highs: [Sample],
  whole: Int,
  place: Size,
) {
  require place < lows.size
    and highs.size == lows.size
    and identical(highs, lows.with_item_at(place, highs[place]))
  require weight(highs[place]) > weight(lows[place])
    and whole >= 0
    and after.pipette == before.pipette
  require is_divided(before, lows, whole) and is_divided(after, highs, whole)
  claim thins_the_rest(before, after, highs[place])

  spec extra = weight(highs[place]) - weight(lows[place])
  prove highs.sum(weight) == lows.sum(weight) + extra
  prove lows.sum(weight) >= weight(lows[place])
  prove after.portions[place].aim >= before.portions[place].aim
  prove every at, was in before.portions {
    if at != place {
      after.portions[at].aim <= was.aim
        and gains_only_by_rounding(was, after.portions[at], before.pipette)
    }
  } by {
    a_lower_aim_gives_no_more(was, after.portions[at], before.pipette)
  }
}

proof fn a_lower_aim_gives_no_more(before: Portion, after: Portion, pipette: Pipette) {
  require before.sample == after.sample and after.aim <= before.aim
  require before.is_doable(pipette)
    and before.is_nearest(pipette)
    and before.is_within_reach(pipette)
  require after.is_nearest(pipette) and after.is_within_reach(pipette)
  claim gains_only_by_rounding(before, after, pipette)
}
