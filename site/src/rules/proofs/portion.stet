part of portion

proof fn diluting_loses_nothing(
  before: [Dilution],
  after: [Dilution],
  strength: Int,
  fold: Int,
  undiluted: Int,
) {
  require after.size == before.size + 1 and identical(after[..before.size], before)

  spec last = after[before.size]

  require fold >= 1 and strength / fold * fold == strength
  require last.aliquot.units + last.buffer.units == last.aliquot.units * fold
  require strength * mixed(before) == undiluted * carried(before)

  claim strength / fold * mixed(after) == undiluted * carried(after)

  prove mixed(after) == mixed(before) * (last.aliquot.units * fold)
  prove carried(after) == carried(before) * last.aliquot.units
}

// What a strength is still a multiple of, after so many dilutions.
spec fn grain(dilutions: Int) -> Int {
  match dilutions {
    0 => 1_000_000
    1 => 10_000
    2 => 100
    else => 1
  }
}
