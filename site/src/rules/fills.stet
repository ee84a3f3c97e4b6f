// How to pipette a step that's larger than the pipette.
import ./forecast { forecast }
import ./pipette { Pipette }
import ./plan { Plan }
import ./recipe { Recipe }
import ./units { Microliters }

part proofs/fills

// `count` fills, each of the same `volume`.
pub data Fills { count: Int, volume: Microliters }

// Whether a step can be done as it's shown. One that fits has no fills. Another's add up to it,
// and the pipette can hold and measure each. They come largest first, with equal ones together.
pub spec fn are_fills_for(fills: [Fills], volume: Microliters, pipette: Pipette) -> Bool {
  if pipette.maximum is some(most) and volume > most {
    fills.sum(it => it.count * it.volume.units) == volume.units
      and fills.all(it => it.count >= 1 and it.volume <= most and pipette.can_measure(it.volume))
      and every at in 1..fills.size { fills[at].volume < fills[at - 1].volume }
  } else {
    fills.is_empty()
  }
}

// Whether there are as many full fills as fit, and then the rest. If that's too little to measure,
// there's one full fill fewer, and the last is the least that can be measured.
spec fn are_fullest(
  fills: [Fills],
  volume: Microliters,
  most: Microliters,
  pipette: Pipette,
) -> Bool {
  full = most.units - most.units % pipette.increment.units
  (fit, rest) = (volume.units / full, volume.units % full)
  full_count = fills.sum(it => if it.volume.units == full { it.count } else { 0 })
  fills.sum(it => it.count) == (if rest == 0 { fit } else { fit + 1 })
    and if 0 < rest < pipette.minimum.units {
      full_count == fit - 1 and fills.last() is some(last) and last.volume.units == pipette.least()
    } else {
      full_count == fit
    }
}

pub fn fills_of(volume: Microliters, pipette: Pipette) -> List<Fills> {
  claim if pipette.can_measure(volume) { are_fills_for(result, volume, pipette) }
  claim if pipette.can_measure(volume) and pipette.maximum is some(limit) and volume > limit {
    are_fullest(result, volume, limit, pipette)
  }

  most = pipette.maximum else return []
  if volume <= most { return [] }

  // The maximum may fall between two clicks, and then it's the lower one that counts.
  full = pipette.at(pipette.clicks_within(most))
  count = volume.units / full.units
  rest = volume - full * count
  if rest == 0 { return [Fills { count, volume: full }] }
  if rest >= pipette.minimum {
    return [Fills { count, volume: full }, Fills { count: 1, volume: rest }]
  }

  // The rest is too little to measure, so the last full fill gives up what it lacks.
  least = pipette.at(pipette.fewest_clicks())
  last_two: List<Fills> = [
    Fills { count: 1, volume: full + rest - least },
    Fills { count: 1, volume: least },
  ]
  if count == 1 { last_two } else { [Fills { count: count - 1, volume: full }] + last_two }
}

// As in "4 × 20.00 + 8.40".
pub fn fills_text(fills: [Fills]) -> Text {
  fills
    .map(it => if it.count == 1 { "{it.volume}" } else { "{it.count} × {it.volume}" })
    .join(" + ")
}
