// A portion as the steps that are printed, with one for each volume that's moved.
import ./pipette { Pipette }
import ./portion { Portion }
import ./units { Microliters }

// Tube 0 is the sample's own, and its dilutions count from 1.
pub type Vessel = buffer | tube(Size) | pool

pub data Step { volume: Microliters, from: Vessel, into: Vessel }

pub spec fn taken_from(steps: [Step], vessel: Vessel) -> Int {
  steps.sum(step => if step.from == vessel { step.volume.units } else { 0 })
}

spec fn put_into(steps: [Step], vessel: Vessel) -> Int {
  steps.sum(step => if step.into == vessel { step.volume.units } else { 0 })
}

pub fn steps_of(portion: Portion) -> List<Step> {
  spec count = portion.dilutions.size

  // These are the very volumes that depths are predicted from.
  claim result.size == 2 * count + 1
  claim every at, it in portion.dilutions {
    result[2 * at] == Step { volume: it.buffer, from: :buffer, into: :tube(at + 1) }
      and result[2 * at + 1] == Step { volume: it.aliquot, from: :tube(at), into: :tube(at + 1) }
  }

  claim result[2 * count] == Step { volume: portion.volume, from: :tube(count), into: :pool }

  claim taken_from(result, :tube(0)) == portion.drawn_from(0).units

  // Someone who follows them is never asked for the impossible.
  claim every pipette: Pipette {
    if portion.is_doable(pipette) {
      result.all(step => pipette.can_measure(step.volume))
        and taken_from(result, :tube(0)) <= portion.sample.stock.units
        and every tube in 1..=count {
          taken_from(result, :tube(tube)) <= put_into(result, :tube(tube))
        }
    }
  }

  var steps = List<Step>()
  for at, dilution in portion.dilutions {
    invariant every tube: Size {
      taken_from(steps, :tube(tube)) == if tube < at { portion.drawn_from(tube).units } else { 0 }
        and put_into(steps, :tube(tube))
          == if 1 <= tube <= at { portion.held_in(tube).units } else { 0 }
    }

    steps.push(Step { volume: dilution.buffer, from: :buffer, into: :tube(at + 1) })
    steps.push(Step { volume: dilution.aliquot, from: :tube(at), into: :tube(at + 1) })
  }

  steps.push(Step { volume: portion.volume, from: :tube(portion.dilutions.size), into: :pool })
  steps
}
