// How a run is divided. The machine reads whichever molecules it meets, so a sample's share of the
// reads is its share of the DNA in the pool.
import ./roster { Sample }

// A sample needs as many bases as its genome has, times the depth that's wanted.
pub fn weight(sample: Sample) -> Int {
  claim 1 <= result <= 400_000_000_000_000_000

  sample.genome.units * sample.wanted.units * sample.boost
}

pub fn total_weight(samples: [Sample]) -> i128 {
  claim result == samples.sum(it => it.genome.units * it.wanted.units * it.boost)

  samples.sum(sample => i128(weight(sample)))
}

// The part of `whole` that goes with one weight, out of `total`.
pub fn share_of(whole: Int, own: Int, total: i128) -> Int {
  require whole >= 0 and 1 <= own <= total
  claim 0 <= result <= whole
  claim result * total <= whole * own < (result + 1) * total

  Int(i128(whole) * own / total)
}
