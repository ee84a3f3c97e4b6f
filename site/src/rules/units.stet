// The quantities that a technician enters. Each is an exact decimal, so what's printed is the very
// number that the rules worked with. The upper limits are far beyond any real bench, and are there
// to keep the arithmetic in range.

pub type Microliters = Decimal(2)
pub type Nanomolar = Decimal(2)
pub type Megabases = Decimal(2)

// How many times each position of a genome gets read.
pub type Depth = Decimal(2)

pub type Stock = Microliters where 0 <= it <= 10_000, "Enter a volume from 0 to 10,000 µL."

pub type Concentration = Nanomolar
  where 0.01 <= it <= 10_000, "Enter a concentration from 0.01 to 10,000 nM."

pub type GenomeSize = Megabases
  where 0.01 <= it <= 1_000_000, "Enter a genome size from 0.01 to 1,000,000 Mb."

pub type WantedDepth = Depth where 0.01 <= it <= 100_000, "Enter a depth from 0.01 to 100,000."

// A percentage of the share that a sample's genome and wanted depth alone would earn it.
pub type Boost = Int where 25 <= it <= 400, "Enter a boost from 25 to 400%."

// The mass of one base pair, in grams per mole.
const base_pair_mass = 660.0

pub const molarity_rule = "The concentration has to come to between 0.01 and 10,000 nM."

// Converts a fluorometer's reading, given the fragments' average length in base pairs.
pub fn molarity(nanograms_per_microliter: F64, length: F64) -> Concentration? {
  if length <= 0.0 { return none }
  nanomolar = nanograms_per_microliter * 1_000_000.0 / (base_pair_mass * length)
  Concentration.of(try Nanomolar.from_float(nanomolar, :half_up))
}

expect molarity(3.3, 500.0) == 10 and molarity(1.0, 350.0) == 4.33
expect molarity(3.3, 0.0) is none and molarity(-3.3, -500.0) is none
