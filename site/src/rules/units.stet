// The quantities that a technician enters. Each is an exact decimal, so what's printed is the very
// number that the rules worked with. The upper limits are far beyond any real bench, and are there
// to keep the arithmetic in range.

pub type Microliters = Decimal(2)
pub type Nanomolar = Decimal(2)
pub type Megabases = Decimal(2)

// How many times each position of a genome gets read.
pub type Depth = Decimal(2)

pub type Stock = Microliters where 0 <= it <= 10_000, "Enter a volume from 0 to 10,000 µL."

pub type Concentration = Nanomolar
  where 0.01 <= it <= 10_000, "Enter a concentration from 0.01 to 10,000 nM."

pub type GenomeSize = Megabases
  where 0.01 <= it <= 1_000_000, "Enter a genome size from 0.01 to 1,000,000 Mb."

pub type WantedDepth = Depth where 0.01 <= it <= 100_000, "Enter a depth from 0.01 to 100,000."

// A percentage of the share that a sample's genome and wanted depth alone would earn it.
pub type Boost = Int where 25 <= it <= 400
