// Everything that the technician enters. All else is worked out from this.
import json { Json }
import ./pipette { Pipette }
import ./roster { Roster, Sample }
import ./units { Concentration, Microliters }

pub type MillionReads = Int where 1 <= it <= 100_000, "Enter from 1 to 100,000 million reads."
pub type ReadLength = Int where 1 <= it <= 100_000, "Enter a length from 1 to 100,000 bases."
pub type Usable = Int where 1 <= it <= 100, "Enter a whole percentage from 1 to 100."
pub type PoolVolume = Microliters where 1 <= it <= 10_000, "Enter a volume from 1 to 10,000 µL."

// A pair of reads counts as one, of twice the length. `usable` is the percentage that's left after
// duplicates, controls and trimming.
pub data Run {
  million_reads: MillionReads = 400,
  read_length: ReadLength = 300,
  usable: Usable = 85,
}

// The usable output, in hundredths of a megabase, as a genome's size is.
pub fn Run.output(self) -> Int {
  spec bases_read = @million_reads * 1_000_000 * @read_length
  spec usable_bases = bases_read * @usable / 100
  claim result * 10_000 == usable_bases

  @million_reads * @read_length * @usable
}

// The pool that's wanted.
pub data Goal { volume: PoolVolume = 100, concentration: Concentration = 4 }

pub data Plan {
  name: Text = "",
  roster: Roster = Roster(),
  run: Run = Run {},
  goal: Goal = Goal {},
  uses_sub_pools: Bool = false,
  pipette: Pipette = Pipette {},
}

pub Plan is Json { is_saved = true }

// The samples that get a share: those in the pool, of which there's enough to pipette.
pub fn Plan.members(self) -> List<Sample> {
  claim result == @roster.samples.filter(it => it.is_pooled and it.stock.units >= @pipette.least())

  @roster.samples.filter(sample => sample.is_pooled and @pipette.can_draw_from(sample.stock))
}
