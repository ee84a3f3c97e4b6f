import ./pipette { Pipette }
import ./plan { Goal, Plan, Run }
import ./roster { Roster, Sample }
import ./tags { Tag }
import ./units { Boost, Concentration, GenomeSize, Stock, WantedDepth }

pub fn tag(spelling: Str) -> Tag { Tag.parse(spelling) else panic("that isn't a tag") }

// A sample with round numbers, whose name is also its tag.
pub fn plain(name: Str) -> Sample {
  Sample { name, tag: tag(name), concentration: 10, stock: 50, genome: 100, wanted: 10 }
}

pub fn roster_of(samples: [Sample]) -> Roster {
  var roster = Roster()
  for sample in samples { roster.add(sample) }
  roster
}

pub fn plan_of(samples: [Sample]) -> Plan { Plan { roster: roster_of(samples) } }

// Oat, Rye, Pea and Fig, which differ only in their concentrations.
pub fn four_at(concentrations: [Concentration]) -> Plan {
  plan_of(List.filled_by(4, at => Sample {
    name: ["Oat", "Rye", "Pea", "Fig"][at],
    tag: tag("UDI-{at + 1}"),
    concentration: concentrations[at],
    stock: 20,
    genome: 1_000,
    wanted: 10,
  }))
}

// What a generated test enters for one sample.
pub data Entry {
  concentration: Concentration,
  stock: Stock,
  genome: GenomeSize,
  wanted: WantedDepth,
  boost: Boost,
}

pub fn plan_with(entries: [Entry], run: Run, goal: Goal, pipette: Pipette) -> Plan {
  var samples = List<Sample>()
  for at, entry in entries {
    Entry { concentration, stock, genome, wanted, boost } = entry
    samples.push(Sample { ..plain("S{at}"), concentration, stock, genome, wanted, boost })
  }

  Plan { roster: roster_of(samples), run, goal, pipette }
}
