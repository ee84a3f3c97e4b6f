import ./plan { Plan }
import ./roster { Roster, Sample }
import ./tags { Tag }

pub fn tag(spelling: Str) -> Tag { Tag.parse(spelling) else panic("that isn't a tag") }

// A sample with round numbers, whose name is also its tag.
pub fn plain(name: Str) -> Sample {
  Sample { name, tag: tag(name), concentration: 10, stock: 50, genome: 100, wanted: 10 }
}

pub fn roster_of(samples: [Sample]) -> Roster {
  var roster = Roster()
  for sample in samples { roster.add(sample) }
  roster
}

pub fn plan_of(samples: [Sample]) -> Plan { Plan { roster: roster_of(samples) } }
