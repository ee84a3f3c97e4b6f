// What a first visit shows. The samples are invented, and chosen to need a few dilutions and to
// have one tag in common.
import ./rules/plan { Plan }
import ./rules/roster { Roster, Sample }
import ./rules/shelf { Shelf }
import ./rules/tags { Tag }
import ./rules/units { Concentration, GenomeSize, Stock, WantedDepth }

const rows: List<(Text, Text, Concentration, Stock, GenomeSize, WantedDepth)> = [
  ("Arabidopsis", "ATTACTCG", 62.4, 25, 135, 30),
  ("Rice", "TCCGGAGA", 18.7, 30, 390, 30),
  ("Tomato", "CGCTCATT", 9.35, 30, 900, 15),
  ("Wild strawberry", "GAGATTCC", 41.2, 20, 240, 30),
  ("Maize", "ATTCAGAA", 12.6, 40, 2_300, 5),
  ("Bread wheat", "GAATTCGT", 7.85, 35, 16_000, 1),
  ("Herbarium moss", "CTGAAGCT", 2.15, 18, 480, 10),
  ("Duckweed", "TAATGCGC", 148, 22, 158, 20),
  ("Cassava", "CGGCTATG", 15.3, 28, 750, 10),
  ("Barley", "ATTCAGAA", 11.1, 30, 5_100, 2),
]

pub fn plan() -> Plan {
  var roster = Roster()
  for (name, spelling, concentration, stock, genome, wanted) in rows {
    tag = Tag.parse(spelling) else panic("the example's tags are valid")
    roster.add(Sample { name, tag, concentration, stock, genome, wanted })
  }

  Plan { name: "Example survey", roster }
}

// Two other ways to pool the same samples, so that there's something to compare.
pub fn shelf() -> Shelf {
  var rare_first = Plan { ..plan(), name: "Rare plants first" }
  var without_wheat = Plan { ..plan(), name: "Wheat waits" }
  for sample in plan().roster.samples {
    if sample.name is "Herbarium moss" | "Wild strawberry" | "Duckweed" {
      rare_first.roster.update(Sample { ..sample, boost: 200 })
    }

    if sample.name == "Bread wheat" {
      without_wheat.roster.update(Sample { ..sample, is_pooled: false })
    }
  }

  var examples = Shelf()
  examples.save(rare_first)
  examples.save(without_wheat)
  examples
}
