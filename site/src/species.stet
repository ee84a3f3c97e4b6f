// Plants that are often sequenced, with the approximate size of one set of their chromosomes.
import text_search
import ./rules/units { GenomeSize }

pub data Species { name: Text, latin: Text, genome: GenomeSize }

const known: List<(Text, Text, GenomeSize)> = [
  ("Apple", "Malus domestica", 740),
  ("Arabidopsis", "Arabidopsis thaliana", 135),
  ("Banana", "Musa acuminata", 520),
  ("Barley", "Hordeum vulgare", 5_100),
  ("Bread wheat", "Triticum aestivum", 16_000),
  ("Cacao", "Theobroma cacao", 430),
  ("Cassava", "Manihot esculenta", 750),
  ("Chickpea", "Cicer arietinum", 740),
  ("Cucumber", "Cucumis sativus", 370),
  ("Duckweed", "Spirodela polyrhiza", 158),
  ("Grapevine", "Vitis vinifera", 490),
  ("Maize", "Zea mays", 2_300),
  ("Norway spruce", "Picea abies", 19_600),
  ("Oilseed rape", "Brassica napus", 1_130),
  ("Onion", "Allium cepa", 16_000),
  ("Pea", "Pisum sativum", 4_450),
  ("Poplar", "Populus trichocarpa", 485),
  ("Potato", "Solanum tuberosum", 840),
  ("Rice", "Oryza sativa", 390),
  ("Sorghum", "Sorghum bicolor", 730),
  ("Soybean", "Glycine max", 1_100),
  ("Sunflower", "Helianthus annuus", 3_600),
  ("Tomato", "Solanum lycopersicum", 900),
  ("Wild strawberry", "Fragaria vesca", 240),
]

pub fn matching(typed: Str) -> List<Species> {
  if typed.is_blank() { return [] }
  known
    .map(((name, latin, genome)) => Species { name, latin, genome })
    .filter(it => text_search.contains("{it.name} {it.latin}", typed.trim()))
}
