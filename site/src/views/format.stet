// How numbers and samples are shown.
import ../rules/plan { Plan }
import ../rules/units { Depth, Megabases }

// A decimal with its thousands marked, and no zeros at the end.
pub fn tidy<D: Decimal>(number: D) -> Text { number.text().without_trailing_zeros().with_commas() }

// Takes a fraction from 0 to 1.
pub fn percent(fraction: F64) -> Text {
  "{(100.0 * fraction).to_fixed(if fraction < 0.01 { 2 } else { 1 })}%"
}

// Turning by the golden angle keeps neighbors apart, however many samples there are.
pub fn hue_of(id: Int) -> Int { (id * 137 + 15) % 360 }

pub fn times(depth: Depth) -> Text { "{depth.text().with_commas()}×" }

pub fn bases(size: Megabases) -> Text {
  if size < 1_000 {
    "{tidy(size)} Mb"
  } else {
    "{(F64(size) / 1000.0).to_fixed(1).without_trailing_zeros().with_commas()} Gb"
  }
}

pub const most_listed = 5

// Names the first few, and counts the rest.
pub fn listed(names: [Text]) -> Text {
  if names.size > most_listed { return "{names[..4].join(", ")} and {names.size - 4} more" }
  listed_in_full(names)
}

pub fn listed_in_full(names: [Text]) -> Text {
  if names.size < 2 { return names.join("") }
  "{names[..names.size - 1].join(", ")} and {names[names.size - 1]}"
}

pub fn title_of(plan: Plan) -> Text {
  if plan.name.is_blank() { "Untitled pool" } else { plan.name }
}
