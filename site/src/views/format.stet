// How numbers and samples are shown.

// A decimal with its thousands marked, and no zeros at the end.
pub fn tidy<D: Decimal>(number: D) -> Text { number.text().without_trailing_zeros().with_commas() }

// Takes a fraction from 0 to 1.
pub fn percent(fraction: F64) -> Text {
  "{(100.0 * fraction).to_fixed(if fraction < 0.01 { 2 } else { 1 })}%"
}

// Turning by the golden angle keeps neighbors apart, however many samples there are.
pub fn hue_of(id: Int) -> Int { (id * 137 + 15) % 360 }
