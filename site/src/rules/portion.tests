import ./fixtures { plain }
import ./units { Stock }

// The amount of DNA that's in so many thousandths of a microliter of a plain sample.
fn nanoliters(count: Int) -> Int { strength_of(10) * count / 10 }

fn measured(count: Int, stock: Stock = 50, pipette: Pipette = Pipette {}) -> Text {
  sample = Sample { ..plain("Oat"), stock }
  if not pipette.can_draw_from(sample.stock) { return "too little" }
  portion = measure_out(sample, nanoliters(count).abs(), pipette)
  portion.dilutions.map(it => "{it.aliquot} + {it.buffer}, ").join("") + "{portion.volume}"
}

test "a volume is rounded to the nearest click" {
  expect measured(2_340) == "2.30"
  expect measured(2_360) == "2.40"
  expect measured(2_360, pipette: Pipette { increment: 0.5 }) == "2.50"
}

test "a volume that rounds up to the minimum needs no dilution" {
  expect measured(950) == "1.00"
  expect measured(949) == "2.00 + 2.00, 1.90"
}

test "a tiny volume gets the mildest dilution that makes it measurable" {
  expect measured(300) == "2.00 + 8.00, 1.50"
  expect measured(120) == "2.00 + 18.00, 1.20"
  expect measured(11) == "2.00 + 198.00, 1.10"
}

test "a tinier one gets a series" {
  expect measured(3) == "2.00 + 198.00, 2.00 + 8.00, 1.50"
  expect measured(0) == "2.00 + 198.00, 2.00 + 198.00, 2.00 + 198.00, 1.00"
}

test "a sample gives no more than it has, even to a dilution" {
  expect measured(9_000, stock: 4.27) == "4.20"
  expect measured(300, stock: 1.25) == "1.20 + 4.80, 1.50"
  expect measured(300, stock: 0.99) == "too little"
}

test "a minimum that falls between two clicks is rounded up" {
  pipette = Pipette { minimum: 0.25, increment: 0.1 }
  expect measured(240, pipette: pipette) == "0.60 + 0.60, 0.50"
  expect measured(240, stock: 0.28, pipette: pipette) == "too little"
}
