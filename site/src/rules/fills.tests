fn shown(volume: Microliters, pipette: Pipette) -> Text { fills_text(fills_of(volume, pipette)) }

test "a step that fits has no fills" {
  expect shown(each(1, 19.9, 20), Pipette { maximum: 20 }) == ""
  expect shown(10_000, Pipette {}) == ""
}

test "a larger one has as many full fills as fit, and then any rest" {
  expect shown(88.4, Pipette { maximum: 20 }) == "4 × 20.00 + 8.40"
  expect shown(10, Pipette { maximum: 5 }) == "2 × 5.00"
  expect shown(21, Pipette { maximum: 20 }) == "20.00 + 1.00"
}

test "a rest that's too little to measure is made up from the last full fill" {
  expect shown(20.1, Pipette { maximum: 20 }) == "19.10 + 1.00"
  expect shown(40.4, Pipette { maximum: 20 }) == "20.00 + 19.40 + 1.00"
  expect shown(80.9, Pipette { maximum: 20 }) == "3 × 20.00 + 19.90 + 1.00"
  expect shown(5.2, Pipette { minimum: 0.25, maximum: 5 }) == "4.90 + 0.30"
}

test "a maximum between two clicks is filled to the lower" {
  expect shown(88.4, Pipette { maximum: 7.55 }) == "11 × 7.50 + 5.90"
  expect shown(15.1, Pipette { maximum: 7.55 }) == "7.50 + 6.60 + 1.00"
  expect shown(5.1, Pipette { increment: 0.3, maximum: 5 }) == "3.90 + 1.20"
}

test "the smallest and largest pipettes can do the largest steps" {
  smallest = Pipette { minimum: 0.01, increment: 0.01, maximum: 0.05 }
  expect shown(10_000.01, smallest) == "200000 × 0.05 + 0.01"
  largest = Pipette { minimum: 50, increment: 10, maximum: 10_000 }
  expect shown(30_010, largest) == "2 × 10000.00 + 9960.00 + 50.00"
}
