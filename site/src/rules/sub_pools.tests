import ./fixtures { four_at }
import ./plan { Goal, Plan }
import ./recipe { Recipe }
import ./roster { Sample }

fn described(plan: Plan) -> List<Text> {
  sub_pools_of(Recipe.of(plan).portions, plan.pipette).map(tube => {
    samples = tube.portions.map(it => "{it.sample.name} {it.volume}").join(", ")
    "1:{tube.fold}: buffer {tube.buffer}, {samples}, draw {tube.draw}, leave {tube.left_over()}"
  })
}

test "two with the same dilution share a tube, and one alone doesn't" {
  expect described(four_at([400, 250, 125, 10]))
    == ["1:5: buffer 1.70, Oat 1.30, Rye 2.00, draw 1.00, leave 4.00"]
  expect described(four_at([400, 125, 10, 10])) == []
}

test "the mildest comes first, and has no buffer if it needs none" {
  expect described(four_at([400, 250, 200, 125])) == [
    "1:2: buffer 0.00, Pea 1.00, Fig 1.60, draw 1.30, leave 1.30",
    "1:5: buffer 1.70, Oat 1.30, Rye 2.00, draw 1.00, leave 4.00",
  ]
}

test "a sample qualifies only if its own tube holds the volume" {
  var plan = four_at([400, 250, 250, 10])
  plan.roster.update(Sample { ..plan.roster.samples[1], stock: 2 })
  expect described(plan)
    == ["1:5: buffer 1.20, Oat 1.30, Rye 2.00, Pea 2.00, draw 1.30, leave 5.20"]
  plan.roster.update(Sample { ..plan.roster.samples[1], stock: 1.9 })
  expect described(plan) == ["1:5: buffer 1.70, Oat 1.30, Pea 2.00, draw 1.00, leave 4.00"]
}

test "1:1,000 qualifies, and 1:2,000 doesn't" {
  goal = Goal { volume: 20, concentration: 1 }
  expect described(Plan { ..four_at([5_000, 5_000, 10_000, 10_000]), goal })
    == ["1:1000: buffer 998.00, Oat 1.00, Rye 1.00, draw 1.00, leave 999.00"]
}

test "the draw is the first that works, counting up from the pipette's least" {
  (fold, fewest) = (each(2, 5, 10, 1_000), each(1, 3, 10))
  for filled in 2 * fewest..200 {
    var clicks = fewest
    while fold * clicks != filled and fold * clicks - filled < fewest { clicks += 1 }
    expect clicks_to_draw(filled, fold, fewest) == clicks
  }
}
