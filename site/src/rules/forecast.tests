import ./fixtures { plain, plan_of }
import ./pipette { Pipette }
import ./plan { Goal, Plan }

// This gives 10 Gb, which is 100 times a plain sample's genome.
const small_run = Run { million_reads: 100, read_length: 200, usable: 50 }

fn forecasts_for(plan: Plan) -> List<Forecast> { forecast(Recipe.of(plan), small_run) }

fn depths(plan: Plan, percent: Yield = 100) -> Text {
  forecasts_for(plan).map(it => "{it.depth_at(percent)}").join(" ")
}

test "depth is a sample's share of the bases, over its genome" {
  plan = plan_of([plain("Oat"), Sample { ..plain("Rye"), genome: 300 }])
  expect depths(plan) == "25.00 25.00"
  expect depths(plan, percent: 60) == "15.00 15.00"
  expect forecasts_for(plan).map(it => it.share()) == [0.25, 0.75]
}

test "depths follow the rounded volumes, and not the shares that were aimed for" {
  // The aim is 1.33 and 2.67 µL. A pipette that clicks by whole microliters gives 1 and 3.
  var plan = plan_of([plain("Oat"), Sample { ..plain("Rye"), wanted: 20 }])
  plan.goal = Goal { volume: 10 }
  plan.pipette = Pipette { increment: 1 }
  expect depths(plan) == "25.00 75.00"
  plan.pipette = Pipette { increment: 0.01 }
  expect depths(plan) == "33.25 66.75"
}

test "a sample that runs out gets less depth, and the others get more" {
  expect depths(plan_of([plain("Oat"), Sample { ..plain("Rye"), stock: 5 }])) == "80.00 20.00"
}

test "the lowest yield is the first that reaches the wanted depth" {
  plan = plan_of([Sample { ..plain("Oat"), wanted: 41.5 }])
  expect forecasts_for(plan)[0].lowest_yield() == 42
  expect forecasts_for(plan_of([Sample { ..plain("Oat"), wanted: 121 }]))[0].lowest_yield() is none
}
