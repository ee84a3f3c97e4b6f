import ./fixtures { Entry, plan_with }
import ./forecast { forecast }
import ./plan { Goal, Plan, Run }
import ./recipe { Recipe }
import ./units { Concentration, Stock }

// A plain model of the bench, in floats. It follows the steps as a technician would, and returns
// the femtomoles that reach the pool.
fn follow(steps: [Step], plan: Plan, concentration: Concentration, stock: Stock) -> F64 {
  var liquid = [F64(stock), 0.0, 0.0, 0.0]
  var dna = [F64(stock) * F64(concentration), 0.0, 0.0, 0.0]
  var pooled = 0.0
  for step in steps {
    expect step.volume >= plan.pipette.minimum
    volume = F64(step.volume)
    var moved = 0.0
    if step.from is :tube(from) {
      expect volume <= liquid[from] + 1e-9
      moved = dna[from] * volume / liquid[from]
      liquid[from] -= volume
      dna[from] -= moved
    }

    if step.into is :tube(into) {
      liquid[into] += volume
      dna[into] += moved
    } else {
      pooled += moved
    }
  }

  pooled
}

fn expect_depths_follow_steps(plan: Plan) {
  recipe = Recipe.of(plan)
  pooled =
    recipe.portions.map(it => follow(steps_of(it), plan, it.sample.concentration, it.sample.stock))
  megabases = F64(plan.run.million_reads * plan.run.read_length) * F64(plan.run.usable) / 100.0
  for at, it in forecast(recipe, plan.run) {
    depth = megabases * pooled[at] / pooled.sum() / F64(it.sample.genome)
    expect depth * (1.0 - 1e-9) - 0.01 < F64(it.depth_at(100)) <= depth * (1.0 + 1e-9)
  }

  if not pooled.is_empty() {
    expect F64(recipe.concentration()).is_near(pooled.sum() / F64(recipe.volume()), 0.00501)
  }
}

test "following the steps gives the predicted depths" (
  entries: List<Entry>,
  run: Run,
  goal: Goal,
  pipette: Pipette,
) {
  expect_depths_follow_steps(plan_with(entries, run, goal, pipette))
}

test "so it does at the ends of every range" {
  largest = Entry {
    concentration: each(0.01, 10_000),
    stock: 10_000,
    genome: 1_000_000,
    wanted: 100_000,
    boost: 400,
  }

  smallest = Entry { concentration: 10_000, stock: 60, genome: 0.01, wanted: 0.01, boost: 25 }
  run = Run { million_reads: 100_000, read_length: 100_000, usable: 100 }
  goal = Goal { volume: each(1, 10_000), concentration: each(0.01, 10_000) }
  pipette = Pipette { minimum: each(0.01, 50), increment: each(0.01, 9.99) }
  expect_depths_follow_steps(plan_with(List.filled(20, largest) + [smallest], run, goal, pipette))
}
