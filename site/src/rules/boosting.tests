import ./fixtures { plain, plan_of }
import ./forecast { forecast }
import ./units { Concentration, Stock }

fn rice(name: Str, concentration: Concentration, stock: Stock, boost: Boost = 100) -> Sample {
  Sample { ..plain(name), concentration, stock, genome: 390, wanted: 30, boost }
}

// Each sample's volume and depth.
fn outcome(samples: [Sample]) -> List<Text> {
  plan = plan_of(samples)
  recipe = Recipe.of(plan)
  forecasts = forecast(recipe, plan.run)
  List.filled_by(forecasts.size, at => "{recipe.portions[at].volume} {forecasts[at].depth_at(100)}")
}

// The run gives 102 Gb, which is 261.54 times one of these genomes.
test "while no sample runs out, a boost thins the rest" {
  others = [rice("B", 20, 20), rice("C", 20, 20)]
  expect outcome([rice("A", 20, 20)] + others) == ["6.70 87.17", "6.70 87.17", "6.70 87.17"]
  expect outcome([rice("A", 20, 20, boost: 400)] + others)
    == ["13.30 174.79", "3.30 43.37", "3.30 43.37"]
}

test "boosting a sample that has run out can make another that has much deeper" {
  // A and B each give their 7.5 fmol both times, while C goes from 134 to 66.
  others = [rice("B", 0.5, 15), rice("C", 20, 20)]
  expect outcome([rice("A", 0.5, 15)] + others) == ["15.00 13.16", "15.00 13.16", "6.70 235.20"]
  expect outcome([rice("A", 0.5, 15, boost: 400)] + others)
    == ["15.00 24.21", "15.00 24.21", "3.30 213.10"]
}
