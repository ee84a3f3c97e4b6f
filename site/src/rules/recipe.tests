import ./fixtures { four_at, plain, plan_of, tag }

// Unless a test says otherwise, the pool is 100 µL at 4 nM, which takes 40 µL of plain samples.
fn volumes(recipe: Recipe) -> Text {
  recipe.portions.map(it => "{it.sample.name} {it.volume}, ").join("") + "buffer {recipe.buffer}"
}

fn volumes_for(samples: [Sample]) -> Text { volumes(Recipe.of(plan_of(samples))) }

test "shares go by genome size times depth times boost" {
  expect volumes_for([
    plain("Oat"),
    Sample { ..plain("Rye"), genome: 200 },
    Sample { ..plain("Pea"), wanted: 30 },
    Sample { ..plain("Fig"), boost: 400 },
  ]) == "Oat 4.00, Rye 8.00, Pea 12.00, Fig 16.00, buffer 60.00"
}

test "a stronger sample gives less liquid for the same share" {
  recipe = Recipe.of(plan_of([plain("Oat"), Sample { ..plain("Rye"), concentration: 40 }]))
  expect volumes(recipe) == "Oat 20.00, Rye 5.00, buffer 75.00"
  expect recipe.volume() == 100 and recipe.concentration() == 4
}

test "a sample that's left out, or too scarce to pipette, leaves its share to the rest" {
  expect volumes_for([
    plain("Oat"),
    Sample { ..plain("Rye"), is_pooled: false },
    Sample { ..plain("Pea"), stock: 0.9 },
    Sample { ..plain("Fig"), tag: tag("oat") },
  ]) == "Oat 40.00, buffer 60.00"
}

test "when a sample runs out, the pool is smaller and keeps its concentration" {
  recipe = Recipe.of(plan_of([plain("Oat"), Sample { ..plain("Rye"), stock: 4 }]))
  expect volumes(recipe) == "Oat 20.00, Rye 4.00, buffer 36.00"
  expect recipe.volume() == 60 and recipe.concentration() == 4
}

test "weak samples get no buffer, and the pool's real concentration is given" {
  recipe = Recipe.of(plan_of([Sample { ..plain("Oat"), concentration: 2.5, stock: 500 }]))
  expect volumes(recipe) == "Oat 160.00, buffer 0.00"
  expect recipe.concentration() == 2.5
}

test "buffer that's below the pipette's minimum is left out" {
  expect volumes_for([Sample { ..plain("Oat"), concentration: 4.02, stock: 500 }])
    == "Oat 99.50, buffer 0.00"
}

test "buffer is rounded once, to the nearest click" {
  // 57.14 µL at 7 nM makes 99.995 µL at 4 nM, so it needs 42.855 µL.
  var plan = plan_of([Sample { ..plain("Oat"), concentration: 7, stock: 500 }])
  plan.pipette = Pipette { increment: 0.01 }
  expect volumes(Recipe.of(plan)) == "Oat 57.14, buffer 42.86"
}

test "an empty pool has nothing to pipette" {
  recipe = Recipe.of(plan_of([]))
  expect recipe.volume() == 0 and recipe.concentration() == 0
}

test "with sub-pools, the buffer is for the liquid that really goes in" {
  plan = four_at([400, 250, 125, 10])
  (off, on) = (Recipe.of(plan), Recipe.of(Plan { ..plan, uses_sub_pools: true }))
  expect (off.buffer, off.step_count(), off.extra_tubes()) == (86.1, 11, 3)
  expect (on.buffer, on.step_count(), on.extra_tubes()) == (88.4, 9, 2)
  expect on.volume() == 101 and on.concentration() == 4
  expect on.portions == off.portions and on.others.map(it => it.sample.name) == ["Pea", "Fig"]
}
