part of recipe

// Sub-pools change the work, and never the shares.
pub proof fn sub_pools_only_save_work(plan: Plan) {
  claim if Recipe.of(Plan { ..plan, uses_sub_pools: true }) returns on
      and Recipe.of(Plan { ..plan, uses_sub_pools: false }) returns off {
    on.portions == off.portions and on.step_count() <= off.step_count()
  } by {
    spec on = Recipe.of(Plan { ..plan, uses_sub_pools: true })
    spec off = Recipe.of(Plan { ..plan, uses_sub_pools: false })
    filter_all(off.portions, it => is_outside(it, off.sub_pools))
    sub_pools_save_steps(on)
  }
}

// The DNA that depths are predicted from is what the draws and the other samples really bring.
pub proof fn the_pool_gets_what_is_predicted(recipe: Recipe) {
  claim every tube in recipe.sub_pools {
    every it in tube.portions { tube.delivers(it, it.amount()) }
  } by {
    prove recipe.portions.has(it)
    the_draw_has_the_same_dna(tube, it, it.amount())
  }

  claim recipe.portions.sum(it => it.amount())
    == recipe.sub_pools.sum(tube => tube.portions.sum(it => it.amount()))
      + recipe.others.sum(it => it.amount())

  each_goes_in_once(recipe.sub_pools, recipe.portions, it => it.amount())
}

// Each saves at least two, which makes up for any buffer that the pool then needs.
proof fn sub_pools_save_steps(recipe: Recipe) {
  claim recipe.sub_pools.sum(it => it.step_count())
      + 2 * recipe.sub_pools.size
      + recipe.others.sum(it => 2 * it.dilutions.size + 1)
    <= recipe.portions.sum(it => 2 * it.dilutions.size + 1)

  each_goes_in_once(recipe.sub_pools, recipe.portions, it => 2 * it.dilutions.size + 1)
  prove every tube in recipe.sub_pools {
    tube.step_count() + 2 <= tube.portions.sum(it => 2 * it.dilutions.size + 1)
  } by {
    prove every it in tube.portions { it.dilutions.size >= 1 }
  }
}
