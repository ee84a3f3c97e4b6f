part of fills

// A maximum changes how a step is done, and never what goes in the pool.
pub proof fn the_maximum_changes_no_volume_or_depth(plan: Plan) {
  spec unlimited = Plan { ..plan, pipette: Pipette { ..plan.pipette, maximum: none } }
  claim if Recipe.of(plan) returns a and Recipe.of(unlimited) returns b {
    a.portions == b.portions
      and a.sub_pools == b.sub_pools
      and a.others == b.others
      and a.buffer == b.buffer
      and forecast(a, plan.run) == forecast(b, plan.run)
  }
}
