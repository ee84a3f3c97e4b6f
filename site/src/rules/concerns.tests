import ./fixtures { plain, plan_of }
import ./forecast { forecast }
import ./units { Concentration }

fn concerns_for(plan: Plan) -> List<Concern> {
  recipe = Recipe.of(plan)
  concerns_of(plan, recipe, forecast(recipe, plan.run))
}

fn expect_concerns(plan: Plan, expected: List<Concern>) { expect concerns_for(plan) == expected }

test "the smaller pool goes by the sample that's shortest" {
  // A pool of 100 µL needs 20 µL of each.
  var plan = plan_of([Sample { ..plain("Oat"), stock: 15 }, Sample { ..plain("Rye"), stock: 7.15 }])
  expect_concerns(plan, [:runs_out(["Oat", "Rye"], 35)])
  plan.goal.volume = 35
  expect_concerns(plan, [])
}

test "no pool is offered if even 1 µL would be too much" {
  var plan = plan_of([Sample { ..plain("Oat"), concentration: 4, stock: 1 }])
  expect_concerns(plan, [:runs_out(["Oat"], 1)])
  plan.goal.concentration = 4.1
  expect_concerns(plan, [:runs_out(["Oat"], none)])
}

test "if the smaller pool makes another sample too strong, that's said" {
  tiny = Sample { ..plain("Rye"), concentration: 10_000, genome: 0.01 }
  var plan = plan_of([Sample { ..plain("Oat"), stock: 4 }, tiny])
  expect concerns_for(plan)[0] == :runs_out(["Oat"], 10)
  plan.goal.volume = 10
  expect_concerns(plan, [:too_strong(["Rye"])])
}

fn alone_at(concentration: Concentration) -> Plan {
  plan_of([Sample { ..plain("Oat"), concentration, stock: 500 }])
}

test "a pool's concentration can be 5% off, either way, without a warning" {
  remedies = Remedies { sub_pools: false, larger_pool: true }
  expect_concerns(alone_at(3.8), [])
  expect_concerns(alone_at(3.79), [:off_concentration(3.79, remedies)])

  // This pipette can't add the few microliters of buffer that they need.
  pipette = Pipette { minimum: 10 }
  expect_concerns(Plan { ..alone_at(4.2), pipette }, [])
  expect_concerns(Plan { ..alone_at(4.21), pipette }, [:off_concentration(4.21, remedies)])
}

test "a sample is only short below its wanted depth" {
  // The run gives 1,020 times a plain sample's genome.
  expect_concerns(plan_of([Sample { ..plain("Oat"), wanted: 1_020 }]), [])
  expect_concerns(plan_of([Sample { ..plain("Oat"), wanted: 1_020.01 }]), [:too_shallow(["Oat"])])
}

fn in_wells(wells: [Text]) -> Plan {
  plan_of(List.filled_by(wells.size, at => Sample { ..plain("S{at}"), well: wells[at] }))
}

test "wells are the same whatever their case and spaces, and blank ones never are" {
  expect_concerns(in_wells(["", "", " ", "\u{a0}", "B07", "P2-B07", "B7"]), [])
  expect_concerns(in_wells(["A01", "Ö2", "C03", "a 01", "ö\u{a0}2", "A 0 1"]), [
    :same_wells(["S0 (A01)", "S3 (a 01)", "S5 (A 0 1)", "S1 (Ö2)", "S4 (ö\u{a0}2)"]),
  ])
}

test "a sample that's left out shares a well with none" {
  var plan = in_wells(["A01", "A01"])
  plan.roster.update(Sample { ..plan.roster.samples[each(0, 1)], is_pooled: false })
  expect_concerns(plan, [])
}
