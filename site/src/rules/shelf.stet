// The saved pools. Each is a whole plan, and is known by its name.
import json { Json }
import unicode
import ./plan { Plan }

pub data Shelf { plans: List<Plan> = [] }
pub Shelf is Json { is_saved = true }

pub fn Shelf.position_of(self, name: Str) -> Size? {
  wanted = unicode.name_key(name)
  @plans.find_where(plan => unicode.name_key(plan.name) == wanted)
}

// It takes the place of any that has the same name.
pub fn Shelf.save(edit self, plan: Plan) {
  if @position_of(plan.name) is some(at) { @plans[at] = plan } else { @plans.push(plan) }
}

// Returns the plan and the place that it had.
pub fn Shelf.remove(edit self, name: Str) -> (Size, Plan)? {
  at = try @position_of(name)
  (at, @plans.remove(at))
}

// Puts back a plan that was removed. If another has taken its name since, both are kept.
pub fn Shelf.restore(edit self, at: Size, take plan: Plan) {
  while @position_of(plan.name) is not none { plan.name += " (restored)" }
  @plans.insert(min(at, @plans.size), plan)
}

test "a name that differs only in case is the same pool, and restoring never replaces one" {
  var shelf = Shelf {}
  for name in ["May", "June", "MAY"] { shelf.save(Plan { name }) }
  expect shelf.plans.map(plan => plan.name) == ["MAY", "June"]

  (at, removed) = shelf.remove("may") else panic("it was saved")
  shelf.save(Plan { name: "May" })
  shelf.restore(at, removed)
  expect shelf.plans.map(plan => plan.name) == ["MAY (restored)", "June", "May"]
}
