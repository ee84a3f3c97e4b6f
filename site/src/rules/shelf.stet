// The saved pools. Each is a whole plan, and is known by its name.
import json { Json, RawJson }
import unicode
import ./plan { Plan }

// `unreadable` has the pools that couldn't be read, just as they were stored.
pub type Shelf { pub readonly plans: List<Plan> = [], pub readonly unreadable: List<RawJson> = [] }
  claim every method except [discard] { identical(@unreadable, old @unreadable) }

pub Shelf is Json { is_saved = true }

pub fn Shelf.new() -> Shelf { Shelf {} }

// What `read_shelf` and `write_shelf` store. Each pool is read by itself, so none can spoil
// another.
data Stored { plans: List<RawJson> }
Stored is Json

// Text that isn't even a list of pools counts as one, and is kept as a string.
fn pools_in(text: Str) -> List<RawJson> {
  if json.try_decode<Stored>(text) is some(stored) { stored.plans } else { [json.encode_raw(text)] }
}

// A pool was saved as part of a Shelf, so it's read as a shelf that has nothing else.
fn plan_in(pool: RawJson) -> Plan? {
  alone = try json.try_decode<Shelf>(json.encode(Stored { plans: [pool] }))
  alone.plans.first()
}

spec fn nameless(plan: Plan) -> Plan { Plan { ..plan, name: "" } }

// It's never none. A pool is renamed if an earlier one has its name.
pub fn read_shelf(text: Str) -> Shelf? {
  claim result is some(shelf)
    and shelf.plans.map(nameless) == pools_in(text).filter_map(plan_in).map(nameless)
    and identical(shelf.unreadable, pools_in(text).filter(it => plan_in(it) is none))

  pools = pools_in(text)
  var shelf = Shelf {}
  for at, pool in pools {
    spec readable = pools[..at].filter_map(plan_in)

    invariant shelf.plans.size == readable.size
    invariant every i, it in readable { nameless(shelf.plans[i]) == nameless(it) }

    match plan_in(pool) {
      some(plan) => shelf.restore(shelf.plans.size, plan)
      none => shelf.unreadable.push(pool)
    }
  }

  shelf
}

// Those that can't be read go back among the rest, where a later version may be able to read them.
pub fn write_shelf(shelf: Shelf) -> Text {
  json.encode(Stored { plans: shelf.plans.map(it => json.encode_raw(it)) + shelf.unreadable })
}

// The stored text of the pools that can't be read, with each on a new line.
pub fn Shelf.unreadable_text(self) -> Text {
  @unreadable.map(it => json.unquote(it.text()) else it.text()).join("\n")
}

pub fn Shelf.discard(edit self, unwanted: [RawJson]) {
  claim identical(@plans, old @plans)

  @unreadable.retain(it => not unwanted.any(other => other.text() == it.text()))
}

pub fn Shelf.position_of(self, name: Str) -> Size? {
  wanted = unicode.name_key(name)
  @plans.find_where(plan => unicode.name_key(plan.name) == wanted)
}

// It takes the place of any that has the same name.
pub fn Shelf.save(edit self, plan: Plan) {
  claim @plans.has(plan) and @plans.size >= old @plans.size
  claim every at, it in old @plans {
    (old self).position_of(plan.name) == at or identical(@plans[at], it)
  }

  if @position_of(plan.name) is some(at) { @plans[at] = plan } else { @plans.push(plan) }
}

// Returns the plan and the place that it had.
pub fn Shelf.remove(edit self, name: Str) -> (Size, Plan)? {
  claim identical(
    @plans,
    if result is some((at, _)) { (old @plans).without(at) } else { old @plans },
  )

  at = try @position_of(name)
  (at, @plans.remove(at))
}

// Puts back a plan that was removed. If another has taken its name since, both are kept.
pub fn Shelf.restore(edit self, at: Size, take plan: Plan) {
  spec place = min(at, old @plans.size)
  claim @plans.size == old @plans.size + 1 and nameless(@plans[place]) == nameless(old plan)
  claim identical(@plans.without(place), old @plans)

  while @position_of(plan.name) is not none { plan.name += " (restored)" }
  @plans.insert(min(at, @plans.size), plan)
}

test "a name that differs only in case is the same pool, and restoring never replaces one" {
  var shelf = Shelf {}
  for name in ["May", "June", "MAY"] { shelf.save(Plan { name }) }
  expect shelf.plans.map(plan => plan.name) == ["MAY", "June"]

  (at, removed) = shelf.remove("may") else panic("it was saved")
  shelf.save(Plan { name: "May" })
  shelf.restore(at, removed)
  expect shelf.plans.map(plan => plan.name) == ["MAY (restored)", "June", "May"]
}
