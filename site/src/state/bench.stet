// The plan that's being worked on, which is saved in the browser, and what follows from it.
import storage
import extra/undo
import widgets/toasts
import ../example
import ../rules/concerns { concerns_of }
import ../rules/forecast { forecast }
import ../rules/plan { Plan }
import ../rules/recipe { Recipe }
import ../rules/roster { Roster, Sample }
import ../rules/summary { summarize }
import ../rules/tags { Tag }
import ../rules/units { Boost }
import ../text/bench_sheet { sheet_of }
import ../text/sheet_signature { signature_of }
import ./ticks

var history = undo.History<Plan>.new(max_steps: 200)

// The sample whose slider is being dragged. The whole drag is one step to undo.
var dragged: Int? = none

// A sample, and the boost that a finger has dragged it to. The touch may yet turn into a scroll, so
// this is shown, but not saved.
var previewed: (Int, Boost)? = none

// After another tab has changed the plan, Undo here would erase its work.
live store = storage.slot("plan", example.plan(), on.outside_change: forget_history())

pub live plan: Plan = match @previewed {
  some((id, boost)) => with_boost(@store.value, id, boost)
  none => @store.value
}

pub live recipe = Recipe.of(@plan)
pub live forecasts = forecast(@recipe, @plan.run)
pub live summary = summarize(@plan, @forecasts)
pub live concerns = concerns_of(@plan, @recipe, @forecasts)
pub live sheet = sheet_of(@recipe, @plan)
pub live signature = signature_of(@sheet)
pub live is_unreadable = @store.is_unreadable
pub live can_undo = @history.can_undo()
pub live can_redo = @history.can_redo()

fn forget_history() {
  @history.clear()
  @dragged = none
}

// This comes before each change to the plan. A whole drag is one change.
fn begin_change() {
  @dragged = none
  @previewed = none
  ticks.leave_sheet(() => @signature)
}

pub fn change(make_change: pure fn(edit Plan)) {
  begin_change()
  before = copy @plan
  @store.change(make_change)
  if @plan != before { @history.record(before) }
}

pub fn undo_change() {
  begin_change()
  var current = copy @plan
  if @history.undo(edit current) { @store.set(current) }
}

pub fn redo_change() {
  begin_change()
  var current = copy @plan
  if @history.redo(edit current) { @store.set(current) }
}

// Another tab may have removed the sample, and then nothing happens.
fn update_sample(edit plan: Plan, id: Int, make_change: pure fn(edit Sample)) {
  var sample = plan.roster.find(id) else return
  make_change(edit sample)
  plan.roster.update(sample)
}

pub fn change_sample(id: Int, make_change: pure fn(edit Sample)) {
  change(it => update_sample(edit it, id, make_change))
}

pub fn drag_boost(id: Int, boost: Boost) {
  if @dragged == id {
    @store.change(it => update_sample(edit it, id, sample => sample.boost = boost))
  } else {
    change_sample(id, sample => sample.boost = boost)
    @dragged = id
  }
}

pub fn end_drag() { @dragged = none }

fn with_boost(take plan: Plan, id: Int, boost: Boost) -> Plan {
  update_sample(edit plan, id, sample => sample.boost = boost)
  plan
}

pub fn preview_boost(id: Int, boost: Boost) { @previewed = (id, boost) }

// The window hears this even if the slider has gone.
task end_preview {
  run while @previewed is not none

  await Window.wait_for(["pointerup", "pointercancel"])
  @previewed = none
}

// A sample that was kept out only by its old tag joins the pool if the new one is free.
pub fn retag(id: Int, tag: Tag) {
  sample = @plan.roster.find(id) else return
  is_pooled = sample.is_pooled or @plan.roster.blocker_of(sample) is not none
  change(it => it.roster.update(Sample { ..sample, tag, is_pooled }))
  if is_pooled { warn_if_blocked(id) }
}

fn warn_if_blocked(id: Int) {
  sample = @plan.roster.find(id) else return
  other = @plan.roster.blocker_of(sample) else return
  toasts.show("{sample.name} is out of the pool, since {other.name} has that tag.", kind: :warning)
}

pub fn put_in_pool(id: Int) {
  sample = @plan.roster.find(id) else return
  displaced = @plan.roster.samples.filter(other => other.blocks(sample)).map(other => other.name)
  change(it => it.roster.swap_in(id))
  if not displaced.is_empty() {
    toasts.show(
      "{sample.name} took the place of {displaced.join(" and ")}, which has the same tag."
    )
  }
}

fn enter_batch(samples: [Sample], replaces: Bool) {
  batch = 1 + Random.below(1_000_000_000)
  change(it => {
    if replaces { it.roster = Roster() }
    for sample in samples { it.roster.add(Sample { ..sample, batch }) }
  })
}

pub fn add_sample(sample: Sample) {
  enter_batch([sample], false)
  added = @plan.roster.samples.last() else return
  if added.is_pooled {
    toasts.show("Added {added.name}.", kind: :success)
  } else {
    warn_if_blocked(added.id)
  }
}

pub fn import_samples(samples: [Sample], replaces: Bool) {
  enter_batch(samples, replaces)
  added = @plan.roster.samples[@plan.roster.samples.size - samples.size..]
  kept_out = samples.count(it => it.is_pooled) - added.count(it => it.is_pooled)
  news = "Imported {samples.size.with_noun("sample")}."
  if kept_out == 0 {
    toasts.show(news, kind: :success)
  } else {
    toasts.show("{news} A tag that's taken keeps {kept_out} out of the pool.", kind: :warning)
  }
}

pub fn remove_sample(id: Int) { change(it => it.roster.remove(id)) }
