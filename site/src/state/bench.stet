// The plan that's being worked on, and what follows from it. Each change to it is made here, where
// it's saved in the browser and recorded for undo.
import storage
import extra/undo
import ../example
import ../rules/concerns { concerns_of }
import ../rules/forecast { forecast }
import ../rules/plan { Plan }
import ../rules/recipe { Recipe }
import ../rules/summary { summarize }
import ../rules/units { Boost }
import ../text/bench_sheet { sheet_of }
import ../text/sheet_signature { signature_of }
import ./ticks

part boost_sliders

var history = undo.History<Plan>.new(max_steps: 200)

// After another tab has changed the plan, Undo here would erase its work.
live store = storage.slot("plan", example.plan(), on.outside_change: forget_history())

pub live plan: Plan = previewed_plan() else @store.value
pub live recipe = Recipe.of(@plan)
pub live forecasts = forecast(@recipe, @plan.run)
pub live summary = summarize(@plan, @forecasts)
pub live concerns = concerns_of(@plan, @recipe, @forecasts)
pub live sheet = sheet_of(@recipe, @plan)
pub live signature = signature_of(@sheet)
pub live is_unreadable = @store.is_unreadable
pub live can_undo = @history.can_undo()
pub live can_redo = @history.can_redo()

fn forget_history() {
  @history.clear()
  end_drag()
}

// This comes before each change to the plan.
fn begin_change() {
  end_drag()
  end_preview()
  ticks.leave_sheet(() => @signature)
}

pub fn change(make_change: pure fn(edit Plan)) {
  begin_change()
  before = copy @plan
  @store.change(make_change)
  if @plan != before { @history.record(before) }
}

pub fn undo_change() {
  begin_change()
  var current = copy @plan
  if @history.undo(edit current) { @store.set(current) }
}

pub fn redo_change() {
  begin_change()
  var current = copy @plan
  if @history.redo(edit current) { @store.set(current) }
}
