// The pools that are saved in the browser.
import storage
import widgets/dialog
import widgets/toasts
import ../example
import ../rules/plan { Plan }
import ../rules/shelf { Shelf, read_shelf, write_shelf }
import ./bench

live store = storage.slot("pools", example.shelf(), from_text: read_shelf, to_text: write_shelf)

pub live shelf: Shelf = @store.value

// After a save that the browser refused, the shelf has pools that won't outlast a reload.
pub live has_current = not @store.has_failed and @shelf.plans.has(bench.plan)

// The slot's own notice names no pool, and isn't shown again once it has been dismissed.
fn report_refusal(name: Str) {
  toasts.show("“{name}” couldn't be saved on this device.", kind: :error, duration: 0s)
}

pub fn save_as(name: Str) {
  bench.change(it => it.name = name)
  plan = copy bench.plan
  @store.change(it => it.save(plan))
  if @store.has_failed {
    report_refusal(name)
  } else {
    toasts.show("Saved “{name}”.", kind: :success)
  }
}

// Undo brings the old design back, but only until the page is closed, so this asks first.
pub fn open(plan: Plan) -> Bool {
  is_safe = @has_current or bench.plan.roster.samples.is_empty() or bench.plan == example.plan()
  if not is_safe {
    detail = "It has changes that aren't in a saved pool."
    is_sure = await dialog.confirm("Replace the current design?", detail: detail, accept: "Replace")
    if not is_sure { return false }
  }

  bench.change(it => it = copy plan)
  true
}

pub action delete(name: Text) {
  overlap if running

  (at, plan) = @store.change(it => it.remove(name)) else return
  if await toasts.show_with_button("Deleted “{name}”.", "Bring it back") {
    @store.change(it => it.restore(at, plan))
    if @store.has_failed { report_refusal(name) }
  }
}

// One that turns up while this is asking is kept.
pub action discard_unreadable() {
  skip if running

  asked_about = copy @shelf.unreadable
  is_sure = await dialog.confirm(
    "Discard {asked_about.size.with_noun("pool")} that can't be read?",
    detail: "This can't be undone. To keep a copy, download the stored text first.",
    accept: "Discard",
    is_destructive: true,
  )
  if is_sure { @store.change(it => it.discard(asked_about)) }
}
