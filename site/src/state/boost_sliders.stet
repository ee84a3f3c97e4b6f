// Dragging a boost's slider. A whole drag is one change. A mouse's is saved as it goes, and a
// finger's is only shown until the finger is lifted.
part of bench

// The sample whose boost was the last change, while its slider is still held.
var dragged: Int? = none

// A sample, and the boost that a finger has dragged it to. The touch may yet turn into a scroll.
var previewed: (Int, Boost)? = none

fn set_boost(edit plan: Plan, id: Int, boost: Boost) {
  plan.roster.change(id, sample => sample.boost = boost)
}

// Only a drag's first move is a step to undo, and leaves a sheet. The rest amend that change.
pub fn drag_boost(id: Int, boost: Boost) {
  if @dragged == id {
    @store.change(it => set_boost(edit it, id, boost))
  } else {
    change(it => set_boost(edit it, id, boost))
    @dragged = id
  }
}

pub fn end_drag() { @dragged = none }

pub fn preview_boost(id: Int, boost: Boost) { @previewed = (id, boost) }

// The plan as it would be if that finger were lifted now.
fn previewed_plan() -> Plan? {
  (id, boost) = try @previewed
  var changed = copy @store.value
  set_boost(edit changed, id, boost)
  changed
}

fn end_preview() { @previewed = none }

// The window hears this even if the slider has gone.
task wait_for_finger {
  run while @previewed is not none

  await Window.wait_for(["pointerup", "pointercancel"])
  end_preview()
}
