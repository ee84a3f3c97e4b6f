// The buttons that save the design and start another.
import icons { Icon }
import widgets/dialog
import ../rules/plan { Plan }
import ../rules/roster { Roster }
import ../state/bench
import ../state/saved

// The run and the pipette are likely to be the same next time, so they're kept.
pub view NewButton() {
  <button
    class="ghost"
    on.click={_ = await saved.open(Plan { ..bench.plan, name: "", roster: Roster() })}
  >
    <Icon name={icons.file_plus}/>"New pool"
  </button>
}

pub view SaveButton() {
  var is_asking = false

  <button class="primary" disabled={bench.summary.pooled == 0} on.click={@is_asking = true}>
    <Icon name={if saved.has_current { icons.bookmark_check } else { icons.bookmark }}/>"Save pool"
  </button>
  if @is_asking { <SaveForm on.close={@is_asking = false}/> }
}

view SaveForm(on.close) {
  var name = bench.plan.name
  live is_taken = saved.shelf.position_of(@name.trim()) is not none

  fn submit() {
    saved.save_as(@name.trim())
    on.close()
  }

  <dialog.Dialog aria-label="Save this pool" on.close={on.close()}>
    <form on.submit={submit()}>
      <h2>"Save this pool"</h2>
      <label>"Save as" <input value={edit @name}/></label>
      <p class="muted">
        if @is_taken {
          "A saved pool has this name. Give another to keep both."
        } else {
          "It's kept in this browser, and shows under Compare."
        }
      </p>
      <footer>
        <button type="button" on.click={on.close()}>"Cancel"</button>
        <button class="primary" disabled={@name.is_blank()}>
          if @is_taken { "Replace it" } else { "Save" }
        </button>
      </footer>
    </form>
  </dialog.Dialog>
}
