// Divides a sequencing run among samples, and turns the shares into volumes to pipette.
import icons { Icon }
import widgets/dialog
import widgets/shortcuts
import widgets/tabs
import widgets/toasts
import widgets/tooltips
import ./state/bench
import ./views/checklist { Checklist }
import ./views/compare { Compare }
import ./views/notices { Notices }
import ./views/overview { Overview }
import ./views/samples { Samples }
import ./views/settings { Settings }

table Screen | label: Str {
  design     | "Design"
  sheet      | "Bench sheet"
  compare    | "Compare"
}

type Command = undo | redo

const commands = [
  shortcuts.Command { id: Command.undo, label: "Undo", keys: "mod+z" },
  shortcuts.Command { id: Command.redo, label: "Redo", keys: "mod+shift+z" },
]

fn run(command: Command) {
  match command {
    :undo => bench.undo_change()
    :redo => bench.redo_change()
  }
}

view Page() {
  var screen = Screen.design
  var listener = shortcuts.Listener()

  // On the bench sheet, someone who presses these keys means their last tick, and not the design.
  fn run_shortcut(command: Command) {
    if @screen == :sheet { toasts.show("Click a step to untick it.") } else { run(command) }
  }

  <div on.keydown={if @listener.press(event, commands) is some(command) { run_shortcut(command) }}>
    <header class="top">
      <h1><Icon name={icons.sprout}/>"Pool Shares"</h1>
      <tabs.Tabs
        id="screens"
        aria-label="Screens"
        items={Screen.all}
        selected={@screen}
        on.select={@screen = value}
      >
        view label(tab) { {tab.label} }
      </tabs.Tabs>
      <p class="tagline muted">"Divide a sequencing run, and get volumes that you can pipette."</p>
      <UndoButtons/>
    </header>
    <main>
      if bench.is_unreadable {
        <p class="alert danger" role="alert">
          "Some of what this browser had saved couldn't be read, so the example is shown in its place."
        </p>
      }
      <tabs.Panel id="screens" class="screen">
        match @screen {
          :design => <Design/>
          :sheet => <Checklist/>
          :compare => <Compare on.open={@screen = :design}/>
        }
      </tabs.Panel>
    </main>
    <dialog.ConfirmDialog/>
    <toasts.ToastList/>
    <tooltips.Tooltips/>
  </div>
}

view Design() {
  <div class="design">
    <Overview/>
    <Settings/>
  </div>
  <Samples/>
  <Notices/>
}

view UndoButtons() {
  <div class="undo">
    <button
      class="ghost icon"
      aria-label="Undo"
      data-tip="Undo"
      disabled={not bench.can_undo}
      on.click={run(:undo)}
    >
      <Icon name={icons.undo_2}/>
    </button>
    <button
      class="ghost icon"
      aria-label="Redo"
      data-tip="Redo"
      disabled={not bench.can_redo}
      on.click={run(:redo)}
    >
      <Icon name={icons.redo_2}/>
    </button>
  </div>
}
