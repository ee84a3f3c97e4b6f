// Divides a sequencing run among samples, and turns the shares into volumes to pipette.
import icons { Icon }
import widgets/shortcuts
import widgets/toasts
import widgets/tooltips
import ./state/bench
import ./views/notices { Notices }
import ./views/overview { Overview }
import ./views/samples { Samples }
import ./views/settings { Settings }

type Command = undo | redo

const commands = [
  shortcuts.Command { id: Command.undo, label: "Undo", keys: "mod+z" },
  shortcuts.Command { id: Command.redo, label: "Redo", keys: "mod+shift+z" },
]

fn run(command: Command) {
  match command {
    :undo => bench.undo_change()
    :redo => bench.redo_change()
  }
}

view Page() {
  var listener = shortcuts.Listener()

  <div on.keydown={if @listener.press(event, commands) is some(command) { run(command) }}>
    <header class="top">
      <h1><Icon name={icons.sprout}/>"Pool Shares"</h1>
      <UndoButtons/>
    </header>
    <main><Design/></main>
    <toasts.ToastList/>
    <tooltips.Tooltips/>
  </div>
}

view Design() {
  <div class="design">
    <Overview/>
    <Settings/>
  </div>
  <Samples/>
  <Notices/>
}

view UndoButtons() {
  <div class="undo">
    <button
      class="ghost icon"
      aria-label="Undo"
      data-tip="Undo"
      disabled={not bench.can_undo}
      on.click={run(:undo)}
    >
      <Icon name={icons.undo_2}/>
    </button>
    <button
      class="ghost icon"
      aria-label="Redo"
      data-tip="Redo"
      disabled={not bench.can_redo}
      on.click={run(:redo)}
    >
      <Icon name={icons.redo_2}/>
    </button>
  </div>
}
