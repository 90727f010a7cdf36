// A builder of fridge sheets for families who are learning to sign.
import icons { Icon }
import widgets/shortcuts
import widgets/toasts
import widgets/tooltips
import ./family
import ./editor/sheet_editor { SheetEditor }
import ./paper/fridge { Fridge }
import ./signs/sign_dialog { SignDialog }

type Command = undo | redo

const commands = [
  shortcuts.Command { id: Command.undo, label: "Undo", keys: "mod+z" },
  shortcuts.Command { id: Command.redo, label: "Redo", keys: "mod+shift+z" },
]

var keys = shortcuts.Listener()

fn run(command: Command) {
  match command {
    :undo => family.step_back()
    :redo => family.step_forward()
  }
}

view Page() {
  <div class="app" on.keydown={if @keys.press(event, commands) is some(command) { run(command) }}>
    <header class="top">
      <h1><Icon name={icons.hand}/><span>"Family Sign Sheets"</span></h1>
      <div class="actions">
        <button class="ghost icon" aria-label="Undo" data-tip="Undo" disabled={not family.can_undo} on.click={run(:undo)}>
          <Icon name={icons.undo_2}/>
        </button>
        <button class="ghost icon" aria-label="Redo" data-tip="Redo" disabled={not family.can_redo} on.click={run(:redo)}>
          <Icon name={icons.redo_2}/>
        </button>
      </div>
    </header>
    <main class="workbench">
      <SheetEditor/>
      <Fridge/>
    </main>
    <SignDialog/>
    <toasts.ToastList/>
    <tooltips.Tooltips/>
  </div>
}
