// A builder of fridge sheets for families who are learning to sign.
import icons { Icon }
import site
import widgets/dialog
import widgets/shortcuts
import widgets/tabs
import widgets/toasts
import widgets/tooltips
import ./family/current
import ./family/family
import ./family/history
import ./family/saving
import ./backup { BackupButton }
import ./editor/sheet_editor { SheetEditor }
import ./paper/fridge { Fridge }
import ./signs/library { Library }
import ./signs/sign_dialog { SignDialog }

// With this, the built site works in any folder.
const config = site.Config { base: "./" }

// Nothing saves but an edit, whose soundness is proved, undo and redo, and the choice of a sheet.
claim never uses Storage.set except [family.change, history.go_to, current.open_sheet]

table Screen | label: Str {
  sheets     | "Sheets"
  signs      | "Our signs"
}

type Command = undo | redo

const commands = [
  shortcuts.Command { id: Command.undo, label: "Undo", keys: "mod+z" },
  shortcuts.Command { id: Command.redo, label: "Redo", keys: "mod+shift+z" },
]

var screen = Screen.sheets
var keys = shortcuts.Listener()

fn run(command: Command) {
  match command {
    :undo => history.step_back()
    :redo => history.step_forward()
  }
}

view Page() {
  <div
    class="app"
    on.keydown={if @keys.press(event, commands) is some(command) { run(command) }}
    on.focusin={history.leave_field()}
  >
    <header class="top">
      <h1><Icon name={icons.hand}/><span>"Family Sign Practice Sheets"</span></h1>
      <tabs.Tabs
        id="screens"
        class="screens"
        aria-label="Screens"
        items={Screen.all}
        selected={@screen}
        on.select={@screen = value}
      >
        view label(choice) { {choice.label} }
      </tabs.Tabs>
      <div class="actions">
        <button
          class="ghost icon"
          aria-label="Undo"
          data-tip="Undo"
          disabled={not history.can_undo}
          on.click={run(:undo)}
        >
          <Icon name={icons.undo_2}/>
        </button>
        <button
          class="ghost icon"
          aria-label="Redo"
          data-tip="Redo"
          disabled={not history.can_redo}
          on.click={run(:redo)}
        >
          <Icon name={icons.redo_2}/>
        </button>
        <BackupButton/>
      </div>
    </header>
    <main>
      <Trouble/>
      <tabs.Panel id="screens" class="workbench">
        match @screen {
          :sheets => {
            <SheetEditor/>
            <Fridge/>
          }
          :signs => <Library/>
        }
      </tabs.Panel>
    </main>
    <SignDialog/>
    <dialog.ConfirmDialog/>
    <toasts.ToastList/>
    <tooltips.Tooltips/>
  </div>
}

view Trouble() {
  match saving.standing {
    :overtaken(_, _) => <p class="trouble" role="alert">
      "This browser couldn't save your changes, and another tab has changed the book since. "
      "Nothing more will be saved here, so download a backup and reload."
    </p>
    :unsaved(_) => <p class="trouble" role="alert">
      "This browser couldn't save your changes. Download a backup before you leave."
    </p>
    :saved => if saving.is_unreadable {
      <p class="trouble" role="alert">
        "The book that was saved here couldn't be read. "

        // A tab that was already open goes on showing the book that it had.
        if not saving.has_read_a_book { "What's shown is only the example. " }
        "To get the saved one, press Backup and then “Download the unreadable book”. If you have a backup, open it."
      </p>
    }
  }
}
