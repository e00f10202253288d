// Builds clauses among a motor controller's settings, and finds an order in which to write them.
import icons { Icon }
import widgets/shortcuts
import widgets/toasts
import widgets/tooltips
import ./state/workspace
import ./views/answer { AnswerPanel }
import ./views/clauses_panel { ClausesPanel }
import ./views/settings_panel { SettingsPanel }
import ./views/toolbar { Toolbar }

type Shortcut = undo | redo

const commands = [
  shortcuts.Command { id: Shortcut.undo, label: "Undo", keys: "mod+z" },
  shortcuts.Command { id: Shortcut.redo, label: "Redo", keys: "mod+shift+z" },
]

view Page() {
  var listener = shortcuts.Listener()

  fn press(key: KeyEvent) {
    // A dialog holds positions in the problem, so that mustn't change behind it.
    if workspace.editing is not none { return }
    match @listener.press(key, commands) else return {
      :undo => workspace.step_back()
      :redo => workspace.step_forward()
    }
  }

  <div class="page" on.keydown={press(event)}>
    <header class="masthead">
      <span class="logo"><Icon name={icons.cpu}/></span>
      <hgroup>
        <h1>"Motor Setting Constraint Builder"</h1>
        <p>"The controller takes one write at a time, and rejects any that breaks a clause."</p>
      </hgroup>
      <Toolbar/>
    </header>
    if workspace.is_unreadable {
      <p class="unreadable alert warning" role="alert">
        "Your saved work couldn't be read, so this is an example."
      </p>
    }
    <main>
      <div class="entries">
        <SettingsPanel/>
        <ClausesPanel/>
      </div>
      <AnswerPanel/>
    </main>
    <toasts.ToastList/>
    <tooltips.Tooltips/>
  </div>
}
