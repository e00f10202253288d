// Builds clauses among a motor controller's settings, and finds an order in which to write them.
import icons { Icon }
import widgets/shortcuts
import widgets/toasts
import widgets/tooltips
import ./rules/own_work { would_lose_work }
import ./state/workspace
import ./views/answer { AnswerPanel }
import ./views/clauses_panel { ClausesPanel }
import ./views/replace_question { ReplaceQuestion }
import ./views/settings_panel { SettingsPanel }
import ./views/toolbar { Toolbar }

// Her work is only replaced if none of it would be lost, or by what she has agreed to in the
// question.
claim before workspace.replace_work(opened) {
  would_lose_work(_, opened) returned false or workspace.take_agreed returned some(opened)
}

claim never uses workspace.take_agreed except [ReplaceQuestion]

view Page() {
  var listener = shortcuts.Listener()

  fn press(key: KeyEvent) {
    // A dialog is about the problem as it is, so that mustn't change behind it.
    if workspace.has_dialog { return }
    workspace.step(@listener.press(key, workspace.history_keys) else return)
  }

  <div class="page" on.keydown={press(event)}>
    <header class="masthead">
      <span class="logo"><Icon name={icons.cpu}/></span>
      <hgroup>
        <h1>"Motor Setting Constraint Builder"</h1>
        <p>"The controller takes one write at a time, and rejects any that breaks a clause."</p>
      </hgroup>
      <Toolbar/>
    </header>
    if workspace.is_unreadable {
      <p class="unreadable alert warning" role="alert">
        "Your saved work couldn't be read, so this is an example."
      </p>
    }
    <main>
      <div class="entries">
        <SettingsPanel/>
        <ClausesPanel/>
      </div>
      <AnswerPanel/>
    </main>
    if workspace.incoming is not none { <ReplaceQuestion/> }
    <toasts.ToastList/>
    <tooltips.Tooltips/>
  </div>
}
