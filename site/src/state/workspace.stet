// The problem that's being edited. It's saved in the browser, and every change can be undone.
import storage
import extra/undo
import widgets/toasts
import ../rules/examples { Example }
import ../rules/problem { Problem }

// What the open dialog is for. The position is none for something new.
pub type Subject = setting(Size?) | clause(Size?)

live saved =
  storage.slot("problem", Example.conveyor.problem(), on.outside_change: follow_other_tab())

pub var editing: Subject? = none
var history = undo.History<Problem>.new()

pub live problem = @saved.value
pub live is_unreadable = @saved.is_unreadable
pub live can_undo = @history.can_undo()
pub live can_redo = @history.can_redo()

// A change that fails leaves the problem as it was.
pub fn change<E>(make_change: fn(edit Problem) fails E) fails E {
  var changed = copy @problem
  make_change(edit changed)
  open(changed)
}

pub fn open(opened: Problem) {
  if opened == @problem { return }
  @history.record(@problem)
  @saved.set(opened)
}

pub fn step_back() {
  var earlier = copy @problem
  if @history.undo(edit earlier) { @saved.set(earlier) }
}

pub fn step_forward() {
  var later = copy @problem
  if @history.redo(edit later) { @saved.set(later) }
}

pub fn start_editing(subject: Subject) { @editing = subject }
pub fn stop_editing() { @editing = none }

// Undo would erase the other tab's change, and a dialog's positions may now mean something else.
fn follow_other_tab() {
  @history.clear()
  if @editing.take() is not none {
    toasts.show(
      "Another tab changed the settings or clauses, so this edit was closed.",
      kind: :warning,
    )
  }
}
