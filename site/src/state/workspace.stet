// The problem that's being edited. It's saved in the browser, and every change can be undone.
import storage
import extra/undo
import widgets/shortcuts
import widgets/toasts
import ../rules/examples { Example }
import ../rules/own_work { would_lose_work }
import ../rules/problem { Problem }

// What the open dialog is for. The position is none for something new.
pub type Subject = setting(Size?) | clause(Size?)

pub type Direction = undo | redo

pub const history_keys = [
  shortcuts.Command { id: Direction.undo, label: "Undo", keys: "mod+z" },
  shortcuts.Command { id: Direction.redo, label: "Redo", keys: "mod+shift+z" },
]

live saved =
  storage.slot("problem", Example.conveyor.problem(), on.outside_change: follow_other_tab())

pub var editing: Subject? = none

// What's waiting to replace her work, while she's asked whether it may.
pub var incoming: Problem? = none

var history = undo.History<Problem>.new()

pub live problem = @saved.value
pub live is_unreadable = @saved.is_unreadable
pub live has_dialog = @editing is not none or @incoming is not none
pub live can_undo = @history.can_undo()
pub live can_redo = @history.can_redo()

// A change that fails leaves the problem as it was.
pub fn change<E>(make_change: fn(edit Problem) fails E) fails E {
  var changed = copy @problem
  make_change(edit changed)
  save(changed)
}

// Opens an example, a file or a fresh start, but asks first if that would lose her work.
pub fn open(opened: Problem) {
  catch_up()
  if would_lose_work(@problem, opened) { @incoming = opened } else { replace_work(opened) }
}

// Replaces her work with what's incoming, having first run `beforehand`, which may download it.
pub fn agree(beforehand: fn()) {
  opened = take_agreed() else return
  beforehand()
  replace_work(opened)
}

// Her answer is about the work that she was shown, so this is none if that has since changed.
fn take_agreed() -> Problem? {
  catch_up()
  @incoming.take()
}

pub fn decline() { @incoming = none }

// A file takes a moment to read, so a dialog may have been opened since it was chosen.
fn replace_work(opened: Problem) {
  (@editing, @incoming) = (none, none)
  save(opened)
}

fn save(changed: Problem) {
  if changed == @problem { return }
  @history.record(@problem)
  @saved.set(changed)
}

pub fn step(direction: Direction) {
  var other = copy @problem
  has_moved = match direction {
    :undo => @history.undo(edit other)
    :redo => @history.redo(edit other)
  }

  if has_moved { @saved.set(other) }
}

pub fn start_editing(subject: Subject) { @editing = subject }
pub fn stop_editing() { @editing = none }

// Another tab may have saved a change that this one hasn't heard of yet.
fn catch_up() { @saved.read_again() }

// Undo would erase the other tab's change, and a dialog's positions may now mean something else.
fn follow_other_tab() {
  @history.clear()
  if @editing.take() is not none {
    toasts.show(
      "Another tab changed the settings or clauses, so this edit was closed.",
      kind: :warning,
    )
  }

  if @incoming.take() is not none {
    toasts.show(
      "Another tab changed the settings or clauses, so nothing was replaced.",
      kind: :warning,
    )
  }
}
