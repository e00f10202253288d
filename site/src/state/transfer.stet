// Moves work in and out of the page, by files and the clipboard.
import browser
import widgets/toasts
import ../rules/files { read_problem, text_of }
import ./workspace

pub fn save_file() {
  Files.download(File([text_of(workspace.problem)], "motor-settings.json"))
}

pub action open_file(file: File) {
  restart if running

  text = await Files.read_text(file)
    else return toasts.show("That file couldn't be read as text.", kind: :error)

  opened = read_problem(text) catch refusal { return toasts.show(refusal.reason, kind: :error) }
  workspace.open(opened)
}

pub action copy_text(text: Text) {
  skip if running

  if await Clipboard.write(text) {
    toasts.show("Copied.", kind: :success)
  } else {
    toasts.show("This browser wouldn't copy it.", kind: :error)
  }
}
