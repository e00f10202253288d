// Moves work in and out of the page, by files and the clipboard.
import browser
import json
import widgets/toasts
import ../rules/problem { Problem }
import ./workspace

pub fn save_file() {
  Files.download(File([json.pretty(json.encode(workspace.problem))], "motor-settings.json"))
}

pub action open_file(file: File) {
  restart if running

  text = await Files.read_text(file)
    else return toasts.show("That file couldn't be read as text.", kind: :error)

  // A misspelled field would otherwise be skipped, and leave a clause meaning something else.
  opened = json.decode_strict<Problem>(text) catch e {
    return toasts.show("That isn't a file of settings and clauses: {e}", kind: :error)
  }

  workspace.stop_editing()
  workspace.open(opened)
}

pub action copy_text(text: Text) {
  skip if running

  if await Clipboard.write(text) {
    toasts.show("Copied.", kind: :success)
  } else {
    toasts.show("This browser wouldn't copy it.", kind: :error)
  }
}
