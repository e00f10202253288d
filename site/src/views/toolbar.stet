import icons { Icon }
import uploads
import widgets/menus
import ../rules/examples { Example }
import ../rules/problem { Problem }
import ../state/transfer
import ../state/workspace

pub view Toolbar() {
  <div class="row toolbar">
    <button
      class="ghost icon"
      aria-label="Undo"
      data-tip="Undo"
      disabled={not workspace.can_undo}
      on.click={workspace.step(:undo)}
    >
      <Icon name={icons.undo_2}/>
    </button>
    <button
      class="ghost icon"
      aria-label="Redo"
      data-tip="Redo"
      disabled={not workspace.can_redo}
      on.click={workspace.step(:redo)}
    >
      <Icon name={icons.redo_2}/>
    </button>
    <uploads.FileButton
      class="ghost"
      accept=".json"
      multiple={false}
      on.files={for file in value { transfer.open_file(file) }}
    >
      "Open"
    </uploads.FileButton>
    <button class="ghost" on.click={transfer.save_file()}>"Download"</button>
    <menus.Menu class="examples">
      view label() { "Examples" <Icon name={icons.chevron_down}/> }
      for example in Example.all {
        <menus.MenuItem aria-label={example.title} on.click={workspace.open(example.problem())}>
          <span class="example">
            {example.title} <small class="muted">{example.summary}</small>
          </span>
        </menus.MenuItem>
      }
      <menus.MenuItem on.click={workspace.open(Problem {})}>"Start from nothing"</menus.MenuItem>
    </menus.Menu>
  </div>
}
