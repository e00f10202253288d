import icons { Icon }
import widgets/menus
import ../rules/examples { Example }
import ../state/workspace

pub view Toolbar() {
  <div class="row toolbar">
    <menus.Menu>
      view label() { "Examples" <Icon name={icons.chevron_down}/> }
      for example in Example.all {
        <menus.MenuItem aria-label={example.title} on.click={workspace.open(example.problem())}>
          <span class="example">
            {example.title} <small class="muted">{example.summary}</small>
          </span>
        </menus.MenuItem>
      }
    </menus.Menu>
  </div>
}
