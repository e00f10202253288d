// The table of settings, with their current and desired values.
import fields
import icons { Icon }
import extra/data_table
import widgets/shortcuts
import widgets/toasts
import ../rules/edits { End }
import ../rules/settings { Kind, Setting }
import ../rules/wording { limits_of }
import ../state/workspace
import ./setting_editor { SettingEditor }

data Line { at: Size, setting: Setting }
pub Line is fields.Fields

const columns = [
  data_table.column("setting.name", "Setting", sortable: false, cell_class: "wrap"),
  data_table.column("current", "Current", width: 150, has_data: false),
  data_table.column("desired", "Desired", width: 150, has_data: false),
  data_table.column("detour", "Detour", width: 66, has_data: false),
  data_table.actions_column("Edit", width: 48),
]

table icon_of(kind: Kind) -> icons.Drawing {
  :speed   => icons.gauge
  :current => icons.zap
  :voltage => icons.battery_charging
  :number  => icons.hash
  :mode    => icons.toggle_right
}

pub view SettingsPanel() {
  live settings = workspace.problem.settings
  live lines = List.filled_by(@settings.size, at => Line { at, setting: @settings[at] })
  live table = data_table.table(@lines, line => "{line.at}", columns, is_paged: false)

  <section class="panel" aria-labelledby="settings-title" tabindex="-1">
    <header>
      <h2 id="settings-title">"Settings"</h2>
      <div class="row">
        <button
          class="ghost small"
          data-tip="Swap the current and desired values"
          on.click={workspace.change(it => edits.swap_ends(edit it))}
        >
          <Icon name={icons.arrow_left_right}/>
          "Plan the way back"
        </button>
        <button class="small" on.click={workspace.start_editing(:setting(none))}>
          <Icon name={icons.plus}/>
          "Add setting"
        </button>
      </div>
    </header>
    <data_table.Table
      table={@table}
      label="Settings"
      empty="Add a speed, a current or a mode to begin."
    >
      view cell(line, field) {
        match field {
          "current" => <ValueField line={line} end={:current}/>
          "desired" => <ValueField line={line} end={:desired}/>
          "detour" => <DetourSwitch line={line}/>
          "actions" => <EditButton line={line}/>
          else => <Name setting={line.setting} is_marked={workspace.problem.marked == line.at}/>
        }
      }
    </data_table.Table>
    <small class="muted">
      "A setting that may detour can take any value in its range and your limits on the way. The others are only given their desired values."
    </small>
    if workspace.editing is some(:setting(at)) {
      <SettingEditor problem={workspace.problem} at={at}/>
    }
  </section>
}

view Name(setting: Setting, is_marked: Bool) {
  <span class="name kind-{setting.kind.name}">
    <Icon name={icon_of(setting.kind)}/>
    <span>
      <strong>{setting.name}</strong> " " <small class="muted">{setting.range()}</small>
      if limits_of(setting) is some(limits) { " " <small class="limits">{limits}</small> }
      if is_marked { " " <span class="badge primary">"Write last"</span> }
    </span>
  </span>
}

view ValueField(line: Line, end: End) {
  fn enter(text: Str) {
    workspace.change(it => edits.set_value(edit it, line.at, end, text)) catch refusal {
      toasts.show("“{text}” wasn't entered. {refusal.reason}", kind: :warning, duration: 8s)
    }
  }

  setting = line.setting
  held = end.of_setting(setting)
  label = "{end.label} {setting.name}"

  <span class="value" class.changed={end == :desired and held != setting.current}>
    if setting.kind == :mode {
      <select aria-label={label} value={setting.entry(held)} on.change={enter(value)}>
        for at, option in setting.options key at { <option value={option}>{option}</option> }
      </select>
    } else {
      <span class="input">
        <NumberField label={label} entered={setting.entry(held)} on.enter={enter(value)}/>
        <span>{setting.kind.unit}</span>
      </span>
    }
  </span>
}

// The browser's own undo would change the text and not the value, so this takes over its keys.
view NumberField(label: Str, entered: Text, on.enter: Text) {
  // What has been typed and isn't entered yet.
  var typed: Text? = none

  fn press(key: KeyEvent) {
    keys = shortcuts.keys_of(key) else return
    command = workspace.history_keys.first_where(it => it.keys == keys) else return
    key.prevent_default()
    was_typing = @typed.take() is not none
    if not (was_typing and command.id == :undo) { workspace.step(command.id) }
  }

  <input
    aria-label={label}
    value={@typed else entered}
    on.input={@typed = if value == entered { none } else { value }}
    on.change={
      @typed = none
      on.enter(value)
    }
    on.blur={@typed = none}
    on.keydown={press(event)}
  />
}

view EditButton(line: Line) {
  <button
    class="ghost icon small"
    aria-label="Edit {line.setting.name}"
    on.click={workspace.start_editing(:setting(line.at))}
  >
    <Icon name={icons.pencil}/>
  </button>
}

view DetourSwitch(line: Line) {
  <input
    type="checkbox"
    role="switch"
    aria-label="{line.setting.name} may detour"
    checked={line.setting.may_detour}
    on.change={workspace.change(it => it.settings[line.at].may_detour = checked)}
  />
}
