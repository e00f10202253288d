// The dialog in which a setting is defined.
import widgets/combobox
import widgets/dialog
import ../rules/edits
import ../rules/problem { Problem }
import ../rules/setting_draft { SettingDraft }
import ../rules/settings { Kind }
import ../rules/wording { tags }
import ../state/workspace

pub view SettingEditor(problem: Problem, at: Size?) {
  var draft = at.map(it => SettingDraft.from_setting(problem.settings[it])) else SettingDraft {}
  var is_marked = at is not none and problem.marked == at
  var complaint: Text? = none

  fn save() {
    workspace.change(it => {
      edits.put_setting(edit it, at, @draft.build())
      edits.set_mark(edit it, at else (it.settings.size - 1), @is_marked)
    }) catch refusal {
      @complaint = refusal.reason
      return
    }

    workspace.stop_editing()
  }

  fn delete(position: Size) {
    workspace.stop_editing()
    workspace.change(it => edits.remove_setting(edit it, position))
  }

  <dialog.AlertDialog aria-labelledby="editor-title" on.close={workspace.stop_editing()}>
    <form on.submit={save()} on.input={@complaint = none}>
      <h2 id="editor-title">
        if at is none { "New setting" } else { "Edit setting" }
      </h2>
      <Fields draft={edit @draft}/>
      <label>
        <input type="checkbox" role="switch" checked={edit @is_marked}/>
        "Write this setting last"
      </label>
      if @complaint is some(reason) { <p class="alert danger" role="alert">{reason}</p> }
      <footer>
        if at is some(position) {
          users = problem.clauses_about(position)
          <button type="button" class="ghost danger" on.click={delete(position)}>
            if users.is_empty() { "Delete" } else { "Delete, with {tags(users)}" }
          </button>
        }
        <button type="button" class="end" on.click={workspace.stop_editing()}>"Cancel"</button>
        <button class="primary">"Save"</button>
      </footer>
    </form>
  </dialog.AlertDialog>
}

view Fields(edit draft: SettingDraft) {
  <div class="pairs">
    <label>"Name" <input value={edit @draft.name}/></label>
    <label>
      "Kind"
      <select value={@draft.kind} on.change={@draft.set_kind(value)}>
        for kind in Kind.all { <option value={kind.name}>{kind.label}</option> }
      </select>
    </label>
    if @draft.kind == :mode {
      <Options draft={edit @draft}/>
    } else {
      <Entry label="Lowest value" kind={@draft.kind} text={edit @draft.low}/>
      <Entry label="Highest value" kind={@draft.kind} text={edit @draft.high}/>
    }
    <Entry
      label="Current value"
      kind={@draft.kind}
      options={@draft.options}
      text={edit @draft.current}
    />
    <Entry
      label="Desired value"
      kind={@draft.kind}
      options={@draft.options}
      text={edit @draft.desired}
    />
  </div>
  <label>
    <input type="checkbox" role="switch" checked={edit @draft.may_detour}/>
    "May detour through other values on the way"
  </label>
  if @draft.kind == :mode {
    <Ticks draft={edit @draft}/>
  } else {
    <div class="pairs">
      <Entry label="Detour no lower than" kind={@draft.kind} text={edit @draft.lowest_detour}/>
      <Entry label="Detour no higher than" kind={@draft.kind} text={edit @draft.highest_detour}/>
    </div>
  }
}

view Ticks(edit draft: SettingDraft) {
  <fieldset class="ticks">
    <legend>"Detour only through"</legend>
    for at, option in @draft.options key at {
      <label>
        <input
          type="checkbox"
          checked={@draft.is_ticked(option)}
          on.change={@draft.ticks[option] = checked}
        />
        {option}
      </label>
    }
  </fieldset>
}

view Options(edit draft: SettingDraft) {
  <div class="options">
    <label for="options">"Options"</label>
    <combobox.MultiSelect
      id="options"
      placeholder="Type one, then Enter"
      allows_custom={true}
      options={[]}
      chosen={@draft.options.map(name => combobox.Option { value: name, label: name })}
      on.change={@draft.set_options(value.map(option => option.label))}
    />
  </div>
}

view Entry(label: Str, kind: Kind, options: [Text] = [], edit text: Text) {
  <label>
    {label}
    if kind == :mode {
      <select aria-label={label} value={edit @text}>
        <option value="">"Choose…"</option>
        for at, option in options key at { <option value={option}>{option}</option> }
      </select>
    } else {
      <span class="input">
        <input aria-label={label} value={edit @text}/><span>{kind.unit}</span>
      </span>
    }
  </label>
}
