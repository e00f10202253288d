// The dialog in which a clause is built.
import icons { Icon }
import widgets/dialog
import ../rules/clause_draft { ClauseDraft, ComparisonDraft }
import ../rules/clauses { Clause, Relation }
import ../rules/problem { Problem }
import ../rules/settings { Setting }
import ../rules/wording { sentence, tag, verb }
import ../state/workspace

type Preview = ready(Clause) | unfinished(reason: Text)

fn preview_of(draft: ClauseDraft, settings: [Setting]) -> Preview {
  :ready(draft.build(settings) catch refusal { return :unfinished(refusal.reason) })
}

fn first_draft(problem: Problem, at: Size?) -> ClauseDraft {
  position = at else return ClauseDraft { needs: [ComparisonDraft.about(0, problem.settings)] }
  ClauseDraft.from_clause(problem.clauses[position], problem.settings)
}

pub view ClauseEditor(problem: Problem, at: Size?) {
  var draft = first_draft(problem, at)
  live preview = preview_of(@draft, problem.settings)

  fn save() {
    :ready(clause) = copy @preview else return
    workspace.stop_editing()
    workspace.change(it => if at is some(position) {
      it.clauses[position] = clause
    } else {
      it.clauses.push(clause)
    })
  }

  fn delete(position: Size) {
    workspace.stop_editing()
    workspace.change(it => { _ = it.clauses.remove(position) })
  }

  <dialog.AlertDialog
    class="editor"
    aria-labelledby="editor-title"
    on.close={workspace.stop_editing()}
  >
    <form on.submit={save()}>
      <h2 id="editor-title">
        if at is some(position) { "Clause {tag(position)}" } else { "New clause" }
      </h2>
      <Scope settings={problem.settings} locked={edit @draft.locked}/>
      <Comparisons part={:condition} settings={problem.settings} drafts={edit @draft.conditions}/>
      <Comparisons part={:need} settings={problem.settings} drafts={edit @draft.needs}/>
      <p class="preview" role="status">
        match @preview {
          :ready(clause) => {
            <strong>{sentence(clause, problem.settings)}</strong>
            <Breaches problem={problem} clause={clause}/>
          }
          :unfinished(reason) => <span class="muted">{reason}</span>
        }
      </p>
      <footer>
        if at is some(position) {
          <button type="button" class="ghost danger" on.click={delete(position)}>"Delete"</button>
        }
        <button type="button" class="end" on.click={workspace.stop_editing()}>"Cancel"</button>
        <button class="primary" disabled={@preview is :unfinished(_)}>"Save"</button>
      </footer>
    </form>
  </dialog.AlertDialog>
}

// Says which of the entered configurations break a clause.
pub view Breaches(problem: Problem, clause: Clause) {
  if clause.locked is none {
    if not clause.holds(problem.current()) {
      " " <span class="badge danger">"Current values break it"</span>
    }
    if not clause.holds(problem.desired()) {
      " " <span class="badge danger">"Desired values break it"</span>
    }
  }
}

view Scope(settings: [Setting], edit locked: Size?) {
  <label>
    "Kind of clause"
    <select value={edit @locked}>
      <option value="">"Holds after every write"</option>
      for at, setting in settings key at {
        <option value="{at}">"{setting.name} changes only while…"</option>
      }
    </select>
  </label>
}

table Part  | title: Str | noun: Str     | joiner: Str | adding: Str          | fewest: Size {
  condition | "When"     | "Condition"   | "and"       | "Add a condition"    | 0
  need      | "Require"  | "Requirement" | "or"        | "Add an alternative" | 1
}

view Comparisons(part: Part, settings: [Setting], edit drafts: List<ComparisonDraft>) {
  <div class="comparisons" role="group" aria-label={part.title}>
    for at in 0..@drafts.size {
      name = "{part.noun} {at + 1}"
      <div class="comparison">
        <span class="joiner">
          if at == 0 { {part.title} } else { {part.joiner} }
        </span>
        <ComparisonFields name={name} settings={settings} draft={edit @drafts[at]}/>
        <button
          type="button"
          class="ghost icon small"
          aria-label="Remove {name}"
          disabled={@drafts.size <= part.fewest}
          on.click={_ = @drafts.remove(at)}
        >
          <Icon name={icons.x}/>
        </button>
      </div>
    }
    <div class="comparison">
      <span class="joiner">
        if @drafts.is_empty() { {part.title} }
      </span>
      <button
        type="button"
        class="link"
        on.click={@drafts.push(ComparisonDraft.about(0, settings))}
      >
        {part.adding}
      </button>
    </div>
  </div>
}

view ComparisonFields(name: Str, settings: [Setting], edit draft: ComparisonDraft) {
  left = settings[@draft.setting]

  <div class="fields">
    <select
      aria-label="{name} setting"
      value={@draft.setting}
      on.change={@draft = ComparisonDraft.about(value, settings)}
    >
      for at, setting in settings key at { <option value="{at}">{setting.name}</option> }
    </select>
    <select class="relation" aria-label="{name} relation" value={edit @draft.relation}>
      for relation in Relation.all {
        if left.kind == :mode and relation is not :equal | :unequal { continue }
        <option value={relation.name}>{verb(relation, left.kind)}</option>
      }
    </select>
    if left.kind == :mode {
      <select aria-label="{name} value" value={edit @draft.amount}>
        for option in left.options { <option value={option}>{option}</option> }
      </select>
    } else {
      <Quantity name={name} settings={settings} draft={edit @draft}/>
    }
  </div>
}

// A value, or another setting of the same kind with an offset.
view Quantity(name: Str, settings: [Setting], edit draft: ComparisonDraft) {
  kind = settings[@draft.setting].kind
  has_other = @draft.other is not none

  <select
    aria-label="{name} compared with"
    value={edit @draft.other}
    on.change={@draft.amount = ""}
  >
    <option value="">"a value"</option>
    for at, setting in settings key at {
      if setting.kind == kind and at != @draft.setting {
        <option value="{at}">{setting.name}</option>
      }
    }
  </select>
  <span class="input">
    if has_other { <span>"+"</span> }
    <input
      aria-label={if has_other { "{name} offset" } else { "{name} value" }}
      placeholder={if has_other { "0" } else { "" }}
      value={edit @draft.amount}
    />
    <span>{kind.unit}</span>
  </span>
}
