// The list of clauses.
import icons { Icon }
import ../rules/clauses { Clause }
import ../rules/wording { sentence, tag }
import ../state/workspace
import ./clause_editor { Breaches, ClauseEditor }

pub view ClausesPanel() {
  <section class="panel" aria-labelledby="clauses-title" tabindex="-1">
    <header>
      <h2 id="clauses-title">"Clauses"</h2>
      <button
        class="small"
        disabled={workspace.problem.settings.is_empty()}
        on.click={workspace.start_editing(:clause(none))}
      >
        <Icon name={icons.plus}/>
        "Add clause"
      </button>
    </header>
    if workspace.problem.clauses.is_empty() {
      <p class="muted">"There are no clauses yet, so the controller accepts every write."</p>
    } else {
      <ul>
        for at, clause in workspace.problem.clauses key at { <ClauseRow at={at} clause={clause}/> }
      </ul>
    }
    if workspace.editing is some(:clause(at)) {
      <ClauseEditor problem={workspace.problem} at={at}/>
    }
  </section>
}

view ClauseRow(at: Size, clause: Clause) {
  <li class="clause" class.off={not clause.is_on}>
    <span class="tag">{tag(at)}</span>
    <span>
      <span class="sentence">{sentence(clause, workspace.problem.settings)}</span>
      if clause.is_on { <Breaches problem={workspace.problem} clause={clause}/> }
    </span>
    <input
      type="checkbox"
      role="switch"
      aria-label="{tag(at)} is on"
      data-tip="A clause that's off is ignored"
      checked={clause.is_on}
      on.change={workspace.change(it => it.clauses[at].is_on = checked)}
    />
    <button
      class="ghost icon small"
      aria-label="Edit {tag(at)}"
      on.click={workspace.start_editing(:clause(at))}
    >
      <Icon name={icons.pencil}/>
    </button>
  </li>
}
