// The remedies for a problem that has no order, each as a button that applies it.
import worker
import ../rules/problem { Problem }
import ../rules/remedies { Concession, Remedy, find_remedies }
import ../rules/wording { names, tag }
import ../state/workspace

pub view WaysOut(problem: Problem) {
  var found: List<Remedy>? = none

  task look {
    restart on problem

    @found = none
    blocked = copy problem
    @found = await worker.run(() => find_remedies(blocked)) else find_remedies(blocked)
  }

  <div class="ways-out" role="group" aria-label="Ways out">
    <strong>"Ways out"</strong>
    if @found is some(offered) {
      if offered.is_empty() {
        <span class="muted">
          "None was found by allowing detours, or by switching off one clause."
        </span>
      }
      for at, remedy in offered key at {
        <button
          class="small"
          class.primary={remedy.concession is :allow_detours(_)}
          on.click={workspace.open(remedy.concession.applied_to(problem))}
        >
          "{describe(problem, remedy.concession)} · {remedy.writes.with_noun("write", "writes")}"
        </button>
      }
    } else {
      <span class="muted">"Looking…"</span>
    }
  </div>
}

fn describe(problem: Problem, concession: Concession) -> Text {
  match concession {
    :allow_detours(settings) => "Let {names(problem, settings)} detour"
    :switch_off(clause) => "Switch off {tag(clause)}"
  }
}
