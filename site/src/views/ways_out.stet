// The remedies for a problem that has no order, each as a button that applies it.
import worker
import ../rules/problem { Problem }
import ../rules/remedies { Concession, Remedies, find_remedies }
import ../rules/report { Report }
import ../rules/wording { names, tag }
import ../state/solver
import ../state/workspace

pub view WaysOut(report: Report) {
  var found: Remedies? = none

  task look {
    // With only one worker, the next verdict would otherwise wait for a look that's out of date.
    run while solver.is_up_to_date
    restart on report

    @found = none
    blocked = copy report
    @found = await worker.run(() => find_remedies(blocked)) else find_remedies(blocked)
  }

  problem = report.problem

  <div class="ways-out" role="group" aria-label="Ways out">
    <strong>"Ways out"</strong>
    if @found is some(found) {
      if found.offered.is_empty() and not found.has_stopped {
        <span class="muted">
          "None was found by allowing detours, or by switching off one clause."
        </span>
      }
      for at, remedy in found.offered key at {
        <button
          class="small"
          class.primary={remedy.concession is :allow_detours(_)}
          on.click={workspace.change(it => it = remedy.concession.applied_to(problem))}
        >
          "{describe(problem, remedy.concession)} · {remedy.writes.with_noun("write", "writes")}"
        </button>
      }
      if found.has_stopped {
        <div class="stopped">
          <span>"The search for ways out stopped at its limit, so it may have missed some."</span>
          if report.effort.next is some(next) {
            <button class="small" on.click={solver.set_effort(next)}>"Search further"</button>
          }
        </div>
      }
    } else {
      <span class="muted">"Looking…"</span>
    }
  </div>
}

fn describe(problem: Problem, concession: Concession) -> Text {
  match concession {
    :allow_detours(settings) => "Let {names(problem, settings)} detour"
    :lift_limits(settings) => "Let {names(problem, settings)} detour without limits"
    :switch_off(clause) => "Switch off {tag(clause)}"
  }
}
