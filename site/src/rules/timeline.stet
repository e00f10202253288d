// What an order does to each setting, and why its writes come when they do.
import ./controller { objections_to }
import ./problem { Problem, Step }
import ./settings { Value }

// A setting holds `value` from just after write number `from` until just after number `to`.
pub data Hold { from: Size, to: Size, value: Value }

// A write would be rejected by these clauses, if it came before the step at this position.
pub data Prerequisite { step: Size, clauses: List<Size> }

pub fn holds(problem: Problem, steps: [Step], setting: Size) -> List<Hold> {
  var earlier = List<Hold>()
  var latest = Hold { from: 0, to: steps.size, value: problem.settings[setting].current }
  for at, step in steps {
    if step.setting != setting { continue }
    earlier.push(Hold { ..latest, to: at })
    latest = Hold { from: at + 1, to: steps.size, value: step.value() }
  }

  earlier + [latest]
}

// The nearest earlier step that a write couldn't go ahead of, since its setting was last written.
pub fn prerequisite(problem: Problem, steps: [Step], at: Size) -> Prerequisite? {
  (setting, value) = (steps[at].setting, steps[at].value())
  for earlier in reverse 0..at {
    if steps[earlier].setting == setting { break }
    clauses = objections_to(problem, problem.after(steps[..earlier]), setting, value)
    if not clauses.is_empty() { return Prerequisite { step: earlier, clauses } }
  }

  none
}
