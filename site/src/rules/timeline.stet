// What an order does to each setting, and why its writes come when they do.
import ./controller { objections_to }
import ./meaning { is_path, values_after }
import ./meaning/rejections { are_objections, can_write, is_named }
import ./problem { Problem, Step }
import ./settings { Value }

// A setting holds `value` from just after write number `from` until just after number `to`.
pub data Hold { from: Size, to: Size, value: Value }

// A write would be rejected by these clauses, if it came before the step at this position.
pub data Prerequisite { step: Size, clauses: List<Size> }

pub fn holds(problem: Problem, steps: [Step], setting: Size) -> List<Hold> {
  var earlier = List<Hold>()
  var latest = Hold { from: 0, to: steps.size, value: problem.settings[setting].current }
  for at, step in steps {
    if step.setting != setting { continue }
    earlier.push(Hold { ..latest, to: at })
    latest = Hold { from: at + 1, to: steps.size, value: step.value() }
  }

  earlier + [latest]
}

// Whether no step from `earlier` up to the one at `at` writes the same setting as that one.
spec fn is_first_since(steps: [Step], earlier: Int, at: Int) -> Bool {
  0 <= earlier <= at < steps.size
    and every between in earlier..at { steps[between].setting != steps[at].setting }
}

// Whether the controller would accept the write at `at`, if it came just before the one at
// `earlier`.
spec fn could_go_before(problem: Problem, steps: [Step], at: Int, earlier: Int) -> Bool {
  require 0 <= earlier <= at < steps.size

  value = steps[at].values.get(steps[at].setting) else return false
  can_write(problem, values_after(problem, steps, earlier), steps[at].setting, value)
}

// The nearest earlier step that a write couldn't go ahead of, since its setting was last written.
pub fn prerequisite(problem: Problem, steps: [Step], at: Size) -> Prerequisite? {
  require at < steps.size
  claim if result is some(needed) {
    needed.step < at
      and is_first_since(steps, needed.step, at)
      and not could_go_before(problem, steps, at, needed.step)
      and every later in needed.step + 1..at { could_go_before(problem, steps, at, later) }
  } else {
    every earlier in 0..at {
      if is_first_since(steps, earlier, at) { could_go_before(problem, steps, at, earlier) }
    }
  }

  claim if result is some(needed) {
    before = values_after(problem, steps, needed.step)
    are_objections(needed.clauses, problem, before, steps[at].setting, steps[at].value())
  }

  // Nobody is sent to a step that has nothing to do with the clauses that are given as the reason.
  claim if is_path(problem, steps) and result is some(needed) {
    every clause in needed.clauses {
      is_named(steps[needed.step].setting, problem.clauses[clause])
    }
  }

  (setting, value) = (steps[at].setting, steps[at].value())
  for earlier in reverse 0..at {
    if steps[earlier].setting == setting { break }
    clauses = objections_to(problem, problem.after(steps[..earlier]), setting, value)
    if clauses.is_empty() { continue }
    proof if is_path(problem, steps) { step_is_named(problem, steps, at, earlier, clauses) }
    return Prerequisite { step: earlier, clauses }
  }

  none
}

// A clause that rejects a write before a step, and not after it, names that step's setting.
proof fn step_is_named(problem: Problem, steps: [Step], at: Size, earlier: Size, clauses: [Size]) {
  require is_path(problem, steps), earlier < at, is_first_since(steps, earlier, at)
  require earlier + 1 == at or could_go_before(problem, steps, at, earlier + 1)
  require are_objections(
    clauses,
    problem,
    values_after(problem, steps, earlier),
    steps[at].setting,
    steps[at].value(),
  )
  claim every clause in clauses { is_named(steps[earlier].setting, problem.clauses[clause]) }

  // Just after that step the write is accepted, and only that step's setting has changed.
  prove can_write(problem, steps[earlier].values, steps[at].setting, steps[at].value())
}
