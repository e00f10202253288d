// The proof that trying a detour's edges settles whether it could be milder. Any other value that
// fits can move one nearer and still fit, until it comes to an edge. None of this is compiled.
import ./clauses { Clause, Comparison }
import ./meaning { compares, is_accepted, is_allowed, is_mild_at, is_path, values_after }
import ./problem { Problem, Step }
import ./settings { Value }

// Whether the setting that's written at `at` is next written at `until`.
pub spec fn is_next_write(steps: [Step], at: Int, until: Int) -> Bool {
  0 <= at < until < steps.size
    and steps[until].setting == steps[at].setting
    and every between in at + 1..until { steps[between].setting != steps[at].setting }
}

// The configuration after the first `count` steps, if the write at `at` had another value.
pub spec fn values_with(
  problem: Problem,
  steps: [Step],
  at: Int,
  until: Int,
  value: Value,
  count: Int,
) -> [Value] {
  require is_path(problem, steps), is_next_write(steps, at, until), 0 <= count <= steps.size

  values = values_after(problem, steps, count)
  if at < count <= until { values.with_item_at(steps[at].setting, value) } else { values }
}

// Whether the write at `at` could have this value instead.
pub spec fn fits(problem: Problem, steps: [Step], at: Int, until: Int, value: Value) -> Bool {
  require is_path(problem, steps), is_next_write(steps, at, until)

  is_allowed(problem.settings[steps[at].setting], value) and every during in at..=until {
    is_accepted(
      problem,
      steps[during].setting,
      values_with(problem, steps, at, until, value, during),
      values_with(problem, steps, at, until, value, during + 1),
    )
  }
}

// Whether giving a setting this value puts the two sides of a comparison within one of each other.
pub spec fn is_close(comparison: Comparison, setting: Int, values: [Value], value: Value) -> Bool {
  left = values.get(comparison.setting) else return false
  if comparison.setting != setting {
    return comparison.other == setting and -1 <= left - value - comparison.amount <= 1
  }

  other = comparison.other else return -1 <= value - comparison.amount <= 1
  base = values.get(other) else return false
  -1 <= value - base - comparison.amount <= 1
}

pub spec fn turns_near(clause: Clause, setting: Int, values: [Value], value: Value) -> Bool {
  (any need in clause.needs { is_close(need, setting, values, value) })
    or any condition in clause.conditions { is_close(condition, setting, values, value) }
}

// The values before and after are edges, since a lock doesn't mind a write that changes nothing.
pub spec fn is_edge(problem: Problem, steps: [Step], at: Int, until: Int, value: Value) -> Bool {
  require is_path(problem, steps), is_next_write(steps, at, until)

  moved = steps[at].setting
  setting = problem.settings[moved]
  value == setting.desired
    or value == (setting.limits.lowest else setting.low)
    or value == (setting.limits.highest else setting.high)
    or value == values_after(problem, steps, at)[moved]
    or value == steps[until].values[moved]
    or any during in at..until {
      any clause in problem.clauses {
        clause.is_on and turns_near(clause, moved, steps[during].values, value)
      }
    }
}

pub proof fn nothing_is_milder(problem: Problem, steps: [Step], at: Int, until: Int) {
  require is_path(problem, steps), is_next_write(steps, at, until)
  claim is_mild_at(problem, steps, at)
}
