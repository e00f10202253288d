// The proof that trying a detour's edges settles whether it could be milder. Any other value that
// fits can move one nearer and still fit, until it comes to an edge. None of this is compiled.
import ./clauses { Clause, Comparison }
import ./meaning {
  differs_only_in_write, is_accepted, is_allowed, is_mild_at, is_path, is_satisfied, severity,
  values_after,
}
import ./problem { Problem, Step }
import ./settings { Value }

// Whether the setting that's written at `at` is next written at `until`.
pub spec fn is_next_write(steps: [Step], at: Int, until: Int) -> Bool {
  0 <= at < until < steps.size
    and steps[until].setting == steps[at].setting
    and every between in at + 1..until { steps[between].setting != steps[at].setting }
}

// The configuration after the first `count` steps, if the write at `at` had another value.
pub spec fn values_with(
  problem: Problem,
  steps: [Step],
  at: Int,
  until: Int,
  value: Value,
  count: Int,
) -> [Value] {
  require is_path(problem, steps), is_next_write(steps, at, until), 0 <= count <= steps.size

  values = values_after(problem, steps, count)
  if at < count <= until { values.with_item_at(steps[at].setting, value) } else { values }
}

// Whether the controller would then accept the write at `during`.
pub spec fn is_accepted_at(
  problem: Problem,
  steps: [Step],
  at: Int,
  until: Int,
  value: Value,
  during: Int,
) -> Bool {
  require is_path(problem, steps), is_next_write(steps, at, until), at <= during <= until

  is_accepted(
    problem,
    steps[during].setting,
    values_with(problem, steps, at, until, value, during),
    values_with(problem, steps, at, until, value, during + 1),
  )
}

// Whether the write at `at` could have this value instead.
pub spec fn fits(problem: Problem, steps: [Step], at: Int, until: Int, value: Value) -> Bool {
  require is_path(problem, steps), is_next_write(steps, at, until)

  is_allowed(problem.settings[steps[at].setting], value)
    and every during in at..=until { is_accepted_at(problem, steps, at, until, value, during) }
}

// Whether giving a setting this value puts the two sides of a comparison within one of each other.
pub spec fn is_close(comparison: Comparison, setting: Int, values: [Value], value: Value) -> Bool {
  left = values.get(comparison.setting) else return false
  if comparison.setting != setting {
    return comparison.other == setting and -1 <= left - value - comparison.amount <= 1
  }

  other = comparison.other else return -1 <= value - comparison.amount <= 1
  base = values.get(other) else return false
  -1 <= value - base - comparison.amount <= 1
}

pub spec fn turns_near(clause: Clause, setting: Int, values: [Value], value: Value) -> Bool {
  (any need in clause.needs { is_close(need, setting, values, value) })
    or any condition in clause.conditions { is_close(condition, setting, values, value) }
}

pub spec fn some_clause_turns(
  problem: Problem,
  setting: Int,
  values: [Value],
  value: Value,
) -> Bool {
  any clause in problem.clauses { clause.is_on and turns_near(clause, setting, values, value) }
}

// The values before and after are edges, since a lock doesn't mind a write that changes nothing.
pub spec fn is_edge(problem: Problem, steps: [Step], at: Int, until: Int, value: Value) -> Bool {
  require is_path(problem, steps), is_next_write(steps, at, until)

  moved = steps[at].setting
  setting = problem.settings[moved]
  value == setting.desired
    or value == (setting.limits.lowest else setting.low)
    or value == (setting.limits.highest else setting.high)
    or value == values_after(problem, steps, at)[moved]
    or value == steps[until].values[moved]
    or any during in at..until {
      some_clause_turns(problem, moved, steps[during].values, value)
    }
}

// Away from its turns, a clause can't tell a value from the next.
proof fn clause_is_flat(clause: Clause, setting: Int, values: [Value], value: Value, next: Value) {
  require 0 <= setting < values.size, -1 <= next - value <= 1
  require not turns_near(clause, setting, values, value)
  claim is_satisfied(clause, values.with_item_at(setting, value))
    == is_satisfied(clause, values.with_item_at(setting, next))
}

// Nor can the controller, at any of the writes that the value matters to.
proof fn write_is_flat(
  problem: Problem,
  steps: [Step],
  at: Int,
  until: Int,
  value: Value,
  next: Value,
  during: Int,
) {
  require is_path(problem, steps), is_next_write(steps, at, until), at <= during <= until
  require not is_edge(problem, steps, at, until, value), -1 <= next - value <= 1
  require is_accepted_at(problem, steps, at, until, value, during)
  claim is_accepted_at(problem, steps, at, until, next, during)

  // A clause is judged on the values just after the write, or if it's a lock on those just before.
  moved = steps[at].setting
  prove every clause in problem.clauses {
    if clause.is_on and during < until {
      is_satisfied(clause, steps[during].values.with_item_at(moved, value))
        == is_satisfied(clause, steps[during].values.with_item_at(moved, next))
    }
  } by {
    clause_is_flat(clause, moved, steps[during].values, value, next)
  }

  // These are the values just before.
  prove every clause in problem.clauses {
    if clause.is_on and during > at {
      is_satisfied(clause, steps[during - 1].values.with_item_at(moved, value))
        == is_satisfied(clause, steps[during - 1].values.with_item_at(moved, next))
    }
  } by {
    clause_is_flat(clause, moved, steps[during - 1].values, value, next)
  }
}

// Whether every edge that fits is at least this far from the desired value.
pub spec fn edges_are_beyond(
  problem: Problem,
  steps: [Step],
  at: Int,
  until: Int,
  distance: Int,
) -> Bool {
  require is_path(problem, steps), is_next_write(steps, at, until)

  every edge: Value {
    if is_edge(problem, steps, at, until, edge) and fits(problem, steps, at, until, edge) {
      (edge - problem.settings[steps[at].setting].desired).abs() >= distance
    }
  }
}

// By induction on its distance, so is any other value that fits.
proof fn value_is_beyond(
  problem: Problem,
  steps: [Step],
  at: Int,
  until: Int,
  distance: Int,
  value: Value,
) {
  require is_path(problem, steps), is_next_write(steps, at, until)

  spec setting = problem.settings[steps[at].setting]

  require setting.kind != :mode, edges_are_beyond(problem, steps, at, until, distance)
  require fits(problem, steps, at, until, value)
  decreases (value - setting.desired).abs()

  claim (value - setting.desired).abs() >= distance

  if not is_edge(problem, steps, at, until, value) {
    next: Value = if value < setting.desired { value + 1 } else { value - 1 }
    prove every during in at..=until {
      is_accepted_at(problem, steps, at, until, next, during)
    } by {
      write_is_flat(problem, steps, at, until, value, next, during)
    }

    value_is_beyond(problem, steps, at, until, distance, next)
  }
}

// By induction on `count`, changing one write changes that setting alone, until it's next written.
proof fn other_follows(
  problem: Problem,
  steps: [Step],
  at: Int,
  until: Int,
  other: [Step],
  count: Int,
) {
  require is_path(problem, steps), is_next_write(steps, at, until), 0 <= count <= steps.size
  require differs_only_in_write(at, steps, other), is_path(problem, other)
  claim values_after(problem, other, count)
    == values_with(problem, steps, at, until, other[at].values[steps[at].setting], count)

  if count > 0 { other_follows(problem, steps, at, until, other, count - 1) }
}

proof fn other_fits(problem: Problem, steps: [Step], at: Int, until: Int, other: [Step]) {
  require is_path(problem, steps), is_next_write(steps, at, until)
  require differs_only_in_write(at, steps, other), is_path(problem, other)

  spec value = other[at].values[steps[at].setting]

  claim fits(problem, steps, at, until, value)

  prove every during in at..=until { is_accepted_at(problem, steps, at, until, value, during) } by {
    other_follows(problem, steps, at, until, other, during)
    other_follows(problem, steps, at, until, other, during + 1)
  }
}

pub proof fn nothing_is_milder(problem: Problem, steps: [Step], at: Int, until: Int) {
  require is_path(problem, steps), is_next_write(steps, at, until)
  require edges_are_beyond(problem, steps, at, until, severity(problem, steps[at]))
  claim is_mild_at(problem, steps, at)

  moved = steps[at].setting
  prove every other: List<Step> {
    if problem.settings[moved].kind != :mode
        and differs_only_in_write(at, steps, other)
        and is_path(problem, other) {
      severity(problem, steps[at]) <= severity(problem, other[at])
    }
  } by {
    other_fits(problem, steps, at, until, other)
    value_is_beyond(
      problem,
      steps,
      at,
      until,
      severity(problem, steps[at]),
      other[at].values[moved],
    )
  }
}
