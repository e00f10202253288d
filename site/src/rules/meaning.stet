// What the claims mean by a valid configuration and a workable order. The brief's three rules come
// first, and Report (report.stet) claims them of every answer. The folder meaning/ defines the
// page's other promises.
//
// None of this is compiled, here or in that folder, and it calls none of the code that it judges.
import ./clauses { Clause, Comparison }
import ./problem { Problem, Step }
import ./settings { Setting, Value }

// 1. Every step of a proposed order satisfies every clause.
pub spec fn is_path(problem: Problem, steps: [Step]) -> Bool {
  every at, step in steps { is_step(problem, values_after(problem, steps, at), step) }
}

// 2. The last step leaves exactly the desired values.
pub spec fn is_workable(problem: Problem, steps: [Step]) -> Bool {
  is_path(problem, steps)
    and values_after(problem, steps, steps.size) == problem.settings.map(setting => setting.desired)
}

// 3. A search that stops at its limit never claims that no order exists. The page says so only if
// this is false, whatever the limit.
pub spec fn has_order(problem: Problem) -> Bool {
  any steps: List<Step> { is_workable(problem, steps) }
}

// One write that the controller accepts and the engineer allows.
pub spec fn is_step(problem: Problem, before: [Value], step: Step) -> Bool {
  before.size == problem.settings.size
    and is_accepted(problem, step.setting, before, step.values)
    and is_allowed(problem.settings[step.setting], step.values[step.setting])
}

// The controller takes one setting at a time. It rejects a write that leaves a clause broken, or
// that changes a setting while it's locked.
pub spec fn is_accepted(problem: Problem, setting: Int, before: [Value], after: [Value]) -> Bool {
  differs_only_at(setting, before, after)
    and is_valid(problem, after)
    and (after[setting] == before[setting] or is_unlocked(problem, setting, before))
}

pub spec fn is_valid(problem: Problem, values: [Value]) -> Bool {
  every clause in problem.clauses {
    if clause.is_on and clause.locked is none { is_satisfied(clause, values) }
  }
}

pub spec fn is_unlocked(problem: Problem, setting: Int, values: [Value]) -> Bool {
  every clause in problem.clauses {
    if clause.is_on and clause.locked is some(locked) and locked == setting {
      is_satisfied(clause, values)
    }
  }
}

pub spec fn is_satisfied(clause: Clause, values: [Value]) -> Bool {
  if every condition in clause.conditions { is_true(condition, values) } {
    any need in clause.needs { is_true(need, values) }
  }
}

pub spec fn is_true(comparison: Comparison, values: [Value]) -> Bool {
  left = values.get(comparison.setting) else return false
  if comparison.other is some(other) and other >= values.size { return false }
  base = if comparison.other is some(other) { values[other] } else { 0 }
  excess = left - base - comparison.amount
  match comparison.relation {
    :at_most => excess <= 0
    :below => excess < 0
    :at_least => excess >= 0
    :above => excess > 0
    :equal => excess == 0
    :unequal => excess != 0
  }
}

pub spec fn differs_only_at(setting: Int, before: [Value], after: [Value]) -> Bool {
  0 <= setting < before.size
    and after.size == before.size
    and every other in 0..before.size { other == setting or after[other] == before[other] }
}

// Whether the engineer lets this value be written.
pub spec fn is_allowed(setting: Setting, value: Int) -> Bool {
  value == setting.desired or may_pass(setting, value)
}

// Whether the engineer lets a setting pass through this value on the way.
pub spec fn may_pass(setting: Setting, value: Int) -> Bool {
  setting.may_detour and setting.low <= value <= setting.high and is_within_limits(setting, value)
}

pub spec fn is_within_limits(setting: Setting, value: Int) -> Bool {
  (if setting.limits.lowest is some(lowest) { value >= lowest })
    and (if setting.limits.highest is some(highest) { value <= highest })
    and every option in setting.limits.unticked { value != option }
}

// The configuration after the first `count` steps.
pub spec fn values_after(problem: Problem, steps: [Step], count: Int) -> [Value] {
  require 0 <= count <= steps.size

  if count == 0 {
    problem.settings.map(setting => setting.current)
  } else {
    steps[count - 1].values
  }
}

pub spec fn end_of(problem: Problem, steps: [Step]) -> [Value] {
  values_after(problem, steps, steps.size)
}

pub spec fn is_at_desired(problem: Problem, values: [Value], at: Int) -> Bool {
  problem.settings.get(at) is some(setting) and values.get(at) == setting.desired
}

pub spec fn is_shortest(problem: Problem, steps: [Step]) -> Bool {
  every other: List<Step> {
    if is_workable(problem, other) { steps.size <= other.size }
  }
}
