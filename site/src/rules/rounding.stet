// The proof that a search of the stops misses nothing. Each step of any order, rounded down to the
// stops, is a step too. So if the configurations that the stops lead to don't include the desired
// one, no order reaches it. None of this is compiled.
import ./clauses { Clause }
import ./meaning {
  end_of, is_at_desired, is_path, is_satisfied, is_step, is_workable, may_pass, values_after,
}
import ./controller { written }
import ./problem { Problem, Step }
import ./settings { Setting, Value }
import ./stops { are_enough, covers_clause, has_basics }

// A stop stays as it is. Any other value goes down to the next stop, through allowed values only.
spec fn rounds_to(setting: Setting, stops: [Value], value: Value, rounded: Value) -> Bool {
  stops.has(rounded)
    and rounded <= value
    and (every stop in stops { stop <= rounded or stop > value })
    and (rounded == value or every between in rounded..=value { may_pass(setting, between) })
}

pub spec fn all_round_to(
  settings: [Setting],
  stops: [List<Value>],
  values: [Value],
  rounded: [Value],
) -> Bool {
  settings.size == stops.size == values.size == rounded.size
    and every at, setting in settings { rounds_to(setting, stops[at], values[at], rounded[at]) }
}

spec fn round_down(setting: Setting, stops: [Value], value: Value) -> Value {
  require has_basics(setting, stops), stops.has(value) or may_pass(setting, value)
  decreases value - setting.low
  claim rounds_to(setting, stops, value, result)

  if stops.has(value) { value } else { round_down(setting, stops, value - 1) }
}

pub spec fn is_step_to_stop(
  problem: Problem,
  stops: [List<Value>],
  before: [Value],
  step: Step,
) -> Bool {
  is_step(problem, before, step)
    and step.setting < stops.size
    and stops[step.setting].has(step.values[step.setting])
}

// Whether no write of a stop leads out of the configurations in `reached`.
pub spec fn is_closed(
  problem: Problem,
  stops: [List<Value>],
  reached: Map<List<Value>, Size>,
) -> Bool {
  every before, _ in reached {
    every step: Step {
      if is_step_to_stop(problem, stops, before, step) { reached.has(step.values) }
    }
  }
}

// Rounding a configuration down never breaks a clause.
proof fn clause_survives(
  settings: [Setting],
  stops: [List<Value>],
  clause: Clause,
  values: [Value],
  rounded: [Value],
) {
  require all_round_to(settings, stops, values, rounded), covers_clause(settings, stops, clause)
  claim if is_satisfied(clause, values) { is_satisfied(clause, rounded) }
}

// Each step has a twin, which writes the rounded value to the rounded configuration.
pub proof fn step_survives(
  problem: Problem,
  stops: [List<Value>],
  before: [Value],
  rounded: List<Value>,
  step: Step,
) {
  require are_enough(problem, stops), is_step(problem, before, step)
  require all_round_to(problem.settings, stops, before, rounded)
  claim any twin: Step {
    is_step_to_stop(problem, stops, rounded, twin)
      and all_round_to(problem.settings, stops, step.values, twin.values)
  }

  at = step.setting
  (setting, value) = (problem.settings[at], step.values[at])
  stop = round_down(setting, stops[at], value)
  twin = Step { setting: at, values: written(rounded, at, stop) }
  prove all_round_to(problem.settings, stops, step.values, twin.values)

  prove every clause in problem.clauses {
    if clause.is_on and is_satisfied(clause, before) { is_satisfied(clause, rounded) }
  } by {
    clause_survives(problem.settings, stops, clause, before, rounded)
  }

  // The clauses hold after the twin and its locks hold before it, so the controller accepts it.
  prove is_step_to_stop(problem, stops, rounded, twin)
}

// By induction on `count`, every configuration on a path rounds to one that was reached.
proof fn path_stays_inside(
  problem: Problem,
  stops: [List<Value>],
  reached: Map<List<Value>, Size>,
  steps: [Step],
  count: Int,
) {
  require are_enough(problem, stops),
    is_closed(problem, stops, reached),
    reached.has(problem.current())
  require is_path(problem, steps), 0 <= count <= steps.size
  claim any rounded, _ in reached {
    all_round_to(problem.settings, stops, values_after(problem, steps, count), rounded)
  }

  if count > 0 {
    path_stays_inside(problem, stops, reached, steps, count - 1)
    (before, step) = (values_after(problem, steps, count - 1), steps[count - 1])
    prove every rounded, _ in reached {
      if all_round_to(problem.settings, stops, before, rounded) {
        any next, _ in reached { all_round_to(problem.settings, stops, step.values, next) }
      }
    } by {
      step_survives(problem, stops, before, rounded, step)
    }
  }
}

// Whether `other` has each desired value that `values` has.
pub spec fn keeps_desired(problem: Problem, values: [Value], other: [Value]) -> Bool {
  every at in 0..problem.settings.size {
    if is_at_desired(problem, values, at) { is_at_desired(problem, other, at) }
  }
}

// Wherever any writes end, something was reached that has all of the desired values that they have.
pub proof fn end_is_matched(
  problem: Problem,
  stops: [List<Value>],
  reached: Map<List<Value>, Size>,
  steps: [Step],
) {
  require are_enough(problem, stops), is_closed(problem, stops, reached)
  require reached.has(problem.current()), is_path(problem, steps)
  claim any rounded, _ in reached { keeps_desired(problem, end_of(problem, steps), rounded) }

  path_stays_inside(problem, stops, reached, steps, steps.size)
}

pub proof fn no_order_exists(
  problem: Problem,
  stops: [List<Value>],
  reached: Map<List<Value>, Size>,
) {
  require are_enough(problem, stops), is_closed(problem, stops, reached)
  require reached.has(problem.current()), not reached.has(problem.desired())
  claim every steps: List<Step> { not is_workable(problem, steps) }

  // The desired values are stops, so they round to themselves.
  prove every rounded, _ in reached {
    if all_round_to(problem.settings, stops, problem.desired(), rounded) {
      rounded == problem.desired()
    }
  }

  prove every steps: List<Step> { not is_workable(problem, steps) } by {
    path_stays_inside(problem, stops, reached, steps, steps.size)
  }
}
