// Waste is how many writes an order makes beyond one for each change. So the order with the least
// waste is the shortest.
import ./meaning { is_at_desired, is_step }
import ./problem { Problem, Step }
import ./rounding { keeps_desired }
import ./settings { Setting, Value }

// How many extra writes a write costs an order. A desired value costs none, and a detour costs one.
// A detour from the desired value costs two, since the setting has to come back.
pub type Waste = Int where 0 <= it <= 2

pub spec fn waste_of(setting: Setting, before: Value, after: Value) -> Waste {
  if after == setting.desired { 0 } else if before == setting.desired { 2 } else { 1 }
}

// Whether the controller accepts a step, and it changes a value at the cost of `waste`.
pub spec fn wastes(problem: Problem, before: [Value], step: Step, waste: Int) -> Bool {
  is_step(problem, before, step)
    and step.values[step.setting] != before[step.setting]
    and waste_of(problem.settings[step.setting], before[step.setting], step.values[step.setting])
      == waste
}

// How many settings aren't at their desired values, and so need at least one more write.
pub spec fn still_to_write(problem: Problem, values: [Value]) -> Int {
  opaque

  claim result >= 0

  range_list(0, problem.settings.size).count(at => not is_at_desired(problem, values, at))
}

// A write is either progress or waste.
pub proof fn step_is_accounted_for(problem: Problem, before: [Value], step: Step) {
  require is_step(problem, before, step)

  spec progress = still_to_write(problem, before) - still_to_write(problem, step.values)
  claim if step.values[step.setting] == before[step.setting] {
    step.values == before
  } else {
    wastes(problem, before, step, 1 - progress)
  }
}

pub proof fn more_desired_needs_less(problem: Problem, values: [Value], other: [Value]) {
  require keeps_desired(problem, values, other)
  claim still_to_write(problem, other) <= still_to_write(problem, values)
}
