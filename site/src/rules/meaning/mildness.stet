// What the claims mean by mild detours.
import ../meaning { end_of, is_at_desired, is_path }
import ../problem { Problem, Step }

// The same writes wouldn't be accepted with some detours nearer and none farther.
pub spec fn is_mild(problem: Problem, steps: [Step]) -> Bool {
  every other: List<Step> {
    if is_as_mild(problem, steps, other) and is_path(problem, other) {
      every at, step in steps { severity(problem, step) <= severity(problem, other[at]) }
    }
  }
}

// Whether `other` writes the same settings in turn, with no value farther out.
pub spec fn is_as_mild(problem: Problem, steps: [Step], other: [Step]) -> Bool {
  other.size == steps.size and every at, step in steps { is_no_harsher(problem, step, other[at]) }
}

// Whether `other` is the same write, or one of the same quantity that's no farther out.
pub spec fn is_no_harsher(problem: Problem, step: Step, other: Step) -> Bool {
  is_same_write(step, other)
    or (other.setting == step.setting
      and problem.settings.get(step.setting) is some(setting)
      and setting.kind != :mode
      and severity(problem, other) <= severity(problem, step))
}

// How far a write is from its setting's desired value. A mode has no nearer or farther.
pub spec fn severity(problem: Problem, step: Step) -> Int {
  setting = problem.settings.get(step.setting) else return 0
  value = step.values.get(step.setting) else return 0
  if setting.kind == :mode { 0 } else { (value - setting.desired).abs() }
}

pub spec fn is_same_write(one: Step, other: Step) -> Bool {
  one.setting == other.setting and one.values.get(one.setting) == other.values.get(one.setting)
}

// Whether `other` is accepted, and leaves each desired value that `steps` leave.
pub spec fn gets_as_far(problem: Problem, steps: [Step], other: [Step]) -> Bool {
  is_path(problem, other) and every at in 0..problem.settings.size {
    if is_at_desired(problem, end_of(problem, steps), at) {
      is_at_desired(problem, end_of(problem, other), at)
    }
  }
}
