// A write is idle if it gives its setting the value that it already has. Easing a detour can leave
// one, though only in writes that weren't as few as they could be.
import ./meaning { is_path, values_after }
import ./meaning/mildness { gets_as_far }
import ./problem { Problem, Step }

// Drops each idle write from position `from` until just before `to`.
pub fn drop_idle_writes(problem: Problem, edit steps: List<Step>, from: Size, to: Size) {
  proved require is_path(problem, steps) and from <= to <= steps.size
  claim gets_as_far(problem, old steps, steps)
  claim steps.size < (old steps).size or steps == old steps

  for at in reverse from..to {
    invariant gets_as_far(problem, old steps, steps) and at <= steps.size <= (old steps).size

    if is_idle(problem, steps, at) { _ = steps.remove(at) }
  }
}

fn is_idle(problem: Problem, steps: [Step], at: Size) -> Bool {
  proved require is_path(problem, steps) and at < steps.size
  claim result == (steps[at].values == values_after(problem, steps, at))

  setting = steps[at].setting
  held = if at == 0 { problem.settings[setting].current } else { steps[at - 1].values[setting] }
  steps[at].value() == held
}
