// Moves the marked setting's final write to the end of an order, if the controller accepts that.
import ./controller { objections_to, written }
import ./meaning { is_mild, is_workable }
import ./mild { make_mild }
import ./problem { Problem, Step }
import ./search { Outcome }

// A write of the moved order, and the clauses that reject it.
pub data Obstacle { step: Step, clauses: List<Size> }

// The mark is only a preference, so an order that can't be moved is left as it is.
pub fn honor_mark(problem: Problem, outcome: Outcome, max_trials: Size) -> Outcome {
  proved require if outcome.verdict == :found { is_workable(problem, outcome.steps) }

  if outcome.verdict != :found { return outcome }
  at = write_to_move(problem, outcome.steps) else return outcome
  moved = moved_to_end(problem, outcome.steps, at)
  if first_obstacle(problem, moved) is not none { return outcome }

  // A detour may only have been so far out because of the write that has moved.
  var steps = copy moved
  is_settled = make_mild(problem, edit steps, max_trials)

  // That can drop a write if the order isn't a shortest one, but Ways out promises a count that
  // takes no notice of the mark.
  if steps.size < moved.size {
    return Outcome { ..outcome, steps: moved, may_be_harsh: true }
  }

  Outcome { ..outcome, steps, may_be_harsh: not is_settled }
}

// Why the marked setting's final write isn't at the end of an order.
pub fn obstacle_to_mark(problem: Problem, steps: [Step]) -> Obstacle? {
  first_obstacle(problem, moved_to_end(problem, steps, try write_to_move(problem, steps)))
}

// The position of the marked setting's final write, unless that's already at the end.
fn write_to_move(problem: Problem, steps: [Step]) -> Size? {
  at = try steps.find_last_where(step => problem.marked == step.setting)
  if at == steps.size - 1 { none } else { at }
}

fn moved_to_end(problem: Problem, steps: [Step], at: Size) -> List<Step> {
  setting = steps[at].setting
  held = problem.after(steps[..at])[setting]
  later = steps[at + 1..].map(step => Step { ..step, values: written(step.values, setting, held) })
  steps[..at] + later + [Step { setting, values: problem.desired() }]
}

fn first_obstacle(problem: Problem, steps: [Step]) -> Obstacle? {
  for at, step in steps {
    clauses = objections_to(problem, problem.after(steps[..at]), step.setting, step.value())
    if not clauses.is_empty() { return Obstacle { step, clauses } }
  }

  none
}
