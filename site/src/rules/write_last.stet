// Moves the marked setting's final write to the end of an order, if the controller accepts that.
import ./controller { objections_to, written }
import ./meaning {
  differs_only_at, end_of, honors_mark, is_accepted_move, is_allowed, is_marked_write, is_mild,
  is_moved, is_path, is_same_write, is_step, is_workable, values_after,
}
import ./mild { make_mild }
import ./problem { Problem, Step }
import ./search { Outcome }

// A write of the moved order, and the clauses that reject it.
pub data Obstacle { step: Step, clauses: List<Size> }

// The mark is only a preference, so an order that can't be moved is left as it is.
pub fn honor_mark(problem: Problem, outcome: Outcome, max_trials: Size) -> Outcome {
  proved require if outcome.verdict == :found { is_workable(problem, outcome.steps) }
  claim result == Outcome { ..outcome, steps: result.steps, may_be_harsh: result.may_be_harsh }
  claim result.steps.size == outcome.steps.size
  claim if outcome.verdict == :found {
    is_workable(problem, result.steps) and honors_mark(problem, outcome.steps, result.steps)
  }

  claim result == outcome or result.may_be_harsh or is_mild(problem, result.steps)
  claim if outcome.verdict != :found
      or every step in outcome.steps { problem.marked != step.setting } {
    result == outcome
  }

  if outcome.verdict != :found { return outcome }
  at = write_to_move(problem, outcome.steps) else return outcome
  moved = moved_to_end(problem, outcome.steps, at)
  if first_obstacle(problem, moved) is not none { return outcome }

  // A detour may only have been so far out because of the write that has moved.
  var steps = copy moved
  is_settled = make_mild(problem, edit steps, max_trials)

  // That can drop a write if the order isn't a shortest one, but Ways out promises a count that
  // takes no notice of the mark.
  if steps.size < moved.size {
    return Outcome { ..outcome, steps: moved, may_be_harsh: true }
  }

  Outcome { ..outcome, steps, may_be_harsh: not is_settled }
}

// Why the marked setting's final write isn't at the end of an order.
pub fn obstacle_to_mark(problem: Problem, steps: [Step]) -> Obstacle? {
  proved require is_workable(problem, steps)

  // She's told whenever the mark goes unmet, and only then.
  claim if result is none {
    (every step in steps { problem.marked != step.setting })
      or any moved: List<Step> { is_accepted_move(problem, steps, moved) }
  } else {
    every moved: List<Step> { not is_accepted_move(problem, steps, moved) }
  }

  first_obstacle(problem, moved_to_end(problem, steps, try write_to_move(problem, steps)))
}

// The position of the marked setting's final write, unless that's already at the end.
fn write_to_move(problem: Problem, steps: [Step]) -> Size? {
  at = try steps.find_last_where(step => problem.marked == step.setting)
  if at == steps.size - 1 { none } else { at }
}

// Whether each step is one write that she allows, whatever the controller makes of it.
spec fn are_writes(problem: Problem, steps: [Step]) -> Bool {
  every at, step in steps {
    step.values.size == problem.settings.size
      and differs_only_at(step.setting, values_after(problem, steps, at), step.values)
      and is_allowed(problem.settings[step.setting], step.values[step.setting])
  }
}

fn moved_to_end(problem: Problem, steps: [Step], at: Size) -> List<Step> {
  proved require is_workable(problem, steps) and is_marked_write(problem, steps, at)
  claim is_moved(at, steps.size - 1, steps, result) and are_writes(problem, result)
  claim end_of(problem, result) == problem.desired()
  claim every moved: List<Step> {
    if is_accepted_move(problem, steps, moved) { moved == result }
  }

  setting = steps[at].setting
  held = problem.after(steps[..at])[setting]
  later = steps[at + 1..].map(step => Step { ..step, values: written(step.values, setting, held) })
  order = steps[..at] + later + [Step { setting, values: problem.desired() }]
  proof final_write_stays(problem, steps, at, steps.size - 1)
  prove is_moved(at, steps.size - 1, steps, order)
  prove are_writes(problem, order)
  prove every moved: List<Step> {
    if is_moved(at, steps.size - 1, steps, moved) and is_path(problem, moved) { moved == order }
  } by {
    same_writes_agree(problem, moved, order, order.size)
  }

  order
}

// By induction on `later`, a setting keeps the value of its final write.
proof fn final_write_stays(problem: Problem, steps: [Step], at: Int, later: Int) {
  require is_path(problem, steps), is_marked_write(problem, steps, at), at <= later < steps.size
  claim steps[later].values[steps[at].setting] == steps[at].values[steps[at].setting]

  if later > at { final_write_stays(problem, steps, at, later - 1) }
}

// By induction on `count`, the same writes leave the same configurations.
proof fn same_writes_agree(problem: Problem, one: [Step], other: [Step], count: Int) {
  require are_writes(problem, one), are_writes(problem, other), 0 <= count <= one.size == other.size
  require every at, step in one { is_same_write(step, other[at]) }
  claim every at in 0..count { one[at] == other[at] }

  if count > 0 { same_writes_agree(problem, one, other, count - 1) }
}

fn first_obstacle(problem: Problem, steps: [Step]) -> Obstacle? {
  proved require are_writes(problem, steps)
  claim (result is none) == is_path(problem, steps)

  for at, step in steps {
    invariant every earlier in 0..at {
      is_step(problem, values_after(problem, steps, earlier), steps[earlier])
    }

    before = problem.after(steps[..at])
    prove step.values == before.with_item_at(step.setting, step.value())
    clauses = objections_to(problem, before, step.setting, step.value())
    if not clauses.is_empty() { return Obstacle { step, clauses } }
  }

  none
}
