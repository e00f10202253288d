// What the page says of a problem, and the two stages that turn a search's outcome into that.
import ./closest { easing_keeps_dead_ends }
import ./meaning { is_path, is_shortest, is_workable }
import ./meaning/dead_ends { are_dead_ends, can_be_made, is_best_try }
import ./meaning/mildness { gets_as_far, is_mild }
import ./mild { Plan, make_mild }
import ./problem { Problem, Step }
import ./search { Outcome, Shortage }
import ./write_last { move_marked_write }

// There's no search while the current or the desired values break a clause themselves. The other
// cases are those of a search's Outcome, with each list of writes made into a plan.
pub type Answer =
  | invalid(current: List<Size>, desired: List<Size>)
  | found(order: Plan, may_be_long: Bool)
  | impossible(closest: Plan, rivals: List<Plan>)
  | stopped(Shortage)

// All the writes that an answer shows.
pub spec fn plans_in(answer: Answer) -> [Plan] {
  match answer {
    :found(order, _) => [order]
    :impossible(closest, rivals) => [closest] + rivals
    :invalid(_, _) | :stopped(_) => []
  }
}

pub spec fn steps_of(plans: [Plan]) -> [List<Step>] { plans.map(plan => plan.steps) }

// Makes the detours mild. The order, or each dead end, gets `max_trials` of its own.
pub fn eased(problem: Problem, outcome: Outcome, max_trials: Size) -> Answer {
  proved require if outcome is :found(steps, _) { is_workable(problem, steps) }
  proved require if outcome is :impossible(closest, rivals) {
    are_dead_ends(problem, closest, rivals)
  }

  claim every plan in plans_in(result) {
    is_path(problem, plan.steps) and (plan.may_be_harsh or is_mild(problem, plan.steps))
  }

  // The verdict stays as it was, and no write is added.
  claim if outcome is :stopped(shortage) { result == :stopped(shortage) }
  claim if outcome is :found(steps, was_long) {
    result is :found(order, may_be_long)
      and may_be_long == was_long
      and is_workable(problem, order.steps)
      and order.steps.size <= steps.size
  }

  claim if outcome is :impossible(steps, _) {
    result is :impossible(closest, rivals)
      and are_dead_ends(problem, closest.steps, steps_of(rivals))
      and gets_as_far(problem, steps, closest.steps)
      and closest.steps.size <= steps.size
  }

  match outcome {
    :found(steps, may_be_long) => :found(make_mild(problem, steps, max_trials), may_be_long)
    :impossible(steps, others) => {
      closest = make_mild(problem, steps, max_trials)
      rivals = others.map(other => make_mild(problem, other, max_trials))
      proof easing_keeps_dead_ends(problem, steps, others, closest.steps, steps_of(rivals))
      :impossible(closest, rivals)
    }
    :stopped(shortage) => :stopped(shortage)
  }
}

// Moves an order's marked write. Any other answer takes no notice of the mark.
pub fn with_mark(problem: Problem, take answer: Answer, max_trials: Size) -> Answer {
  proved require if answer is :found(order, _) { is_workable(problem, order.steps) }

  :found(order, may_be_long) = answer else return answer
  :found(move_marked_write(problem, order, max_trials), may_be_long)
}

// What holds of an answer with no mark holds with one.
pub proof fn mark_is_no_clause(problem: Problem, answer: Answer) {
  spec plain = problem.unmarked()
  claim every plan in plans_in(answer) {
    if is_mild(plain, plan.steps) { is_mild(problem, plan.steps) }
  }

  claim if answer is :found(order, _) and is_shortest(plain, order.steps) {
    is_shortest(problem, order.steps)
  }

  claim if answer is :impossible(closest, rivals)
      and are_dead_ends(plain, closest.steps, steps_of(rivals)) {
    are_dead_ends(problem, closest.steps, steps_of(rivals))
  }

  prove every steps: List<Step> { is_path(plain, steps) == is_path(problem, steps) }
  prove every setting: Size { can_be_made(plain, setting) == can_be_made(problem, setting) }
  prove every steps: List<Step> {
    every done: Size? {
      if is_best_try(plain, steps, done) { is_best_try(problem, steps, done) }
    }
  }
}
