// The answer that the page shows, kept together with the problem that it answers. `Report.new` is
// the whole way there: search, make the detours mild, and move the marked write.
import ./answer { Answer, eased, mark_is_no_clause, plans_in, steps_of, with_mark }
import ./controller { broken_clauses }
import ./meaning { has_order, is_path, is_shortest, is_valid, is_within_limits, is_workable }
import ./meaning/dead_ends { are_dead_ends }
import ./meaning/marks { is_latest_move }
import ./meaning/mildness { is_mild }
import ./meaning/rejections { are_broken }
import ./problem { Problem, Step }
import ./search { Budget, Outcome }

pub table Effort | label: Str | trials: Size | stops: Size | next: Effort? {
  quick          | "Quick"    | 2_000        | 20          | :standard
  standard       | "Standard" | 200_000      | 100         | :deep
  deep           | "Deep"     | 5_000_000    | 1_000       | none
}

fn Effort.budget(self) -> Budget { Budget { trials: @trials, stops: @stops } }

// No handler can pair an order with a problem that it doesn't solve, since only this file can make
// a Report. The answer is from a level below `effort` if that found an order and `effort` stopped.
pub type Report {
  pub readonly problem: Problem,
  pub readonly effort: Effort,
  pub readonly answered_at: Effort,
  pub readonly answer: Answer,
}
  // These two are the brief's three rules.
  claim if @answer is :found(order, _) { is_workable(@problem, order.steps) }
  claim if @answer is :impossible(_, _) { not has_order(@problem) }
  // An order is a shortest one unless it may be long, and the dead ends are the closest there are.
  claim if @answer is :found(order, false) { is_shortest(@problem, order.steps) }
  claim if @answer is :impossible(closest, rivals) {
    are_dead_ends(@problem, closest.steps, steps_of(rivals))
  }
  // Whatever writes she's shown are accepted, and they're mild or she's told that they may not be.
  claim every plan in plans_in(@answer) { is_path(@problem, plan.steps) }
  claim every plan in plans_in(@answer) { plan.may_be_harsh or is_mild(@problem, plan.steps) }

pub fn Report.new(problem: Problem, effort: Effort) -> Report {
  claim identical(result.problem, problem) and result.effort == effort
  claim (result.answer is not :invalid(_, _))
    == (is_valid(problem, problem.current()) and is_valid(problem, problem.desired()))
  claim if result.answer is :invalid(current, desired) {
    are_broken(current, problem, problem.current())
      and are_broken(desired, problem, problem.desired())
  }

  // The answer is that of the level which it's said to be from, with the detours eased and then
  // an order's marked write moved.
  spec plain = problem.unmarked()
  claim if result.answer is not :invalid(_, _) {
    found = eased(plain, search.search(plain, result.answered_at.budget()), effort.trials)
    result.answer == with_mark(problem, found, effort.trials)
      and (result.answered_at == effort
        or (Int(result.answered_at) < Int(effort) and result.answer is :found(_, _)))
  }

  // She's only left with a stop if no level up to hers finds an order.
  claim if result.answer is :stopped(_) {
    every lesser: Effort {
      if Int(lesser) <= Int(effort) { search.search(plain, lesser.budget()) is not :found(_, _) }
    }
  }

  current = broken_clauses(problem, problem.current())
  desired = broken_clauses(problem, problem.desired())
  if not current.is_empty() or not desired.is_empty() {
    return Report { problem, effort, answered_at: effort, answer: :invalid(current, desired) }
  }

  // The search never sees the mark, so that can't change what it finds.
  unmarked = problem.unmarked()
  (answered_at, outcome) = search_up_to(unmarked, effort)
  mild = eased(unmarked, outcome, effort.trials)
  proof mark_is_no_clause(problem, mild)
  Report { problem, effort, answered_at, answer: with_mark(problem, mild, effort.trials) }
}

// A search's outcome, and the level that it's from. If the one at `effort` stops, a lower level may
// still get to an order, since it lists fewer values and so needs far fewer trials.
fn search_up_to(problem: Problem, effort: Effort) -> (Effort, Outcome) {
  outcome = search.search(problem, effort.budget())
  if outcome is :stopped(_) {
    for level in reverse 0..Int(effort) {
      lesser = Effort.all[level]
      other = search.search(problem, lesser.budget())
      if other is :found(_, _) { return (lesser, other) }
    }
  }

  (effort, outcome)
}

// The order to propose, if one was found.
pub fn Report.order(self) -> List<Step>? {
  claim if result is some(steps) { is_workable(@problem, steps) }

  // Whoever follows it is never left with a broken clause, or with a value that they didn't ask
  // for.
  claim if result is some(steps) {
    every step in steps { is_valid(@problem, step.values) }
  }

  // Nor are they sent anywhere that they ruled out.
  claim if result is some(steps) {
    every step in steps {
      @problem.settings.get(step.setting) is some(setting)
        and step.values.get(step.setting) is some(value)
        and (value == setting.desired or is_within_limits(setting, value))
    }
  }

  claim if result is some(steps) and steps.last() is some(last) {
    every at, setting in @problem.settings { last.values.get(at) == setting.desired }
  }

  if @answer is :found(order, _) { order.steps } else { none }
}

// Searching further never loses an order.
pub proof fn deeper_search_keeps_an_order(problem: Problem, lesser: Effort, deeper: Effort) {
  require Int(lesser) <= Int(deeper)
  claim if Report(problem, lesser) returns first and Report(problem, deeper) returns second {
    if first.order() is not none { second.order() is not none }
  }
}

// A mark never changes whether an order is found, or its length, and changes no other answer.
pub proof fn mark_only_reorders(problem: Problem, effort: Effort) {
  claim if Report(problem, effort) returns marked
      and Report(problem.unmarked(), effort) returns plain {
    marked.answered_at == plain.answered_at
      and if plain.order() is some(before) {
        marked.order() is some(after)
          and after.size == before.size
          and is_latest_move(problem, before, after)
      } else {
        marked.answer == plain.answer
      }
  }

  // Both answers come from the same search, and the mark is applied to what that found.
  prove problem.unmarked().unmarked() == problem.unmarked()
  prove if Report(problem, effort) returns marked
      and Report(problem.unmarked(), effort) returns plain {
    marked.answered_at == plain.answered_at
  }

  prove if Report(problem.unmarked(), effort) returns plain and plain.answer is not :invalid(_, _) {
    plain.answer == eased(
      problem.unmarked(),
      search.search(problem.unmarked(), plain.answered_at.budget()),
      effort.trials,
    )
  }

  prove if Report(problem, effort) returns marked
      and Report(problem.unmarked(), effort) returns plain
      and plain.answer is not :invalid(_, _) {
    marked.answer == with_mark(problem, plain.answer, effort.trials)
  }
}
