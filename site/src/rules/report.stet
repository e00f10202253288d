// The answer that the page shows, kept together with the problem that it answers.
import ./closest { as_far_is_as_good }
import ./controller { broken_clauses }
import ./meaning {
  are_broken, are_rivals, can_be_made, end_of, gets_as_far, honors_mark, is_best_try, is_mild,
  is_path, is_shortest, is_unmade, is_valid, is_within_limits, is_workable,
}
import ./mild { make_mild }
import ./problem { Problem, Rival, Step }
import ./search { Limits, Outcome }
import ./write_last { honor_mark }

pub table Effort | label: Str | trials: Size | stops: Size | next: Effort? {
  quick          | "Quick"    | 2_000        | 20          | :standard
  standard       | "Standard" | 200_000      | 100         | :deep
  deep           | "Deep"     | 5_000_000    | 1_000       | none
}

fn Effort.limits(self) -> Limits { Limits { trials: @trials, stops: @stops } }

// There's no search while the current or the desired values break a clause themselves.
pub type Answer = invalid(current: List<Size>, desired: List<Size>) | searched(Outcome)

// No handler can pair an order with a problem that it doesn't solve, since only this file can make
// a Report. The answer is from a level below `effort` if that found an order and `effort` stopped.
pub type Report {
  pub readonly problem: Problem,
  pub readonly effort: Effort,
  pub readonly answered_at: Effort,
  pub readonly answer: Answer,
}
  claim if @answer is :searched(outcome) { is_path(@problem, outcome.steps) }
  claim if @answer is :searched(outcome) and outcome.verdict == :found {
    is_workable(@problem, outcome.steps)
  }
  claim if @answer is :searched(outcome) and outcome.verdict == :found and not outcome.may_be_long {
    is_shortest(@problem, outcome.steps)
  }
  // Whatever writes she's shown, they're mild or she's told that they may not be.
  claim if @answer is :searched(outcome) and outcome.verdict is :found | :impossible {
    outcome.may_be_harsh or is_mild(@problem, outcome.steps)
  }
  claim if @answer is :searched(outcome) and outcome.verdict == :impossible {
    every rival in outcome.rivals { rival.may_be_harsh or is_mild(@problem, rival.steps) }
  }
  claim if @answer is :searched(outcome) and outcome.verdict == :impossible {
    every steps: List<Step> { not is_workable(@problem, steps) }
  }
  claim if @answer is :searched(outcome) and outcome.verdict == :impossible {
    is_best_try(@problem, outcome.steps, none)
      and are_rivals(@problem, end_of(@problem, outcome.steps), outcome.rivals)
  }

pub fn Report.new(problem: Problem, effort: Effort) -> Report {
  claim identical(result.problem, problem) and result.effort == effort
  claim (result.answer is :searched(_))
    == (is_valid(problem, problem.current()) and is_valid(problem, problem.desired()))
  claim if result.answer is :invalid(current, desired) {
    are_broken(current, problem, problem.current())
      and are_broken(desired, problem, problem.desired())
  }

  // The answer is that of the level which it's said to be from, with the detours eased and then
  // an order's marked write moved.
  spec plain = problem.unmarked()
  claim if result.answer is :searched(outcome) {
    found = eased(plain, search.search(plain, result.answered_at.limits()), effort)
    outcome == honor_mark(problem, found, effort.trials)
      and (result.answered_at == effort
        or (Int(result.answered_at) < Int(effort) and outcome.verdict == :found))
  }

  // She's only left with a stop if no level up to hers finds an order.
  claim if result.answer is :searched(outcome)
      and outcome.verdict is :out_of_trials | :out_of_stops {
    every lesser: Effort {
      if Int(lesser) <= Int(effort) { search.search(plain, lesser.limits()).verdict != :found }
    }
  }

  // The search never sees the mark, so that can't change what it finds.
  report = search_report(problem.unmarked(), effort)
  proof if report.answer is :searched(outcome) { mark_is_no_clause(problem, outcome) }
  answer: Answer = match report.answer {
    :searched(outcome) => :searched(honor_mark(problem, outcome, effort.trials))
    else => report.answer
  }

  Report { ..report, problem, answer }
}

// What holds of an outcome with no mark holds with one.
proof fn mark_is_no_clause(problem: Problem, outcome: Outcome) {
  spec plain = problem.unmarked()
  spec end = end_of(problem, outcome.steps)
  claim if is_shortest(plain, outcome.steps) { is_shortest(problem, outcome.steps) }
  claim if is_mild(plain, outcome.steps) { is_mild(problem, outcome.steps) }
  claim if is_best_try(plain, outcome.steps, none) { is_best_try(problem, outcome.steps, none) }
  claim every rival in outcome.rivals {
    if is_mild(plain, rival.steps) { is_mild(problem, rival.steps) }
  }

  claim if are_rivals(plain, end, outcome.rivals) { are_rivals(problem, end, outcome.rivals) }

  prove every steps: List<Step> { is_path(plain, steps) == is_path(problem, steps) }
  prove every setting: Size { can_be_made(plain, setting) == can_be_made(problem, setting) }
  prove every rival in outcome.rivals {
    every setting: Size {
      if is_best_try(plain, rival.steps, setting) { is_best_try(problem, rival.steps, setting) }
    }
  }
}

fn search_report(problem: Problem, effort: Effort) -> Report {
  current = broken_clauses(problem, problem.current())
  desired = broken_clauses(problem, problem.desired())
  if not current.is_empty() or not desired.is_empty() {
    return Report { problem, effort, answered_at: effort, answer: :invalid(current, desired) }
  }

  outcome = search.search(problem, effort.limits())

  // A lower level lists fewer values, so it may get to an order in far fewer trials.
  if outcome.verdict is :out_of_trials | :out_of_stops {
    for level in reverse 0..Int(effort) {
      lesser = Effort.all[level]
      other = search.search(problem, lesser.limits())
      if other.verdict == :found {
        answer = Answer.searched(eased(problem, other, effort))
        return Report { problem, effort, answered_at: lesser, answer }
      }
    }
  }

  Report {
    problem,
    effort,
    answered_at: effort,
    answer: :searched(eased(problem, outcome, effort)),
  }
}

// The order, or each dead end, gets as many trials as the search did to make its detours mild.
fn eased(problem: Problem, outcome: Outcome, effort: Effort) -> Outcome {
  proved require is_path(problem, outcome.steps)
  proved require if outcome.verdict == :impossible { are_dead_ends(problem, outcome) }
  claim result.verdict == outcome.verdict and result.may_be_long == outcome.may_be_long
  claim gets_as_far(problem, outcome.steps, result.steps)
    and result.steps.size <= outcome.steps.size
  claim if is_workable(problem, outcome.steps) { is_workable(problem, result.steps) }
  claim if result.verdict is :found | :impossible {
    result.may_be_harsh or is_mild(problem, result.steps)
  } else {
    result == outcome
  }

  claim if result.verdict == :impossible {
    are_dead_ends(problem, result)
      and every rival in result.rivals { rival.may_be_harsh or is_mild(problem, rival.steps) }
  }

  if outcome.verdict is :out_of_trials | :out_of_stops { return outcome }
  var steps = copy outcome.steps
  may_be_harsh = not make_mild(problem, edit steps, effort.trials)
  if outcome.verdict == :found { return Outcome { ..outcome, steps, may_be_harsh } }

  rivals = outcome.rivals.map(rival => eased_rival(problem, rival, effort))
  proof as_far_is_as_good(problem, outcome.steps, steps, none)
  prove every setting: Size {
    is_unmade(problem, end_of(problem, steps), setting)
      == is_unmade(problem, end_of(problem, outcome.steps), setting)
  }

  // Each rival is still the best try at its change, for the same reason as the closest.
  prove every at, rival in outcome.rivals {
    every setting: Size {
      if is_best_try(problem, rival.steps, setting) {
        is_best_try(problem, rivals[at].steps, setting)
      }
    }
  } by {
    // The lemma is used once for each change.
    as_far_is_as_good(problem, rival.steps, rivals[at].steps, setting)
  }

  Outcome { ..outcome, steps, may_be_harsh, rivals }
}

fn eased_rival(problem: Problem, rival: Rival, effort: Effort) -> Rival {
  proved require is_path(problem, rival.steps)
  claim gets_as_far(problem, rival.steps, result.steps) and result.steps.size < Size.max_items()
  claim result.may_be_harsh or is_mild(problem, result.steps)

  var steps = copy rival.steps
  may_be_harsh = not make_mild(problem, edit steps, effort.trials)
  Rival { steps, may_be_harsh }
}

spec fn are_dead_ends(problem: Problem, outcome: Outcome) -> Bool {
  is_best_try(problem, outcome.steps, none)
    and are_rivals(problem, end_of(problem, outcome.steps), outcome.rivals)
}

// The order to propose, if one was found.
pub fn Report.order(self) -> List<Step>? {
  claim if result is some(steps) { is_workable(@problem, steps) }

  // Whoever follows it is never left with a broken clause, or with a value that they didn't ask
  // for.
  claim if result is some(steps) {
    every step in steps { is_valid(@problem, step.values) }
  }

  // Nor are they sent anywhere that they ruled out.
  claim if result is some(steps) {
    every step in steps {
      @problem.settings.get(step.setting) is some(setting)
        and step.values.get(step.setting) is some(value)
        and (value == setting.desired or is_within_limits(setting, value))
    }
  }

  claim if result is some(steps) and steps.last() is some(last) {
    every at, setting in @problem.settings { last.values.get(at) == setting.desired }
  }

  if @answer is :searched(outcome) and outcome.verdict == :found { outcome.steps } else { none }
}

// Searching further never loses an order.
pub proof fn deeper_search_keeps_an_order(problem: Problem, lesser: Effort, deeper: Effort) {
  require Int(lesser) <= Int(deeper)
  claim if Report(problem, lesser) returns first and Report(problem, deeper) returns second {
    if first.order() is not none { second.order() is not none }
  }
}

// A mark never changes whether an order is found, or its length, and changes no other answer.
pub proof fn mark_only_reorders(problem: Problem, effort: Effort) {
  claim if Report(problem, effort) returns marked
      and Report(problem.unmarked(), effort) returns plain {
    marked.answered_at == plain.answered_at
      and if plain.order() is some(before) {
        marked.order() is some(after)
          and after.size == before.size
          and honors_mark(problem, before, after)
      } else {
        marked.answer == plain.answer
      }
  }

  // Both answers come from the same search, and the mark is applied to what that found.
  prove problem.unmarked().unmarked() == problem.unmarked()
  prove if Report(problem, effort) returns marked
      and Report(problem.unmarked(), effort) returns plain {
    marked.answered_at == plain.answered_at
  }

  prove if Report(problem.unmarked(), effort) returns plain and plain.answer is :searched(outcome) {
    outcome == eased(
      problem.unmarked(),
      search.search(problem.unmarked(), plain.answered_at.limits()),
      effort,
    )
  }

  prove if Report(problem, effort) returns marked
      and Report(problem.unmarked(), effort) returns plain
      and plain.answer is :searched(outcome) {
    marked.answer == :searched(honor_mark(problem, outcome, effort.trials))
  }
}
