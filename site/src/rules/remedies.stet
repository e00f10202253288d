// Small changes to a problem that has no order, after which it has one.
import ./meaning { differs_only_in_detours, has_clause_off, has_order, is_hopeless }
import ./problem { Problem }
import ./report { Report }
import ./search

pub type Concession = allow_detours(settings: List<Size>) | switch_off(clause: Size)

pub data Remedy { concession: Concession, writes: Size }

// If a search stopped at its limit, there may be more remedies than those that are offered.
pub data Remedies { offered: List<Remedy>, has_stopped: Bool }

pub fn Concession.applied_to(self, take problem: Problem) -> Problem {
  claim match self {
    :allow_detours(settings) => differs_only_in_detours(old problem, result)
      and every at, setting in result.settings {
        setting.may_detour == ((old problem).settings[at].may_detour or settings.has(at))
      }
    :switch_off(at) => has_clause_off(old problem, at, result)
  }

  match self {
    :allow_detours(settings) => for at in settings { problem.settings[at].may_detour = true }
    :switch_off(at) => problem.clauses[at].is_on = false
  }

  problem
}

// Whether the page's own search gives the promised order, once the concession is made.
spec fn keeps_promise(blocked: Report, remedy: Remedy) -> Bool {
  Report(remedy.concession.applied_to(blocked.problem), blocked.effort).order()?.size
    == remedy.writes
}

// Detours come first, since they leave the controller's rules as they are.
pub fn find_remedies(blocked: Report) -> Remedies {
  require blocked.answer is :searched(_)
  claim every remedy in result.offered { keeps_promise(blocked, remedy) }

  // Each search goes as far as the engineer chose, and none stops without her being told.
  claim before Report.new(_, effort) { effort == blocked.effort }
  claim result.has_stopped == any search.search(_, _) returned outcome {
    outcome.verdict is :out_of_trials | :out_of_stops
  }

  // Nobody is told that there's no way out when there is one.
  claim if result.offered.is_empty() and not result.has_stopped { is_hopeless(blocked.problem) }

  problem = blocked.problem
  var has_stopped = false
  fixed = positions(problem.settings.size).filter(at => not problem.settings[at].may_detour)
  var offered = fixed.filter_map(at => attempt(blocked, :allow_detours([at]), edit has_stopped))
  if offered.is_empty() and several_detours(blocked, fixed, edit has_stopped) is some(remedy) {
    offered.push(remedy)
  }

  for at, clause in problem.clauses {
    invariant every remedy in offered { keeps_promise(blocked, remedy) }
    invariant if offered.is_empty() and not has_stopped {
      every changed: Problem {
        if differs_only_in_detours(problem, changed)
            or any off in 0..at { has_clause_off(problem, off, changed) } {
          not has_order(changed)
        }
      }
    }

    if clause.is_on and attempt(blocked, :switch_off(at), edit has_stopped) is some(remedy) {
      offered.push(remedy)
    }

    // A clause that's already off needs no attempt, since that would be the problem as it is.
    prove every changed: Problem {
      if has_clause_off(problem, at, changed) {
        changed
          == if clause.is_on { Concession.switch_off(at).applied_to(problem) } else { problem }
      }
    }
  }

  Remedies { offered, has_stopped }
}

fn positions(count: Size) -> List<Size> { List.filled_by(count, at => at) }

// Sets `has_stopped` if a limit leaves it undecided whether the concession gives an order.
fn attempt(blocked: Report, concession: Concession, edit has_stopped: Bool) -> Remedy? {
  claim if old has_stopped { has_stopped }
  claim if result is some(remedy) {
    keeps_promise(blocked, remedy)
  } else {
    has_stopped or not has_order(concession.applied_to(blocked.problem))
  }

  :searched(outcome) = Report(concession.applied_to(blocked.problem), blocked.effort).answer
    else panic("a concession never breaks a clause")
  match outcome.verdict {
    :found => return Remedy { concession, writes: outcome.steps.size }
    :impossible => {}
    :out_of_trials | :out_of_stops => has_stopped = true
  }

  none
}

// Allows every detour, and then takes back each that turns out not to be needed.
fn several_detours(blocked: Report, fixed: [Size], edit has_stopped: Bool) -> Remedy? {
  proved require every at, setting in blocked.problem.settings {
    setting.may_detour or fixed.has(at)
  }

  claim if old has_stopped { has_stopped }
  claim if result is some(remedy) { keeps_promise(blocked, remedy) }
  claim if result is none and not has_stopped {
    every changed: Problem {
      if differs_only_in_detours(blocked.problem, changed) { not has_order(changed) }
    }
  }

  proof every_detour_is_best(
    blocked.problem,
    Concession.allow_detours(fixed).applied_to(blocked.problem),
  )
  var needed: List<Size> = fixed
  var best = try attempt(blocked, :allow_detours(needed), edit has_stopped)
  for at in fixed {
    fewer = needed.filter(other => other != at)
    if attempt(blocked, :allow_detours(fewer), edit has_stopped) is some(remedy) {
      (needed, best) = (fewer, remedy)
    }
  }

  best
}

// An order for any choice of Detour switches still works with all of them on.
proof fn every_detour_is_best(problem: Problem, freest: Problem) {
  require differs_only_in_detours(problem, freest)
  require every setting in freest.settings { setting.may_detour }
  claim every changed: Problem {
    if differs_only_in_detours(problem, changed) and has_order(changed) { has_order(freest) }
  }
}
