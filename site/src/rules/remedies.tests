import ./generated { SmallProblem }
import ./model
import ./report { Effort }
import ./settings { DetourLimits }

fn fewest_writes_after(problem: Problem, concession: Concession) -> Int? {
  var changed = copy problem
  match concession {
    :allow_detours(settings) => for at in settings { changed.settings[at].may_detour = true }
    :lift_limits(settings) => for at in settings {
      changed.settings[at].may_detour = true
      changed.settings[at].limits = DetourLimits {}
    }
    :switch_off(at) => changed.clauses[at].is_on = false
  }

  model.fewest_writes(changed)
}

fn frees(problem: Problem, concession: Concession) -> Bool {
  fewest_writes_after(problem, concession) is not none
}

fn expect_all_ways_out(problem: Problem, effort: Effort) {
  blocked = Report(problem, effort)
  if blocked.order() is not none { return }
  found = find_remedies(blocked)
  expect effort == :quick or not found.has_stopped
  if found.has_stopped { return }

  for remedy in found.offered {
    expect fewest_writes_after(problem, remedy.concession) == remedy.writes
  }

  offered = found.offered.map(remedy => remedy.concession)
  everything = positions(problem.settings.size)
  singles = everything.map(at => Concession.allow_detours([at])).filter(it => frees(problem, it))
  switches = positions(problem.clauses.size)
    .map(at => Concession.switch_off(at))
    .filter(it => frees(problem, it))
  lifts = everything
    .filter(at => frees(problem, :lift_limits([at])) and not frees(problem, :allow_detours([at])))
    .map(at => Concession.lift_limits([at]))

  if singles.is_empty() and frees(problem, :allow_detours(everything)) {
    :allow_detours(set) = offered[0] else panic("no set of detours was offered")
    expect offered[1..] == lifts + switches
    expect set.all(spared => not frees(problem, :allow_detours(set.filter(at => at != spared))))
  } else if singles.is_empty() and lifts.is_empty() and frees(problem, :lift_limits(everything)) {
    :lift_limits(set) = offered[0] else panic("no set without limits was offered")
    expect offered[1..] == switches
    expect set.all(spared => not frees(problem, :lift_limits(set.filter(at => at != spared))))
  } else {
    expect offered == singles + lifts + switches
  }
}

test "unless a search stopped, no way out is missed and no detour is needless" (
  small: SmallProblem,
  effort: Effort,
  is_fenced: Bool,
) {
  var problem = if is_fenced { small.fenced() } else { small.built() }
  expect_all_ways_out(problem, effort)

  // Each switch that's turned off makes it likelier that several are needed.
  for at in 0..problem.settings.size {
    if not problem.settings[at].may_detour { continue }
    problem.settings[at].may_detour = false
    expect_all_ways_out(problem, effort)
  }
}
