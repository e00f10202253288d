import ./report { Effort }
import ./samples { SmallProblem }

const every_set: List<List<Size>> = [[0], [1], [2], [0, 1], [0, 2], [1, 2], [0, 1, 2]]

// A deep search always finishes on a generated problem.
fn frees(problem: Problem, concession: Concession) -> Bool {
  Report(concession.applied_to(problem), :deep).order() is not none
}

test "unless a search stopped, no way out is missed and no detour is needless" (
  small: SmallProblem,
  effort: Effort,
) {
  var problem = small.built()
  for edit setting in problem.settings { setting.may_detour = false }
  blocked = Report(problem, effort)
  if blocked.order() is not none { return }
  found = find_remedies(blocked)
  expect effort == :quick or not found.has_stopped
  if found.has_stopped { return }

  offered = found.offered.map(remedy => remedy.concession)
  sets = every_set.filter(set => frees(problem, :allow_detours(set)))
  singles = sets.filter(set => set.size == 1).map(set => Concession.allow_detours(set))
  switches = positions(problem.clauses.size)
    .map(at => Concession.switch_off(at))
    .filter(switch => frees(problem, switch))
  if sets.is_empty() or not singles.is_empty() {
    expect offered == singles + switches
  } else {
    smallest = sets.filter(set => set.size == sets[0].size)
    expect smallest.any(set => offered == [Concession.allow_detours(set)] + switches)
  }
}
