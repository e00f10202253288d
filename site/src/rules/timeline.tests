import ./generated { SmallProblem }
import ./model
import ./report { Report }

fn configurations(problem: Problem, steps: [Step]) -> List<List<Value>> {
  [problem.current()] + steps.map(step => step.values)
}

test "a write needs the step that it can't be moved ahead of" (small: SmallProblem) {
  problem = small.built()
  steps = Report(problem, :standard).order() else return
  states = configurations(problem, steps)
  for at, step in steps {
    value = step.values[step.setting]
    blocker = states[..at].find_last_where(
      before => not model.rejecting(problem, before, step.setting, value).is_empty()
    )

    rewritten = steps[..at].find_last_where(earlier => earlier.setting == step.setting)
    expected = if blocker is some(it) and it > (rewritten else -1) {
      Prerequisite { step: it, clauses: model.rejecting(problem, states[it], step.setting, value) }
    } else {
      none
    }

    expect prerequisite(problem, steps, at) == expected
  }
}

test "a setting's holds give its value at every moment, once" (small: SmallProblem) {
  problem = small.built()
  steps = Report(problem, :standard).order() else return
  for at in 0..problem.settings.size {
    held = holds(problem, steps, at)
    expect held.flat_map(hold => List.filled(hold.to + 1 - hold.from, hold.value))
      == configurations(problem, steps).map(values => values[at])
    expect held[0].from == 0
      and every next in 1..held.size { held[next].from == held[next - 1].to + 1 }
  }
}
