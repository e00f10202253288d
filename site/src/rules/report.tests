import ./examples { Example }
import ./generated { SmallProblem }
import ./mild { writes_in }
import ./model

fn summary(example: Example, effort: Effort) -> Text {
  :searched(outcome) = Report(example.problem(), effort).answer else return "invalid"
  if outcome.verdict == :found { "{outcome.steps.size} writes" } else { outcome.verdict.name }
}

test "each example gets the answer that it's there to show" {
  expect summary(:conveyor, :standard) == "8 writes"
  expect summary(:hoist, :standard) == "impossible"
  expect summary(:pump, :standard) == "8 writes"
  expect summary(:fan, :standard) == "out_of_stops"

  // The first pair of writes gains 59 rpm and each other 71, so 2100 rpm takes 30 pairs.
  expect summary(:fan, :deep) == "60 writes"
}

test "values that break a clause themselves aren't searched from or to" {
  var problem = Example.conveyor.problem()
  problem.settings[2].current = 2900
  problem.settings[4].desired = 130
  expect Report(problem, :quick).answer == :invalid([0], [2])
}

fn dead_ends(outcome: Outcome) -> List<List<Step>> {
  [outcome.steps] + outcome.rivals.map(rival => rival.steps)
}

// Returns how many of the dead ends differ from those that the search found.
fn expect_mild_dead_ends(problem: Problem) -> Int {
  :searched(outcome) = Report(problem, :standard).answer else panic("generated values are valid")
  if outcome.verdict != :impossible { return 0 }
  expect not outcome.may_be_harsh and not outcome.rivals.any(rival => rival.may_be_harsh)
  (shown, found) = (dead_ends(outcome), dead_ends(search.search(problem, Effort.standard.limits())))
  expect shown.size == found.size
  for at, steps in shown {
    (writes, end) = (writes_in(steps), problem.after(steps))
    expect model.accepts_all(problem, writes) and not model.could_be_milder(problem, writes)
    expect steps.map(step => step.setting) == found[at].map(step => step.setting)
    expect problem.changes_left(end) == problem.changes_left(problem.after(found[at]))
    for left in problem.changes_left(end) {
      expect not model.rejecting(problem, end, left, problem.settings[left].desired).is_empty()
    }
  }

  shown.count(steps => not found.has(steps))
}

test "every dead end is mild, makes the changes that the search did, and can go no further" {
  eased_count = List
    .filled_by(5000, seed => SmallProblem { seed: u64(seed) })
    .sum(small => expect_mild_dead_ends(small.crowded()) + expect_mild_dead_ends(small.fenced()))

  expect eased_count >= 50
}
