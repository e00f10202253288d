import ./examples { Example }

fn summary(example: Example, effort: Effort) -> Text {
  :searched(outcome) = Report(example.problem(), effort).answer else return "invalid"
  if outcome.verdict == :found { "{outcome.steps.size} writes" } else { outcome.verdict.name }
}

test "each example gets the answer that it's there to show" {
  expect summary(:conveyor, :standard) == "8 writes"
  expect summary(:hoist, :standard) == "impossible"
  expect summary(:pump, :standard) == "8 writes"
  expect summary(:fan, :standard) == "out_of_stops"

  // The first pair of writes gains 59 rpm and each other 71, so 2100 rpm takes 30 pairs.
  expect summary(:fan, :deep) == "60 writes"
}

test "values that break a clause themselves aren't searched from or to" {
  var problem = Example.conveyor.problem()
  problem.settings[2].current = 2900
  problem.settings[4].desired = 130
  expect Report(problem, :quick).answer == :invalid([0], [2])
}
