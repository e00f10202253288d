import ./generated { SmallProblem }

test "any problem of her own is at risk from any other, and no example is" (
  mine: SmallProblem,
  other: SmallProblem,
  example: Example,
) {
  expect would_lose_work(mine.built(), other.built()) == (mine.built() != other.built())
  expect would_lose_work(mine.built(), example.problem())
  expect not would_lose_work(example.problem(), other.built())
}
