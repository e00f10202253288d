fn truths(relation: Relation) -> List<Bool> {
  comparison = Comparison { setting: 0, relation, other: 1, amount: -2 }
  [comparison.holds([7, 10]), comparison.holds([8, 10]), comparison.holds([9, 10])]
}

test "each relation is tried below, at and above its boundary" {
  expect truths(:at_most) == [true, true, false]
  expect truths(:below) == [true, false, false]
  expect truths(:at_least) == [false, true, true]
  expect truths(:above) == [false, false, true]
  expect truths(:equal) == [false, true, false]
  expect truths(:unequal) == [true, false, true]
}

fn is_set(setting: Size) -> Comparison { Comparison { setting, relation: :equal, amount: 1 } }

test "a clause needs one of its needs, once all of its conditions are true" {
  clause = Clause { conditions: [is_set(0), is_set(1)], needs: [is_set(2), is_set(3)] }
  expect not clause.holds([1, 1, 0, 0])
  expect clause.holds([1, 0, 0, 0]) and clause.holds([0, 1, 0, 0])
  expect clause.holds([1, 1, 1, 0]) and clause.holds([1, 1, 0, 1])
}
