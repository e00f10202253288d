import ./examples { Example }
import ./generated { SmallProblem }
import ./problem { Problem }

fn expect_clauses_survive_editing(problem: Problem) {
  for clause in problem.clauses {
    expect ClauseDraft.from_clause(clause, problem.settings).build(problem.settings) == clause
  }
}

test "an example's clause that's opened and saved is unchanged" {
  for example in Example.all { expect_clauses_survive_editing(example.problem()) }
}

test "a generated clause that's opened and saved is unchanged" (small: SmallProblem) {
  expect_clauses_survive_editing(small.built())
}
