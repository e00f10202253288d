import ./generated { SmallProblem }
import ./samples { dial, lock, versus_value }
import ./search { Limits }

test "separate circles are told apart from each other, and from a change that only waits" {
  (a, b, c, d, e) = (0, 1, 2, 3, 4)
  problem = Problem {
    settings: ["a", "b", "c", "d", "e"].map(name => dial(name, 0, 1)),
    clauses: [(a, c), (c, a), (b, d), (d, b), (e, a)].map(
      ((locked, key)) => lock(locked, versus_value(key, :equal, 1))
    ),
  }

  expect Impasse.at(problem, problem.current(), 20).circles() == [[0, 2], [1, 3]]
}

test "when there's no order, every change that's left has a clause to blame" (small: SmallProblem) {
  problem = small.built()
  outcome = search.search(problem, Limits { trials: 1_000_000, stops: 20 })
  if outcome.verdict != :impossible { return }
  waiting = Impasse.at(problem, problem.after(outcome.steps), 20).parties
    .filter(it => it.wanted is not none)
  expect not waiting.is_empty() and waiting.all(party => not party.rejected_by.is_empty())
}
