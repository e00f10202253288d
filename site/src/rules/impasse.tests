import ./generated { SmallProblem }
import ./model
import ./samples { dial, lock, versus_value }
import ./search { Limits }

test "separate circles are told apart from each other, and from a change that only waits" {
  (a, b, c, d, e) = (0, 1, 2, 3, 4)
  problem = Problem {
    settings: ["a", "b", "c", "d", "e"].map(name => dial(name, 0, 1)),
    clauses: [(a, c), (c, a), (b, d), (d, b), (e, a)].map(
      ((locked, key)) => lock(locked, versus_value(key, :equal, 1))
    ),
  }

  expect Impasse.at(problem, problem.current(), 20).circles() == [[0, 2], [1, 3]]
}

test "when there's no order, every change that's left has a clause to blame" (small: SmallProblem) {
  problem = small.built()
  outcome = search.search(problem, Limits { trials: 1_000_000, stops: 20 })
  if outcome.verdict != :impossible { return }
  waiting = Impasse.at(problem, problem.after(outcome.steps), 20).parties
    .filter(it => it.wanted is not none)
  expect not waiting.is_empty() and waiting.all(party => not party.rejected_by.is_empty())
}

// Dead ends alone are too few to meet every case, so this takes configurations from all over.
fn some_reachable(problem: Problem) -> List<List<Value>> {
  model.reachable(problem).keys().chunks(5).map(chunk => chunk[chunk.size - 1])
}

test "a write that's shown is one that she allowed, with the clauses that reject it" (
  small: SmallProblem,
) {
  problem = small.built()
  for values in some_reachable(problem) {
    for party in Impasse.at(problem, values, 20).parties {
      wanted = party.wanted else continue
      expect model.allowed_values(problem.settings[party.setting]).has(wanted)
      expect party.rejected_by == model.rejecting(problem, values, party.setting, wanted)
    }
  }
}
