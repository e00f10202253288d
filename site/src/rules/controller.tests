import ./generated { SmallProblem }
import ./model
import ./samples { dial }
import ./shorthand { always, lock, versus, versus_value }

// The speed stays within the limit, and the limit changes only while the speed is 0.
const motor = Problem {
  settings: [dial("speed", 5, 5), dial("limit", 9, 9)],
  clauses: [always(versus(0, :at_most, 1)), lock(1, versus_value(0, :equal, 0))],
}

fn answer(problem: Problem, speed: Value, setting: Size, value: Value) -> List<Size> {
  objections_to(problem, [speed, 9], setting, value)
}

test "a write is rejected by each clause that it breaks" {
  expect answer(motor, 5, 0, 9) == []
  expect answer(motor, 5, 0, 10) == [0]
  expect answer(motor, 5, 1, 8) == [1]
  expect answer(motor, 5, 1, 4) == [0, 1]
  expect answer(motor, 0, 1, 4) == []
}

test "a locked setting can be written with the value that it has" {
  expect answer(motor, 5, 1, 9) == []
}

test "a lock is judged by the values before the write" {
  problem = Problem { ..motor, clauses: [lock(0, versus_value(0, :equal, 0))] }
  expect answer(problem, 0, 0, 5) == []
  expect answer(problem, 5, 0, 0) == [0]
}

test "a clause that's switched off rejects nothing" {
  problem = Problem { ..motor, clauses: motor.clauses.map(it => Clause { ..it, is_on: false }) }
  expect answer(problem, 5, 1, 4) == []
  expect broken_clauses(problem, [5, 4]) == []
}

test "a lock doesn't make a configuration invalid" {
  expect broken_clauses(motor, [5, 9]) == []
  expect broken_clauses(motor, [5, 4]) == [0]
}

test "the clauses that object to a write are those that the model names" (small: SmallProblem) {
  problem = small.built()
  for before in [problem.current(), problem.desired()] {
    for at, setting in problem.settings {
      for value in setting.low..=setting.high {
        expect objections_to(problem, before, at, value)
          == model.rejecting(problem, before, at, value)
      }
    }
  }
}
