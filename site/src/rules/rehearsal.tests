import random
import ./generated { SmallProblem }
import ./model
import ./report { Report }
import ./samples { dial }
import ./shorthand { lock, versus_value }

test "a locked setting stays as it was, until an earlier write unlocks it" {
  problem = Problem {
    settings: [dial("mode", 1, 2), dial("run", 1, 0)],
    clauses: [lock(0, versus_value(1, :equal, 0))],
  }

  writes = in_table_order(problem)
  locked = rehearse(problem, writes)
  expect locked.values == [1, 0] and locked.rejections.keys() == [0]
  expect rehearse(problem, writes.reversed()) == Rehearsal { rejections: Map(), values: [2, 0] }
}

test "shuffled writes are judged as the model judges them" (small: SmallProblem, seed: u8) {
  problem = small.built()
  steps = Report(problem, :standard).order()
  var writes = if steps is some(order) { writes_of(order) } else { in_table_order(problem) }
  var rng = random.new(seed)
  rng.shuffle(edit writes)

  rehearsed = rehearse(problem, writes)
  var values = problem.current()
  for write in writes {
    clauses = model.rejecting(problem, values, write.setting, write.value)
    if clauses.is_empty() { values[write.setting] = write.value }
    expect rehearsed.rejections.get(write.id) == if clauses.is_empty() { none } else { clauses }
  }

  expect rehearsed.values == values
}
