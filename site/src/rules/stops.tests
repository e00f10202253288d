import ./samples { dial }
import ./shorthand { always, versus, versus_value }

test "a setting that may not detour has only its two values" {
  problem = Problem { settings: [dial("a", 10, 40)], clauses: [always(versus_value(0, :above, 4))] }
  expect choose(problem, 50) == Stops { values: [[40, 10]], is_complete: true }
}

test "a setting gets the least values that keep it ahead, nearest to the desired one first" {
  problem = Problem {
    settings: [dial("a", 10, 40), dial("b", 20, 60, may_detour: true)],
    clauses: [always(versus(0, :below, 1, plus: -5))],
  }

  expect choose(problem, 50) == Stops { values: [[40, 10], [60, 46, 20, 16, 0]], is_complete: true }
}

test "a condition gets a stop where it turns false" {
  clause = Clause {
    conditions: [versus_value(0, :at_most, 70)],
    needs: [versus_value(0, :below, 50)],
  }

  problem = Problem { settings: [dial("a", 10, 40, may_detour: true)], clauses: [clause] }
  expect choose(problem, 50).values == [[40, 10, 71, 0]]
}

test "stops that were cut short aren't called complete" {
  problem = Problem {
    settings: [dial("a", 10, 40, may_detour: true), dial("b", 40, 10, may_detour: true)],
    clauses: [always(versus(0, :unequal, 1))],
  }

  expect not choose(problem, 20).is_complete
  expect choose(problem, 101).is_complete
}
