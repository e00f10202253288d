import ./examples { Example }
import ./generated { SmallProblem }
import ./mild { Plan }
import ./model
import ./orders { steps_for, writes_in }
import ./samples { dial, knotted_gantry }
import ./settings { max_value }
import ./shorthand { lock, versus_value }
import ./wording { lead_up }

fn summary(example: Example, effort: Effort) -> Text {
  match Report(example.problem(), effort).answer {
    :found(order, _) => "{order.steps.size} writes"
    :impossible(_, _) => "impossible"
    :stopped(shortage) => shortage.name
    :invalid(_, _) => "invalid"
  }
}

test "each example gets the answer that it's there to show" {
  expect summary(:conveyor, :standard) == "8 writes"
  expect summary(:hoist, :standard) == "impossible"
  expect summary(:pump, :standard) == "8 writes"
  expect summary(:fan, :standard) == "out_of_stops"

  // The first pair of writes gains 59 rpm and each other 71, so 2100 rpm takes 30 pairs.
  expect summary(:fan, :deep) == "60 writes"
}

test "values that break a clause themselves aren't searched from or to" {
  var problem = Example.conveyor.problem()
  problem.settings[2].current = 2900
  problem.settings[4].desired = 130
  expect Report(problem, :quick).answer == :invalid([0], [2])
}

// Returns how many of the dead ends differ from those that the search found.
fn expect_mild_dead_ends(problem: Problem) -> Int {
  answer = Report(problem, :standard).answer
  expect answer is not :invalid(_, _)
  :impossible(closest, rivals) = answer else return 0
  :impossible(first, others) =
    search.search(problem, Effort.standard.budget()) else panic("the search has no dead end")
  plans = [closest] + rivals
  expect not plans.any(plan => plan.may_be_harsh)
  (shown, found) = (plans.map(plan => plan.steps), [first] + others)
  expect shown.size == found.size
  for at, steps in shown {
    (writes, end) = (writes_in(steps), problem.after(steps))
    expect model.accepts_all(problem, writes) and not model.could_be_milder(problem, writes)
    expect steps.map(step => step.setting) == found[at].map(step => step.setting)
    expect problem.changes_left(end) == problem.changes_left(problem.after(found[at]))
    for left in problem.changes_left(end) {
      expect not model.rejecting(problem, end, left, problem.settings[left].desired).is_empty()
    }
  }

  shown.count(steps => not found.has(steps))
}

// A problem that had an order gets a dead end with the same detours.
fn with_stuck_change(take problem: Problem) -> Problem {
  stuck = problem.settings.size
  problem.settings.push(dial("Stuck", 0, 1))
  problem.clauses.push(lock(stuck, versus_value(stuck, :equal, 1)))
  problem
}

test "every dead end is mild, makes the changes that the search did, and can go no further" {
  set_time_limit(120s)
  eased_count = List
    .filled_by(5000, seed => SmallProblem { seed: u64(seed) })
    .flat_map(small => [small.crowded(), small.fenced(), with_stuck_change(small.built())])
    .sum(problem => expect_mild_dead_ends(problem))

  expect eased_count >= 50
}

// No problem is known whose search ends and whose dead end can't be settled, so these are made up.
test "only a dead end whose detours couldn't be settled says that milder writes may exist" {
  problem = with_stuck_change(knotted_gantry())
  hard = steps_for(problem, [(0, -max_value), (2, -max_value), (1, 1)])
  easy = steps_for(problem, [(0, -max_value)])
  :impossible(closest, rivals) =
    eased(problem, :impossible(hard, [easy, hard]), Effort.quick.trials) else panic("no dead end")
  expect closest.may_be_harsh and rivals.map(rival => rival.may_be_harsh) == [false, true]
  expect lead_up(problem, Plan { steps: easy, may_be_harsh: true })
    == "Left speed → -999999999 rpm. Milder writes may exist. But then:"
}
