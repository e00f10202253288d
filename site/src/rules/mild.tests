import ./alone { ease_alone }
import ./clauses { Clause }
import ./edits
import ./examples { Example }
import ./generated { SmallProblem }
import ./model
import ./orders { proposed_order, steps_for, writes_in }
import ./random_orders { tied, wandering }
import ./report { Effort, Report }
import ./samples { dial, gantry, knotted_gantry, leapfrog, reversible }
import ./search { Budget }
import ./settings { DetourLimits, Setting, Value, max_value }
import ./shorthand { always, lock, versus, versus_value }
import ./wording { assignment }

fn order_in_words(problem: Problem) -> List<Text> {
  proposed_order(problem).map(step => assignment(problem.settings[step.setting], step.value()))
}

test "a speed comes down only as far as it has to, however wide its range" {
  var problem = reversible()
  expect order_in_words(problem)
    == ["Target speed → 300 rpm", "Commutation → Vector", "Target speed → 1500 rpm"]
  problem.settings[0] = Setting { ..problem.settings[0], low: -max_value, high: max_value }
  problem.clauses[0].needs[0].relation = :below
  expect order_in_words(problem)[0] == "Target speed → 299 rpm"
}

test "a detour is eased again once a later one has left it room" {
  var problem = reversible()
  problem.settings.push(Setting {
    ..problem.settings[0],
    name: "Min speed",
    current: 600,
    desired: 600,
  })

  problem.clauses.push(always(versus(2, :at_most, 0, plus: -100)))
  expect order_in_words(problem) == [
    "Min speed → 200 rpm",
    "Target speed → 300 rpm",
    "Commutation → Vector",
    "Target speed → 1500 rpm",
    "Min speed → 600 rpm",
  ]
}

test "a detour comes no nearer than her limits" {
  var problem = reversible()
  problem.settings[0].limits = DetourLimits { highest: 250 }
  expect order_in_words(problem)
    == ["Target speed → 250 rpm", "Commutation → Vector", "Target speed → 1500 rpm"]
  problem.settings[0].limits = DetourLimits { lowest: 300 }
  expect order_in_words(problem)[0] == "Target speed → 300 rpm"
}

test "two speeds that have to be equal come down together, and no further than they have to" {
  var problem = gantry()
  expect order_in_words(problem) == [
    "Left speed → 300 rpm",
    "Right speed → 300 rpm",
    "Commutation → Vector",
    "Left speed → 1500 rpm",
    "Right speed → 1500 rpm",
  ]

  problem.settings[2].limits = DetourLimits { highest: 250 }
  expect order_in_words(problem)[..2] == ["Left speed → 250 rpm", "Right speed → 250 rpm"]
  problem = gantry()
  problem.clauses[1].needs[0].amount = 100
  expect order_in_words(problem)[..2] == ["Left speed → 300 rpm", "Right speed → 400 rpm"]
}

test "three speeds that have to be equal come down together, and no further than they have to" {
  var problem = gantry()
  problem.settings.push(Setting { ..problem.settings[0], name: "Belt speed" })
  problem.clauses.push(lock(1, versus(3, :equal, 2)))
  order = order_in_words(problem)
  expect order.size == 7
  expect order[..3] == ["Left speed → 300 rpm", "Right speed → 300 rpm", "Belt speed → 300 rpm"]
}

test "a detour crosses to the other side of the desired value if that's nearer" {
  outside = Clause { locked: 1, needs: [versus_value(0, :below, 20), versus_value(0, :above, 60)] }
  problem = Problem {
    settings: [dial("a", 50, 50, may_detour: true), dial("b", 0, 1)],
    clauses: [outside],
  }

  plan = make_mild(problem, steps_for(problem, [(0, 0), (1, 1), (0, 50)]), 1000)
  expect not plan.may_be_harsh and plan.steps[0].value() == 61
}

test "a write that's left changing nothing is dropped" {
  problem = Problem {
    settings: [dial("a", 50, 50, may_detour: true), dial("b", 0, 1)],
    clauses: [lock(1, versus_value(0, :at_most, 30))],
  }

  steps = steps_for(problem, [(0, 90), (0, 0), (1, 1), (0, 10), (0, 50)])
  expect make_mild(problem, steps, 1000)
    == Plan { steps: steps_for(problem, [(0, 30), (1, 1), (0, 50)]), may_be_harsh: false }
}

// Without the first pass, `b` would detour to 14, and `c` would wait for `a`.
test "of two ways to be mild, the one that easing a detour at a time comes to is kept" {
  problem = Problem {
    settings: [dial("a", 6, 9), dial("b", 21, 30), dial("c", 30, 25)].map(it => Setting {
      ..it,
      high: 30,
      may_detour: true,
    }),
    clauses: [lock(2, versus(1, :below, 0, plus: 6))],
  }

  steps = steps_for(problem, [(1, 11), (2, 11), (2, 20), (0, 9), (2, 25), (1, 30)])
  expect writes_in(make_mild(problem, steps, 1000).steps) == [(1, 11), (2, 25), (0, 9), (1, 30)]
}

// If it were dropped later, `a` would end up being written before `b`.
test "an idle write is dropped before the next detour is eased" {
  problem = Problem {
    settings: [dial("a", 14, 22, may_detour: true), dial("b", 17, 23, may_detour: true)],
    clauses: [lock(0, versus_value(0, :at_most, 14))],
  }

  steps = steps_for(problem, [(0, 5), (1, 13), (0, 2), (1, 23), (0, 22)])
  expect writes_in(make_mild(problem, steps, 1000).steps) == [(1, 23), (0, 22)]
}

test "no example needs more trials than its level of Search has, there or back" {
  set_time_limit(120s)
  var problem = Example.all[each(0..Example.all.size)].problem()
  for _ in 0..2 {
    for effort in Effort.all {
      match Report(problem, effort).answer {
        :found(order, _) => expect not order.may_be_harsh
        :impossible(closest, rivals) => expect not ([closest] + rivals).any(it => it.may_be_harsh)
        :stopped(_) => {}
        :invalid(_, _) => panic("an example's values are invalid")
      }
    }

    edits.swap_ends(edit problem)
  }
}

test "the pump and the fan already climb as far as they can with each write" {
  pump = Report(Example.pump.problem(), :standard).order() else []
  expect pump.map(step => step.value()) == [1000, 2200, 2200, 2200, 3400, 3400, 3000, 3800]
  fan = Report(Example.fan.problem(), :deep).order() else []
  pairs: List<List<Value>> = List.filled_by(29, at => [2459 + 71 * at, 2531 + 71 * at])
  expect fan.map(step => step.value()) == pairs.flat_map(pair => pair) + [4500, 4560]
}

test "two detours that have to keep together come all the way, however wide their ranges" {
  expect order_in_words(leapfrog(each(6000, max_value)))[..2]
    == ["Target speed → 300 rpm", "Trim speed → 310 rpm"]
}

test "detours that can't be settled are owned up to, and don't leave the others far out" {
  var problem = knotted_gantry()
  problem.settings += [0, 2].map(at => Setting { ..gantry().settings[at], name: "Belt {at}" })
  problem.clauses += [lock(1, versus_value(3, :at_most, 300)), lock(1, versus(4, :equal, 3))]
  steps = steps_for(
    problem,
    [(0, -max_value), (2, -max_value), (3, -6000), (4, -6000), (1, 1)]
      + [(0, 1500), (2, 1500), (3, 1500), (4, 1500)],
  )
  plan = make_mild(problem, steps, 10_000)
  expect plan.may_be_harsh and writes_in(plan.steps)[2..4] == [(3, 300), (4, 300)]
}

test "a write that's left changing nothing by detours that are eased together is dropped" {
  var problem = gantry()
  _ = problem.clauses.remove(0)
  steps = steps_for(problem, [(0, -6000), (2, -6000), (1, 1), (0, 1500), (2, 1500)])
  plan = make_mild(problem, steps, 1000)
  expect not plan.may_be_harsh and writes_in(plan.steps) == [(1, 1)]
}

// The writes get as far and no longer, and are mild unless the trials ran out.
fn expect_eased(problem: Problem, order: [Step], few_trials: u8) {
  for max_trials in [Size(few_trials), 1_000_000] {
    Plan { steps, may_be_harsh } = make_mild(problem, order, max_trials)
    writes = writes_in(steps)
    expect steps == steps_for(problem, writes)
    left = problem.changes_left(problem.after(order))
    expect problem.changes_left(problem.after(steps)).all(at => left.has(at))
    expect model.accepts_all(problem, writes) and steps.size <= order.size
    expect every at, step in steps { step.values != problem.after(steps[..at]) }
    expect if may_be_harsh { max_trials < 256 } else { not model.could_be_milder(problem, writes) }
  }
}

test "any order that a search finds is made mild" (small: SmallProblem, is_fenced: Bool, few: u8) {
  problem = if is_fenced { small.fenced() } else { small.built() }
  for stops in [0, 3, 20] {
    outcome = search.search(problem, Budget { trials: 1_000_000, stops })
    if outcome is :found(steps, _) { expect_eased(problem, steps, few) }
  }
}

test "an order that wanders at random is made mild" (small: SmallProblem, few: u8) {
  (problem, steps) = wandering(small)
  expect_eased(problem, steps, few)
}

test "wandering orders often aren't mild, and often need a detour even when they are" {
  var harsh = 0, needed = 0
  for seed in 0..300 {
    (problem, order) = wandering(SmallProblem { seed: u64(seed) })
    if model.could_be_milder(problem, writes_in(order)) { harsh += 1 }
    steps = make_mild(problem, order, 1_000_000).steps
    if steps.size > problem.changes_left(problem.current()).size { needed += 1 }
  }

  expect harsh >= 100 and needed >= 30
}

test "an order whose detours are tied to each other is made mild" (seed: u64, few: u8) {
  (problem, steps) = tied(seed)
  expect_eased(problem, steps, few)
}

test "tied detours are made mild even if they're never undone" (seed: u64, few: u8) {
  (problem, steps) = tied(seed)
  expect_eased(problem, steps[..steps.size / 2], few)
}

test "tied orders often have detours that can only come nearer together" {
  stuck = List.filled_by(1000, seed => tied(u64(seed))).count(((problem, order)) => {
    var steps = copy order
    ease_alone(problem, edit steps, 1_000_000)
    for few in [u8(0), 1, 5, 20] { expect_eased(problem, order, few) }
    model.could_be_milder(problem, writes_in(steps))
  })

  expect stuck >= 100
}
