import ./generated { SmallProblem }
import ./model
import ./samples { dial }
import ./settings { DetourLimits }
import ./shorthand { always, detouring, lock, mode, versus, versus_value }

const roomy = Budget { trials: 1_000_000, stops: 200 }

fn writes(problem: Problem) -> Text {
  match search(problem, roomy) {
    :found(steps, _) =>
      steps.map(step => "{problem.settings[step.setting].name}={step.value()}").join(" ")
    :impossible(_, _) => "impossible"
    :stopped(shortage) => shortage.name
  }
}

test "a ceiling rises first and falls last" {
  clauses = [always(versus(0, :at_most, 1))]
  expect writes(Problem { settings: [dial("a", 1, 8), dial("b", 2, 9)], clauses }) == "b=9 a=8"
  expect writes(Problem { settings: [dial("a", 8, 1), dial("b", 9, 2)], clauses }) == "a=1 b=2"
}

test "with nothing to change, the order is empty" {
  expect writes(Problem {}) == ""
  expect writes(Problem { settings: [dial("a", 3, 3, may_detour: true)] }) == ""
}

test "many changes that don't get in each other's way need no exploring" {
  problem = Problem { settings: List.filled_by(40, at => dial("dial {at}", 0, 1)) }
  expect search(problem, Budget { trials: 10, stops: 10 }) is :found(steps, _) and steps.size == 40
}

fn locked_mode(may_stop: Bool) -> Problem {
  Problem {
    settings: [dial("run", 1, 1, may_detour: may_stop), dial("mode", 1, 2)],
    clauses: [lock(1, versus_value(0, :equal, 0))],
  }
}

test "the motor is stopped and restarted, but only if it may be" {
  expect writes(locked_mode(true)) == "run=0 mode=2 run=1"
  expect writes(locked_mode(false)) == "impossible"
}

test "a value outside her limits can be written only if it's the desired one" {
  var problem = locked_mode(true)
  problem.settings[0].limits = DetourLimits { highest: 0 }
  expect writes(problem) == "run=0 mode=2 run=1"
  problem.settings[0].limits = DetourLimits { lowest: 1 }
  expect writes(problem) == "impossible"

  // The gain can change only once the drive has left 1, and the mode only once it's back.
  round_trip = Problem {
    settings: [dial("run", 1, 5, may_detour: true), dial("gain", 0, 1), dial("mode", 0, 1)],
    clauses: [
      lock(1, versus_value(0, :equal, 5)),
      lock(2, versus_value(0, :equal, 1)),
      lock(2, versus_value(1, :equal, 1)),
    ],
  }

  expect writes(round_trip) == "run=5 gain=1 run=1 mode=1 run=5"
  problem = round_trip
  problem.settings[0].limits = DetourLimits { lowest: 2, highest: 3 }
  expect writes(problem) == "impossible"
}

test "a mode detours past an option that isn't ticked" {
  var problem = locked_mode(true)
  problem.settings[0] = Setting {
    ..detouring(mode("run", ["Running", "Stopped", "Standby"], 0, 0)),
    limits: DetourLimits { unticked: [1] },
  }

  problem.clauses = [lock(1, versus_value(0, :unequal, 0))]
  expect writes(problem) == "run=2 mode=2 run=0"
}

// The two have to stay from 10 to 30 apart.
const window = Problem {
  settings: [dial("low", 0, 60, may_detour: true), dial("high", 10, 70, may_detour: true)],
  clauses: [always(versus(1, :at_least, 0, plus: 10)), always(versus(1, :at_most, 0, plus: 30))],
}

test "a window is walked along through values that nobody entered" {
  expect writes(window) == "high=30 low=20 high=50 low=40 high=70 low=60"
}

test "a search that runs out of its budget says which part" {
  expect search(window, Budget { ..roomy, trials: each(0, 1, 20) }) == :stopped(:out_of_trials)
  expect search(window, Budget { ..roomy, stops: each(0, 2) }) == :stopped(:out_of_stops)
}

test "a blocked search goes as far as it can" {
  problem = locked_mode(false)
  outcome = search(Problem { ..problem, settings: problem.settings + [dial("free", 1, 7)] }, roomy)
  expect outcome is :impossible(closest, _) and closest == [Step { setting: 2, values: [1, 1, 7] }]
}

test "a rival that makes two of the missed changes is given once" {
  var problem = Problem { settings: ["a", "b", "c", "x", "y"].map(name => dial(name, 0, 1)) }

  // Any of the first three locks out the last two, and the other way round.
  for first in 0..3 {
    for last in 3..5 {
      problem.clauses.push(lock(first, versus_value(last, :equal, 0)))
      problem.clauses.push(lock(last, versus_value(first, :equal, 0)))
    }
  }

  :impossible(closest, rivals) = search(problem, roomy) else panic("there's no dead end")
  expect problem.after(closest) == [1, 1, 1, 0, 0]
  expect rivals.map(rival => problem.after(rival)) == [[0, 0, 0, 1, 1]]
}

test "the search agrees with trying every value, and its order is as short" (
  small: SmallProblem,
  is_fenced: Bool,
) {
  problem = if is_fenced { small.fenced() } else { small.built() }
  outcome = search(problem, roomy)
  if model.fewest_writes(problem) is some(count) {
    expect outcome is :found(steps, _) and steps.size == count
  } else {
    expect outcome is :impossible(_, _)
  }
}

test "no write breaks her limits, in an order or on the way to a dead end" (small: SmallProblem) {
  problem = small.fenced()
  steps = match search(problem, roomy) {
    :found(order, _) => order
    :impossible(closest, rivals) => closest + rivals.flat_map(rival => rival)
    :stopped(_) => panic("the budget is roomy")
  }

  for step in steps {
    expect model.allowed_values(problem.settings[step.setting]).has(step.value())
  }
}

test "a smaller budget never changes the answer, other than to stop" (
  small: SmallProblem,
  trials: u8,
) {
  problem = small.built()
  outcome = search(problem, Budget { ..roomy, trials })
  expect outcome == :stopped(:out_of_trials) or outcome == search(problem, roomy)
}

// The changes that a configuration has yet to make, and the detours that it has yet to undo.
fn shortfall(problem: Problem, values: [Value]) -> (Int, Int) {
  away = problem.changes_left(values).map(at => problem.settings[at])
  (away.count(it => it.current != it.desired), away.count(it => it.current == it.desired))
}

test "the closest try and its rivals get as close as trying every value does" (
  small: SmallProblem,
) {
  problem = small.built()
  :impossible(steps, rivals) = search(problem, roomy) else return
  reachable = model.reachable(problem).keys()
  closest = problem.after(steps)
  expect reachable.has(closest)
  expect reachable.map(values => shortfall(problem, values)).min() == shortfall(problem, closest)

  ends = rivals.map(rival => problem.after(rival))
  expect ends.all(end => reachable.has(end) and ends.count(other => other == end) == 1)
  var wanted = Set<List<Value>>()
  for at, setting in problem.settings {
    if setting.current == setting.desired or closest[at] == setting.desired { continue }
    least =
      reachable.filter(it => it[at] == setting.desired).map(it => shortfall(problem, it)).min()
    best = ends.filter(it => it[at] == setting.desired and shortfall(problem, it) == least)
    expect best.is_empty() == (least is none)
    for end in best { wanted.add(end) }
  }

  expect wanted == Set.of(ends)
}

test "under any budget, an order is a shortest one or owns up that it may not be" (
  small: SmallProblem,
  trials: u8,
) {
  problem = small.built()
  fewest = model.fewest_writes(problem)
  for stops in 0..=8 {
    is_cut_short = not choose(problem, stops).is_complete
    for budget in [Budget { trials, stops }, Budget { ..roomy, stops }] {
      match search(problem, budget) {
        :found(steps, may_be_long) => {
          has_detour = steps.size > problem.changes_left(problem.current()).size
          expect may_be_long == (is_cut_short and has_detour)
          expect may_be_long or fewest == steps.size
        }
        :impossible(_, _) => expect fewest is none
        :stopped(:out_of_stops) => expect is_cut_short
        :stopped(:out_of_trials) => expect budget.trials < roomy.trials
      }
    }
  }
}
