// Generated problems, which are small enough for a test to try every value.
//
// They're drawn from a seed, since values that are generated by type lean toward zero and seldom
// get in each other's way. To see the problem behind a failure, run
// `stet eval site/src/rules/generated.tests 'SmallProblem { seed: 7 }.built()'`.
import random { Rng }
import ./clauses { Clause, Comparison, Relation }
import ./model
import ./problem { Problem, Step }
import ./search { Budget }
import ./settings { DetourLimits, Kind, Setting, Value }

const option_names: List<Text> = ["Off", "Low", "High"]

pub data SmallProblem { seed: u64 }

// Random clauses are seldom in anyone's way, so most are chosen to reject the order that worked
// until then. Most of those leave another, which is then likely to be longer.
pub fn SmallProblem.built(self) -> Problem {
  var rng = random.new(@seed)
  kinds = [any_kind(edit rng), any_kind(edit rng)]
  var problem = Problem {
    settings: List.filled_by([1, 2, 3, 3, 3, 4, 4, 4, 4, 5][rng.below(10)], at => {
      any_setting(edit rng, "S{at}", if rng.chance(0.25) { :mode } else { kinds[rng.below(4) / 3] })
    }),
  }

  var order = order_of(problem)
  for _ in 0..rng.below(150) {
    clause = any_clause(edit rng, problem.settings)
    if breaks_an_end(problem, clause) { continue }
    if not rejects_any(problem, clause, order) and not rng.chance(0.03) { continue }
    problem.clauses.push(Clause { ..clause, is_on: rng.chance(0.85) })
    next = order_of(problem)
    if next.is_empty() and rng.chance(0.85) { _ = problem.clauses.pop() } else { order = next }
  }

  problem
}

// The same with more locks, so that a write is often rejected by several clauses at once.
pub fn SmallProblem.crowded(self) -> Problem {
  var problem = @built(), rng = random.new(~@seed)
  for _ in 0..rng.below(8) {
    clause = any_clause(edit rng, problem.settings)
    problem.clauses.push(Clause { ..clause, locked: rng.below(problem.settings.size) })
  }

  problem
}

// The same with new limits on most settings, which often rule out the order that there was.
pub fn SmallProblem.fenced(self) -> Problem {
  var problem = @built(), rng = random.new(~@seed)
  for edit setting in problem.settings {
    if rng.chance(0.8) { setting.limits = any_limits(edit rng, setting) }
  }

  problem
}

// The search only steers the choice of clauses. The test below checks that they come out hard.
fn order_of(problem: Problem) -> List<Step> {
  :found(steps, _) = search.search(problem, Budget { trials: 2000, stops: 20 }) else return []
  steps
}

// Such a problem is never searched.
fn breaks_an_end(problem: Problem, clause: Clause) -> Bool {
  clause.locked is none
    and not (model.holds(clause, problem.current()) and model.holds(clause, problem.desired()))
}

fn rejects_any(problem: Problem, clause: Clause, steps: [Step]) -> Bool {
  any at, step in steps {
    model.rejects(clause, problem.after(steps[..at]), step.values)
  }
}

fn any_kind(edit rng: Rng) -> Kind {
  quantities = Kind.all.filter(kind => kind != :mode)
  quantities[rng.below(quantities.size)]
}

fn any_setting(edit rng: Rng, name: Str, kind: Kind) -> Setting {
  options: List<Text> = if kind == :mode { option_names[..rng.between(2, 3)] } else { [] }
  (low, high) = if kind == :mode {
    (0, options.size - 1)
  } else {
    low = rng.between(-2, 1)
    (low, max(rng.between(low, 5), rng.between(low, 5)))
  }

  (current, desired) = (rng.between(low, high), rng.between(low, high))
  free = Setting { name, kind, options, low, high, current, desired, may_detour: rng.chance(0.7) }
  if rng.chance(0.25) { Setting { ..free, limits: any_limits(edit rng, free) } } else { free }
}

fn any_limits(edit rng: Rng, setting: Setting) -> DetourLimits {
  (one, other) = (rng.between(setting.low, setting.high), rng.between(setting.low, setting.high))
  if setting.kind == :mode {
    options: List<Value> = List.filled_by(setting.options.size, at => at)
    return DetourLimits { unticked: options.filter(at => at != one and at != other) }
  }

  match rng.below(3) {
    0 => DetourLimits { lowest: one }
    1 => DetourLimits { highest: one }
    else => DetourLimits { lowest: min(one, other), highest: max(one, other) }
  }
}

fn any_clause(edit rng: Rng, settings: [Setting]) -> Clause {
  locked: Size? = if rng.chance(0.25) { rng.below(settings.size) } else { none }
  conditions = List.filled_by(any_extra(edit rng), _ => any_comparison(edit rng, settings))
  needs = List.filled_by(1 + any_extra(edit rng), _ => any_comparison(edit rng, settings))
  Clause { conditions, locked, needs }
}

// Usually none, and at most three.
fn any_extra(edit rng: Rng) -> Size { [0, 0, 0, 0, 0, 1, 1, 1, 2, 3][rng.below(10)] }

fn any_comparison(edit rng: Rng, settings: [Setting]) -> Comparison {
  (setting, other) = (rng.below(settings.size), rng.below(settings.size))
  left = settings[setting]
  if left.kind == :mode {
    relation: Relation = if rng.chance(0.5) { :equal } else { :unequal }
    return Comparison { setting, relation, amount: rng.between(0, left.high) }
  }

  relation = Relation.all[rng.below(Relation.all.size)]
  right = settings[other]
  if other == setting or right.kind != left.kind {
    return Comparison { setting, relation, amount: rng.between(-3, 6) }
  }

  // An offset that only just fits the current or the desired values leaves little room to move.
  leads = [left.current - right.current, left.desired - right.desired, rng.between(-3, 3)]
  Comparison { setting, relation, other, amount: leads[rng.below(3)] + rng.between(-1, 1) }
}

test "generated problems are often hard, and have every sort of clause" {
  problems = List.filled_by(1000, seed => SmallProblem { seed: u64(seed) }.built())
  extra_writes = problems.map(
    it => model.fewest_writes(it).map(count => count - it.changes_left(it.current()).size)
  )
  expect extra_writes.count(extra => extra is none) >= 200
  expect extra_writes.count(extra => (extra else 0) >= 1) >= 150
  expect extra_writes.count(extra => (extra else 0) >= 4) >= 15

  expect problems.count(it => it.settings.any(setting => setting.kind == :mode)) >= 300
  clauses = problems.flat_map(it => it.clauses)
  expect clauses.count(it => not it.is_on) >= 100
  expect clauses.count(it => it.conditions.size > 1) >= 100
  expect clauses.count(it => it.needs.size > 1) >= 100
  expect clauses.count(it => it.locked is not none and not it.conditions.is_empty()) >= 100
}

test "generated limits often decide whether there's an order" {
  changed = List.filled_by(500, seed => SmallProblem { seed: u64(seed) }).count(small => {
    (model.fewest_writes(small.built()) is none) != (model.fewest_writes(small.fenced()) is none)
  })

  expect changed >= 30
}
