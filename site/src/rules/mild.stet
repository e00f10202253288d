// Brings each detour of an order as near its setting's desired value as it can go.
//
// A range may have millions of values, but a write's fate only changes at a few of them, which are
// called its edges. So the nearest value that fits is an edge, as edges.stet proves.
import ./clauses { Clause, Comparison }
import ./controller { accepts, written }
import ./edges {
  fits, is_accepted_at, is_edge, is_next_write, nothing_is_milder, some_clause_turns, turns_near,
  values_with,
}
import ./meaning { is_allowed, is_as_mild, is_mild, is_mild_at, is_workable }
import ./problem { Problem, Step }
import ./settings { Value }

// Returns false if the trials ran out before it was settled that no detour could be milder.
pub fn make_mild(problem: Problem, edit steps: List<Step>, max_trials: Size) -> Bool {
  proved require is_workable(problem, steps)
  claim is_workable(problem, steps) and steps.size <= (old steps).size
  claim if result { is_mild(problem, steps) }
  claim if steps.size == (old steps).size { is_as_mild(problem, old steps, steps) }

  // One detour that's eased can leave room for another, so this goes round until none moves. Two
  // that each have to stay near the other can take a round for every few values in their ranges.
  var trials = 0, is_settled = false
  while not is_settled {
    is_settled = true
    var at = 0
    while at < steps.size {
      invariant if is_settled {
        at <= steps.size and every earlier in 0..at { is_mild_at(problem, steps, earlier) }
      }

      setting = problem.settings[steps[at].setting]
      if setting.kind != :mode and steps[at].value() != setting.desired {
        if trials >= max_trials { return false }
        if ease(problem, edit steps, at, edit trials) { is_settled = false }
      }

      at += 1
    }
  }

  true
}

// Gives a detour the nearest value that fits, and returns whether that's a change.
fn ease(problem: Problem, edit steps: List<Step>, at: Size, edit trials: Int) -> Bool {
  proved require is_workable(problem, steps) and at < steps.size
  proved require problem.settings[steps[at].setting].kind != :mode
  claim is_workable(problem, steps) and steps.size <= (old steps).size
  claim result or (steps == old steps and is_mild_at(problem, steps, at))
  claim if steps.size == (old steps).size { is_as_mild(problem, old steps, steps) }

  until = next_write(steps, at) else panic("a setting's last write is its desired value")
  value = milder_value(problem, steps, at, until, edit trials) else return false
  rewrite(problem, edit steps, at, until, value)
  drop_if_idle(problem, edit steps, until)
  drop_if_idle(problem, edit steps, at)
  true
}

fn next_write(steps: [Step], at: Size) -> Size? {
  require at < steps.size
  claim if result is some(until) { is_next_write(steps, at, until) }

  for later in at + 1..steps.size {
    if steps[later].setting == steps[at].setting { return later }
  }

  none
}

// The setting holds the value of the write at `at` until it's next written, at `until`.
fn milder_value(
  problem: Problem,
  steps: [Step],
  at: Size,
  until: Size,
  edit trials: Int,
) -> Value? {
  proved require is_workable(problem, steps) and is_next_write(steps, at, until)
  claim if result is some(value) {
    desired = problem.settings[steps[at].setting].desired
    fits(problem, steps, at, until, value)
      and (value - desired).abs() < (steps[at].value() - desired).abs()
  } else {
    is_mild_at(problem, steps, at)
  }

  setting = problem.settings[steps[at].setting]
  distance = (steps[at].value() - setting.desired).abs()
  nearer = edges_of(problem, steps, at, until)
    .keys()
    .filter(edge => (edge - setting.desired).abs() < distance and setting.allows(edge))
    .sorted_by(edge => (edge - setting.desired).abs())

  // Finding the edges is about as much work as trying each write that they're taken from.
  trials += until - at
  prove every edge: Value {
    if is_edge(problem, steps, at, until, edge)
        and is_allowed(setting, edge)
        and (edge - setting.desired).abs() < distance {
      nearer.has(edge)
    }
  }

  for done, edge in nearer {
    invariant every earlier in 0..done { not fits(problem, steps, at, until, nearer[earlier]) }

    if is_accepted_with(problem, steps, at, until, edge, edit trials) { return edge }
  }

  proof nothing_is_milder(problem, steps, at, until)
  none
}

fn edges_of(problem: Problem, steps: [Step], at: Size, until: Size) -> Set<Value> {
  proved require is_workable(problem, steps) and is_next_write(steps, at, until)
  claim every value: Value {
    if is_edge(problem, steps, at, until, value) { result.has(value) }
  }

  moved = steps[at].setting
  setting = problem.settings[moved]
  var edges = Set.of([
    setting.desired,
    setting.limits.lowest else setting.low,
    setting.limits.highest else setting.high,
    problem.after(steps[..at])[moved],
    steps[until].value(),
  ])

  spec ends = edges
  for during in at..until {
    invariant every end in ends { edges.has(end) }
    invariant every earlier in at..during {
      every value: Value {
        if some_clause_turns(problem, moved, steps[earlier].values, value) { edges.has(value) }
      }
    }

    add_turns(edit edges, problem, moved, steps[during].values)
  }

  edges
}

// Adds the values of a setting at or beside which a comparison turns.
fn add_turns(edit edges: Set<Value>, problem: Problem, setting: Size, values: [Value]) {
  claim every edge in old edges { edges.has(edge) }
  claim every value: Value {
    if some_clause_turns(problem, setting, values, value) { edges.has(value) }
  }

  for clause in problem.clauses {
    if clause.is_on { add_clause_turns(edit edges, clause, setting, values) }
  }
}

fn add_clause_turns(edit edges: Set<Value>, clause: Clause, setting: Size, values: [Value]) {
  claim every edge in old edges { edges.has(edge) }
  claim every value: Value {
    if turns_near(clause, setting, values, value) { edges.has(value) }
  }

  for need in clause.needs { add_turn(edit edges, need, setting, values) }
  for condition in clause.conditions { add_turn(edit edges, condition, setting, values) }
}

fn add_turn(edit edges: Set<Value>, comparison: Comparison, setting: Size, values: [Value]) {
  turn: Int = if comparison.setting == setting {
    if comparison.other is some(other) {
      values[other] + comparison.amount
    } else {
      comparison.amount
    }
  } else if comparison.other == setting {
    values[comparison.setting] - comparison.amount
  } else {
    return
  }

  for near in turn - 1..=turn + 1 {
    if Value.of(near) is some(edge) { edges.add(edge) }
  }
}

// Tries the writes from `at` to `until`, with another value for the first of them.
fn is_accepted_with(
  problem: Problem,
  steps: [Step],
  at: Size,
  until: Size,
  value: Value,
  edit trials: Int,
) -> Bool {
  proved require is_workable(problem, steps) and is_next_write(steps, at, until)
  proved require problem.settings[steps[at].setting].allows(value)
  claim result == fits(problem, steps, at, until, value)

  setting = steps[at].setting
  var before = problem.after(steps[..at])
  for during in at..=until {
    invariant before == values_with(problem, steps, at, until, value, during)
    invariant every earlier in at..during {
      is_accepted_at(problem, steps, at, until, value, earlier)
    }

    step = steps[during]
    after = written(step.values, setting, if during < until { value } else { step.value() })
    prove after == values_with(problem, steps, at, until, value, during + 1)
    trials += 1
    if not accepts(problem, step.setting, before, after) { return false }
    before = after
  }

  true
}

fn rewrite(problem: Problem, edit steps: List<Step>, at: Size, until: Size, value: Value) {
  proved require is_workable(problem, steps) and is_next_write(steps, at, until)
  proved require fits(problem, steps, at, until, value)
  claim is_workable(problem, steps) and steps.size == (old steps).size

  setting = steps[at].setting
  for during in at..until { steps[during].values[setting] = value }
}

// In an order that isn't a shortest one, easing a detour can leave a write that changes nothing.
fn drop_if_idle(problem: Problem, edit steps: List<Step>, at: Size) {
  proved require is_workable(problem, steps) and at < steps.size
  claim is_workable(problem, steps) and (old steps).size - 1 <= steps.size <= (old steps).size

  if steps[at].values == problem.after(steps[..at]) { _ = steps.remove(at) }
}
