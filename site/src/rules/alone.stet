// The first pass of making writes mild, which eases one detour at a time.
//
// A write's fate only changes at a few values, which are called its edges, so just those are tried.
// It's proved that the writes stay accepted and get no harsher, but not that the edges are
// complete. One that's missed only leaves more for together.stet, which settles every value.
import ./clauses { Clause, Comparison }
import ./controller { accepts, written }
import ./idle { drop_idle_writes }
import ./meaning { is_accepted, is_allowed, is_path, values_after }
import ./meaning/mildness { gets_as_far, is_as_mild }
import ./problem { Problem, Step }
import ./settings { Value }

pub fn ease_alone(problem: Problem, edit steps: List<Step>, max_trials: Size) {
  proved require is_path(problem, steps)
  claim gets_as_far(problem, old steps, steps) and steps.size <= (old steps).size
  claim if steps.size == (old steps).size { is_as_mild(problem, old steps, steps) }

  // One detour that's eased can leave room for another, so this goes round until none moves. Two
  // that each have to stay near the other can take a round for every few values in their ranges.
  var trials = 0, has_moved = true
  while has_moved {
    has_moved = false
    var at = 0
    while at < steps.size {
      setting = problem.settings[steps[at].setting]
      if setting.kind != :mode and steps[at].value() != setting.desired {
        if trials >= max_trials { return }
        if ease(problem, edit steps, at, edit trials) { has_moved = true }
      }

      at += 1
    }
  }
}

// Whether the setting that's written at `at` is next written at `until`. That's the end of the
// steps for a detour that's never undone.
spec fn is_next_write(steps: [Step], at: Int, until: Int) -> Bool {
  0 <= at < until <= steps.size
    and (until == steps.size or steps[until].setting == steps[at].setting)
    and every between in at + 1..until { steps[between].setting != steps[at].setting }
}

// The configuration after the first `count` steps, if the write at `at` had another value.
spec fn values_with(
  problem: Problem,
  steps: [Step],
  at: Int,
  until: Int,
  value: Value,
  count: Int,
) -> [Value] {
  require is_path(problem, steps), is_next_write(steps, at, until), 0 <= count <= steps.size

  values = values_after(problem, steps, count)
  if at < count <= until { values.with_item_at(steps[at].setting, value) } else { values }
}

// Whether the controller would then accept the write at `during`.
spec fn is_accepted_at(
  problem: Problem,
  steps: [Step],
  at: Int,
  until: Int,
  value: Value,
  during: Int,
) -> Bool {
  require is_path(problem, steps), is_next_write(steps, at, until), at <= during < steps.size

  is_accepted(
    problem,
    steps[during].setting,
    values_with(problem, steps, at, until, value, during),
    values_with(problem, steps, at, until, value, during + 1),
  )
}

// Whether the write at `at` could have this value instead.
spec fn fits(problem: Problem, steps: [Step], at: Int, until: Int, value: Value) -> Bool {
  require is_path(problem, steps), is_next_write(steps, at, until)

  is_allowed(problem.settings[steps[at].setting], value)
    and every during in at..min(until + 1, steps.size) {
      is_accepted_at(problem, steps, at, until, value, during)
    }
}

// Gives a detour the nearest value that fits, and returns whether that's a change.
fn ease(problem: Problem, edit steps: List<Step>, at: Size, edit trials: Int) -> Bool {
  proved require is_path(problem, steps) and at < steps.size
  proved require problem.settings[steps[at].setting].kind != :mode
  proved require steps[at].value() != problem.settings[steps[at].setting].desired
  claim gets_as_far(problem, old steps, steps) and steps.size <= (old steps).size
  claim if steps.size == (old steps).size { is_as_mild(problem, old steps, steps) }

  until = next_write(steps, at)
  value = milder_value(problem, steps, at, until, edit trials) else return false
  rewrite(problem, edit steps, at, until, value)

  // This can't wait for the second pass, since an idle write changes how later detours are eased.
  drop_idle_writes(problem, edit steps, at, min(until + 1, steps.size))
  true
}

fn next_write(steps: [Step], at: Size) -> Size {
  require at < steps.size
  claim is_next_write(steps, at, result)

  for later in at + 1..steps.size {
    if steps[later].setting == steps[at].setting { return later }
  }

  steps.size
}

// The setting holds the value of the write at `at` until it's next written, at `until`.
fn milder_value(
  problem: Problem,
  steps: [Step],
  at: Size,
  until: Size,
  edit trials: Int,
) -> Value? {
  proved require is_path(problem, steps) and is_next_write(steps, at, until)
  claim if result is some(value) {
    desired = problem.settings[steps[at].setting].desired
    fits(problem, steps, at, until, value)
      and (value - desired).abs() < (steps[at].value() - desired).abs()
  }

  setting = problem.settings[steps[at].setting]
  distance = (steps[at].value() - setting.desired).abs()
  nearer = edges_of(problem, steps, at, until)
    .keys()
    .filter(edge => (edge - setting.desired).abs() < distance and setting.allows(edge))
    .sorted_by(edge => (edge - setting.desired).abs())

  // Finding the edges is about as much work as trying each write that they're taken from.
  trials += until - at
  for edge in nearer {
    if is_accepted_with(problem, steps, at, until, edge, edit trials) { return edge }
  }

  none
}

// The values before and after are edges, since a lock doesn't mind a write that changes nothing.
fn edges_of(problem: Problem, steps: [Step], at: Size, until: Size) -> Set<Value> {
  moved = steps[at].setting
  setting = problem.settings[moved]
  var edges = Set.of([
    setting.desired,
    setting.limits.lowest else setting.low,
    setting.limits.highest else setting.high,
    problem.after(steps[..at])[moved],
  ])

  if until < steps.size { edges.add(steps[until].value()) }
  for step in steps[at..until] { add_turns(edit edges, problem, moved, step.values) }

  edges
}

// Adds the values of a setting at or beside which a comparison turns.
fn add_turns(edit edges: Set<Value>, problem: Problem, setting: Size, values: [Value]) {
  for clause in problem.clauses {
    if clause.is_on { add_clause_turns(edit edges, clause, setting, values) }
  }
}

fn add_clause_turns(edit edges: Set<Value>, clause: Clause, setting: Size, values: [Value]) {
  for need in clause.needs { add_turn(edit edges, need, setting, values) }
  for condition in clause.conditions { add_turn(edit edges, condition, setting, values) }
}

fn add_turn(edit edges: Set<Value>, comparison: Comparison, setting: Size, values: [Value]) {
  turn: Int = if comparison.setting == setting {
    if comparison.other is some(other) {
      values[other] + comparison.amount
    } else {
      comparison.amount
    }
  } else if comparison.other == setting {
    values[comparison.setting] - comparison.amount
  } else {
    return
  }

  for near in turn - 1..=turn + 1 {
    if Value.of(near) is some(edge) { edges.add(edge) }
  }
}

// Tries the writes from `at` to `until`, with another value for the first of them.
fn is_accepted_with(
  problem: Problem,
  steps: [Step],
  at: Size,
  until: Size,
  value: Value,
  edit trials: Int,
) -> Bool {
  proved require is_path(problem, steps) and is_next_write(steps, at, until)
  proved require problem.settings[steps[at].setting].allows(value)
  claim result == fits(problem, steps, at, until, value)

  setting = steps[at].setting
  var before = problem.after(steps[..at])
  for during in at..min(until + 1, steps.size) {
    invariant before == values_with(problem, steps, at, until, value, during)
    invariant every earlier in at..during {
      is_accepted_at(problem, steps, at, until, value, earlier)
    }

    step = steps[during]
    after = written(step.values, setting, if during < until { value } else { step.value() })
    prove after == values_with(problem, steps, at, until, value, during + 1)
    trials += 1
    if not accepts(problem, step.setting, before, after) { return false }
    before = after
  }

  true
}

fn rewrite(problem: Problem, edit steps: List<Step>, at: Size, until: Size, value: Value) {
  proved require is_path(problem, steps) and is_next_write(steps, at, until)
  proved require fits(problem, steps, at, until, value)
  proved require steps[at].value() != problem.settings[steps[at].setting].desired
  claim gets_as_far(problem, old steps, steps) and steps.size == (old steps).size

  setting = steps[at].setting
  for during in at..until { steps[during].values[setting] = value }
  prove every during in at..until {
    (old steps)[during].values[setting] == (old steps)[at].values[setting]
  }
}
