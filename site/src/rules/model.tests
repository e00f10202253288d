// A slow, plain controller for tests to compare with. It's written from the README, and calls none
// of the code that it's used to judge.
import ./clauses { Clause, Comparison }
import ./problem { Problem }
import ./settings { Setting, Value }

fn is_true(comparison: Comparison, values: [Value]) -> Bool {
  base = if comparison.other is some(other) { values[other] } else { 0 }
  excess = values[comparison.setting] - base - comparison.amount
  if excess < 0 { return comparison.relation is :below | :at_most | :unequal }
  if excess > 0 { return comparison.relation is :above | :at_least | :unequal }
  comparison.relation is :at_most | :at_least | :equal
}

pub fn holds(clause: Clause, values: [Value]) -> Bool {
  clause.conditions.any(it => not is_true(it, values))
    or clause.needs.any(it => is_true(it, values))
}

pub fn with_value(values: [Value], setting: Size, value: Value) -> List<Value> {
  values[..setting] + [value] + values[setting + 1..]
}

pub fn rejects(clause: Clause, before: [Value], after: [Value]) -> Bool {
  clause.is_on and match clause.locked {
    some(locked) => before[locked] != after[locked] and not holds(clause, before)
    none => not holds(clause, after)
  }
}

// The positions of the clauses that reject a write.
pub fn rejecting(problem: Problem, before: [Value], setting: Size, value: Value) -> List<Size> {
  after = with_value(before, setting, value)
  var found = List<Size>()
  for at, clause in problem.clauses {
    if rejects(clause, before, after) { found.push(at) }
  }

  found
}

pub fn breaks_limits(setting: Setting, value: Value) -> Bool {
  if setting.kind == :mode { return setting.limits.unticked.has(value) }
  (setting.limits.lowest is some(lowest) and value < lowest)
    or (setting.limits.highest is some(highest) and value > highest)
}

pub fn allowed_values(setting: Setting) -> List<Value> {
  if not setting.may_detour { return [setting.desired] }
  range: List<Value> = List.filled_by(setting.high - setting.low + 1, above => setting.low + above)
  range.filter(value => value == setting.desired or not breaks_limits(setting, value))
}

// Every configuration that allowed writes can reach, with the fewest writes that do.
pub fn reachable(problem: Problem) -> Map<List<Value>, Int> {
  start = problem.settings.map(setting => setting.current)
  var counts = Map<List<Value>, Int>(), waiting = Deque<List<Value>>()
  counts[start] = 0
  waiting.push_back(start)
  while waiting.pop_front() is some(before) {
    for at, setting in problem.settings {
      for value in allowed_values(setting) {
        after = with_value(before, at, value)
        if not counts.has(after) and rejecting(problem, before, at, value).is_empty() {
          counts[after] = counts[before] + 1
          waiting.push_back(after)
        }
      }
    }
  }

  counts
}

pub fn fewest_writes(problem: Problem) -> Int? {
  reachable(problem).get(problem.settings.map(setting => setting.desired))
}

// Whether the controller accepts each of some writes, which are all ones that she allows.
pub fn accepts_all(problem: Problem, writes: [(Size, Value)]) -> Bool {
  var values: List<Value> = problem.settings.map(setting => setting.current)
  for (at, value) in writes {
    if not allowed_values(problem.settings[at]).has(value) { return false }
    if not rejecting(problem, values, at, value).is_empty() { return false }
    values[at] = value
  }

  true
}

// Whether the same writes would be accepted with some values nearer to the desired ones, and none
// farther. It follows every choice of values, and notes for each whether any has been nearer.
pub fn could_be_milder(problem: Problem, writes: [(Size, Value)]) -> Bool {
  var reached = Set<(List<Value>, Bool)>()
  reached.add((problem.settings.map(setting => setting.current), false))
  for (at, value) in writes {
    setting = problem.settings[at]
    distance = (value - setting.desired).abs()
    choices = allowed_values(setting).filter(other => {
      if setting.kind == :mode {
        other == value
      } else {
        (other - setting.desired).abs() <= distance
      }
    })

    var next = Set<(List<Value>, Bool)>()
    for (before, was_nearer) in reached {
      for other in choices {
        if not rejecting(problem, before, at, other).is_empty() { continue }
        is_nearer = was_nearer or (other - setting.desired).abs() < distance
        next.add((with_value(before, at, other), is_nearer))
      }
    }

    reached = next
  }

  reached.keys().any(((_, is_nearer)) => is_nearer)
}

pub fn marked_place(problem: Problem, writes: [(Size, Value)]) -> Size? {
  writes.find_last_where(write => problem.marked == write.0)
}

// The same writes with the marked setting's final one at a place, whether or not that's accepted.
pub fn with_marked_at(
  problem: Problem,
  writes: [(Size, Value)],
  place: Size,
) -> List<(Size, Value)> {
  var moved: List<(Size, Value)> = writes
  final = moved.remove(marked_place(problem, writes) else return writes)
  moved.insert(place, final)
  moved
}

// The same with it at the latest place at which they're all accepted.
pub fn with_marked_late(problem: Problem, writes: [(Size, Value)]) -> List<(Size, Value)> {
  for place in reverse 0..writes.size {
    moved = with_marked_at(problem, writes, place)
    if accepts_all(problem, moved) { return moved }
  }

  writes
}
