// The controller's answer to a write.
import ./clauses { Clause }
import ./meaning { differs_only_at, is_accepted, is_satisfied, is_valid }
import ./problem { Problem }
import ./settings { Value }

// The positions of the clauses that a configuration breaks.
pub fn broken_clauses(problem: Problem, values: [Value]) -> List<Size> {
  require values.size == problem.settings.size
  claim result.is_empty() == is_valid(problem, values)
  claim every at in result {
    at < problem.clauses.size and not is_satisfied(problem.clauses[at], values)
  }

  var broken = List<Size>()
  for at, clause in problem.clauses {
    if clause.is_on and clause.locked is none and not clause.holds(values) { broken.push(at) }
  }

  broken
}

fn objects(clause: Clause, setting: Size, before: [Value], after: [Value]) -> Bool {
  if not clause.is_on { return false }
  locked = clause.locked else return not clause.holds(after)
  locked == setting and after[setting] != before[setting] and not clause.holds(before)
}

pub fn accepts(problem: Problem, setting: Size, before: [Value], after: [Value]) -> Bool {
  proved require before.size == problem.settings.size and differs_only_at(setting, before, after)
  claim result == is_accepted(problem, setting, before, after)

  not problem.clauses.any(clause => objects(clause, setting, before, after))
}

// The positions of the clauses for which the controller rejects a write.
fn objections(problem: Problem, setting: Size, before: [Value], after: [Value]) -> List<Size> {
  proved require before.size == problem.settings.size and differs_only_at(setting, before, after)
  claim result.is_empty() == is_accepted(problem, setting, before, after)

  var found = List<Size>()
  for at, clause in problem.clauses {
    if objects(clause, setting, before, after) { found.push(at) }
  }

  found
}

pub fn objections_to(problem: Problem, before: [Value], setting: Size, value: Value) -> List<Size> {
  require before.size == problem.settings.size

  objections(problem, setting, before, written(before, setting, value))
}

// The configuration that a write leaves, if it's accepted.
pub fn written(before: [Value], setting: Size, value: Value) -> List<Value> {
  require setting < before.size
  claim differs_only_at(setting, before, result) and result[setting] == value

  var after: List<Value> = before
  after[setting] = value
  after
}
