// The controller's answer to a write.
import ./clauses { Clause }
import ./meaning { differs_only_at, is_accepted, is_valid }
import ./meaning/rejections { are_broken, are_objections, can_write }
import ./problem { Problem }
import ./settings { Value }

// The positions of the clauses that a configuration breaks.
pub fn broken_clauses(problem: Problem, values: [Value]) -> List<Size> {
  require values.size == problem.settings.size
  claim result.is_empty() == is_valid(problem, values)
  claim are_broken(result, problem, values)

  var broken = List<Size>()
  for at, clause in problem.clauses {
    if clause.is_on and clause.locked is none and not clause.holds(values) { broken.push(at) }
  }

  broken
}

fn objects(clause: Clause, setting: Size, before: [Value], after: [Value]) -> Bool {
  if not clause.is_on { return false }
  locked = clause.locked else return not clause.holds(after)
  locked == setting and after[setting] != before[setting] and not clause.holds(before)
}

pub fn accepts(problem: Problem, setting: Size, before: [Value], after: [Value]) -> Bool {
  proved require before.size == problem.settings.size and differs_only_at(setting, before, after)
  claim result == is_accepted(problem, setting, before, after)

  not problem.clauses.any(clause => objects(clause, setting, before, after))
}

// The positions of the clauses for which the controller rejects a write.
pub fn objections_to(problem: Problem, before: [Value], setting: Size, value: Value) -> List<Size> {
  require setting < before.size == problem.settings.size
  claim result.is_empty() == can_write(problem, before, setting, value)
  claim are_objections(result, problem, before, setting, value)

  after = written(before, setting, value)
  var found = List<Size>()
  for at, clause in problem.clauses {
    if objects(clause, setting, before, after) { found.push(at) }
  }

  found
}

// The configuration that a write leaves, if it's accepted.
pub fn written(before: [Value], setting: Size, value: Value) -> List<Value> {
  require setting < before.size
  claim differs_only_at(setting, before, result) and result[setting] == value

  var after: List<Value> = before
  after[setting] = value
  after
}
