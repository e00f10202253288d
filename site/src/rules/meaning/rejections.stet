// What the claims mean by the clauses that are to blame for a rejected write or for invalid values.
import ../clauses { Clause, Comparison }
import ../meaning { differs_only_at, is_accepted, is_satisfied }
import ../problem { Problem }
import ../settings { Value }

pub spec fn compares(comparison: Comparison, setting: Int) -> Bool {
  comparison.setting == setting or (comparison.other is some(other) and other == setting)
}

// Whether a setting's name is in a clause's sentence.
pub spec fn is_named(setting: Int, clause: Clause) -> Bool {
  (clause.locked is some(locked) and locked == setting)
    or (any condition in clause.conditions { compares(condition, setting) })
    or any need in clause.needs { compares(need, setting) }
}

// The settings that a clause names are the only ones that could be to blame for it.
pub proof fn only_named_settings_matter(
  clause: Clause,
  setting: Int,
  one: [Value],
  other: [Value],
) {
  require differs_only_at(setting, one, other), not is_named(setting, clause)
  claim is_satisfied(clause, one) == is_satisfied(clause, other)
}

// Whether this is one of the clauses for which the controller rejects a write.
pub spec fn rejects(clause: Clause, setting: Int, before: [Value], after: [Value]) -> Bool {
  if not clause.is_on { return false }
  locked = clause.locked else return not is_satisfied(clause, after)
  locked == setting
    and after.get(setting) != before.get(setting)
    and not is_satisfied(clause, before)
}

// Whether the controller accepts writing `value` to a setting.
pub spec fn can_write(problem: Problem, before: [Value], setting: Int, value: Value) -> Bool {
  0 <= setting < before.size
    and is_accepted(problem, setting, before, before.with_item_at(setting, value))
}

// A list of positions that has none twice, and is in the order of the page.
pub spec fn ascends(positions: [Size]) -> Bool {
  every later in 0..positions.size {
    every earlier in 0..later { positions[earlier] < positions[later] }
  }
}

// Whether `listed` has exactly the clauses that a configuration breaks.
pub spec fn are_broken(listed: [Size], problem: Problem, values: [Value]) -> Bool {
  ascends(listed)
    and (every at in listed { at < problem.clauses.size })
    and every at, clause in problem.clauses {
      listed.has(at)
        == (clause.is_on and clause.locked is none and not is_satisfied(clause, values))
    }
}

// Whether `listed` has exactly the clauses that reject writing `value` to a setting.
pub spec fn are_objections(
  listed: [Size],
  problem: Problem,
  before: [Value],
  setting: Int,
  value: Value,
) -> Bool {
  0 <= setting < before.size
    and ascends(listed)
    and (every at in listed { at < problem.clauses.size })
    and every at, clause in problem.clauses {
      listed.has(at) == rejects(clause, setting, before, before.with_item_at(setting, value))
    }
}
