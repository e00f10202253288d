// What the claims mean by a valid configuration and a workable order. None of this is compiled, and
// it calls none of the code that it's used to judge.
import ./clauses { Clause, Comparison }
import ./problem { Problem, Step }
import ./settings { Setting, Value, no_limits }

pub spec fn is_true(comparison: Comparison, values: [Value]) -> Bool {
  left = values.get(comparison.setting) else return false
  if comparison.other is some(other) and other >= values.size { return false }
  base = if comparison.other is some(other) { values[other] } else { 0 }
  excess = left - base - comparison.amount
  match comparison.relation {
    :at_most => excess <= 0
    :below => excess < 0
    :at_least => excess >= 0
    :above => excess > 0
    :equal => excess == 0
    :unequal => excess != 0
  }
}

pub spec fn is_satisfied(clause: Clause, values: [Value]) -> Bool {
  if every condition in clause.conditions { is_true(condition, values) } {
    any need in clause.needs { is_true(need, values) }
  }
}

pub spec fn compares(comparison: Comparison, setting: Int) -> Bool {
  comparison.setting == setting or (comparison.other is some(other) and other == setting)
}

// Whether a setting's name is in a clause's sentence.
pub spec fn is_named(setting: Int, clause: Clause) -> Bool {
  (clause.locked is some(locked) and locked == setting)
    or (any condition in clause.conditions { compares(condition, setting) })
    or any need in clause.needs { compares(need, setting) }
}

pub spec fn is_valid(problem: Problem, values: [Value]) -> Bool {
  every clause in problem.clauses {
    if clause.is_on and clause.locked is none { is_satisfied(clause, values) }
  }
}

pub spec fn is_unlocked(problem: Problem, setting: Int, values: [Value]) -> Bool {
  every clause in problem.clauses {
    if clause.is_on and clause.locked is some(locked) and locked == setting {
      is_satisfied(clause, values)
    }
  }
}

pub spec fn differs_only_at(setting: Int, before: [Value], after: [Value]) -> Bool {
  0 <= setting < before.size
    and after.size == before.size
    and every other in 0..before.size { other == setting or after[other] == before[other] }
}

// The settings that a clause names are the only ones that could be to blame for it.
pub proof fn only_named_settings_matter(
  clause: Clause,
  setting: Int,
  one: [Value],
  other: [Value],
) {
  require differs_only_at(setting, one, other), not is_named(setting, clause)
  claim is_satisfied(clause, one) == is_satisfied(clause, other)
}

// The controller takes one setting at a time. It rejects a write that leaves a clause broken, or
// that changes a setting while it's locked.
pub spec fn is_accepted(problem: Problem, setting: Int, before: [Value], after: [Value]) -> Bool {
  differs_only_at(setting, before, after)
    and is_valid(problem, after)
    and (after[setting] == before[setting] or is_unlocked(problem, setting, before))
}

// Whether this is one of the clauses for which the controller rejects a write.
pub spec fn rejects(clause: Clause, setting: Int, before: [Value], after: [Value]) -> Bool {
  if not clause.is_on { return false }
  locked = clause.locked else return not is_satisfied(clause, after)
  locked == setting
    and after.get(setting) != before.get(setting)
    and not is_satisfied(clause, before)
}

// A list of positions that has none twice, and is in the order of the page.
pub spec fn ascends(positions: [Size]) -> Bool {
  every later in 0..positions.size {
    every earlier in 0..later { positions[earlier] < positions[later] }
  }
}

// Whether `listed` has exactly the clauses that a configuration breaks.
pub spec fn are_broken(listed: [Size], problem: Problem, values: [Value]) -> Bool {
  ascends(listed)
    and (every at in listed { at < problem.clauses.size })
    and every at, clause in problem.clauses {
      listed.has(at)
        == (clause.is_on and clause.locked is none and not is_satisfied(clause, values))
    }
}

// Whether `listed` has exactly the clauses that reject writing `value` to a setting.
pub spec fn are_objections(
  listed: [Size],
  problem: Problem,
  before: [Value],
  setting: Int,
  value: Value,
) -> Bool {
  0 <= setting < before.size
    and ascends(listed)
    and (every at in listed { at < problem.clauses.size })
    and every at, clause in problem.clauses {
      listed.has(at) == rejects(clause, setting, before, before.with_item_at(setting, value))
    }
}

// Whether the controller accepts writing `value` to a setting.
pub spec fn can_write(problem: Problem, before: [Value], setting: Int, value: Value) -> Bool {
  0 <= setting < before.size
    and is_accepted(problem, setting, before, before.with_item_at(setting, value))
}

pub spec fn is_within_limits(setting: Setting, value: Int) -> Bool {
  (if setting.limits.lowest is some(lowest) { value >= lowest })
    and (if setting.limits.highest is some(highest) { value <= highest })
    and every option in setting.limits.unticked { value != option }
}

// Whether the engineer lets a setting pass through this value on the way.
pub spec fn may_pass(setting: Setting, value: Int) -> Bool {
  setting.may_detour and setting.low <= value <= setting.high and is_within_limits(setting, value)
}

// Whether the engineer lets this value be written.
pub spec fn is_allowed(setting: Setting, value: Int) -> Bool {
  value == setting.desired or may_pass(setting, value)
}

pub spec fn is_step(problem: Problem, before: [Value], step: Step) -> Bool {
  before.size == problem.settings.size
    and is_accepted(problem, step.setting, before, step.values)
    and is_allowed(problem.settings[step.setting], step.values[step.setting])
}

// The configuration after the first `count` steps.
pub spec fn values_after(problem: Problem, steps: [Step], count: Int) -> [Value] {
  require 0 <= count <= steps.size

  if count == 0 {
    problem.settings.map(setting => setting.current)
  } else {
    steps[count - 1].values
  }
}

pub spec fn end_of(problem: Problem, steps: [Step]) -> [Value] {
  values_after(problem, steps, steps.size)
}

pub spec fn is_path(problem: Problem, steps: [Step]) -> Bool {
  every at, step in steps { is_step(problem, values_after(problem, steps, at), step) }
}

// Every step satisfies every clause, and the last one leaves exactly the desired values.
pub spec fn is_workable(problem: Problem, steps: [Step]) -> Bool {
  is_path(problem, steps)
    and values_after(problem, steps, steps.size) == problem.settings.map(setting => setting.desired)
}

pub spec fn is_shortest(problem: Problem, steps: [Step]) -> Bool {
  every other: List<Step> {
    if is_workable(problem, other) { steps.size <= other.size }
  }
}

// How far a write is from its setting's desired value. A mode has no nearer or farther.
pub spec fn severity(problem: Problem, step: Step) -> Int {
  setting = problem.settings.get(step.setting) else return 0
  value = step.values.get(step.setting) else return 0
  if setting.kind == :mode { 0 } else { (value - setting.desired).abs() }
}

// Whether `other` is the same write, or one of the same quantity that's no farther out.
pub spec fn is_no_harsher(problem: Problem, step: Step, other: Step) -> Bool {
  is_same_write(step, other)
    or (other.setting == step.setting
      and problem.settings.get(step.setting) is some(setting)
      and setting.kind != :mode
      and severity(problem, other) <= severity(problem, step))
}

// Whether `other` writes the same settings in turn, with no value farther out.
pub spec fn is_as_mild(problem: Problem, steps: [Step], other: [Step]) -> Bool {
  other.size == steps.size and every at, step in steps { is_no_harsher(problem, step, other[at]) }
}

// The same writes wouldn't be accepted with some detours nearer and none farther.
pub spec fn is_mild(problem: Problem, steps: [Step]) -> Bool {
  every other: List<Step> {
    if is_as_mild(problem, steps, other) and is_path(problem, other) {
      every at, step in steps { severity(problem, step) <= severity(problem, other[at]) }
    }
  }
}

pub spec fn is_same_write(one: Step, other: Step) -> Bool {
  one.setting == other.setting and one.values.get(one.setting) == other.values.get(one.setting)
}

// Whether the write at `at` is the final one of the setting that's marked "Write last".
pub spec fn is_marked_write(problem: Problem, steps: [Step], at: Int) -> Bool {
  0 <= at < steps.size
    and problem.marked == steps[at].setting
    and every later in at + 1..steps.size { steps[later].setting != steps[at].setting }
}

// Where the write at `index` was, before the one at `at` was moved to `place`.
pub spec fn index_before(at: Int, place: Int, index: Int) -> Int {
  if index == place { at } else if at <= index < place { index + 1 } else { index }
}

// Whether `moved` has the write at `at` at `place`, and the other writes in the order that they
// had.
pub spec fn is_moved(at: Int, place: Int, steps: [Step], moved: [Step]) -> Bool {
  0 <= at <= place < steps.size == moved.size
    and every index, step in moved { is_same_write(steps[index_before(at, place, index)], step) }
}

// Whether the controller accepts the whole order with the write at `at` moved to `place`.
pub spec fn can_move(problem: Problem, steps: [Step], at: Int, place: Int) -> Bool {
  any moved: List<Step> {
    is_moved(at, place, steps, moved) and is_path(problem, moved)
  }
}

// Whether the marked write, if there is one, couldn't go at any later place.
pub spec fn is_marked_late(problem: Problem, steps: [Step]) -> Bool {
  every at in 0..steps.size {
    if is_marked_write(problem, steps, at) {
      every place in at + 1..steps.size { not can_move(problem, steps, at, place) }
    }
  }
}

// Whether `proposed` has the write at `at` at `place`, and the other writes in the order that they
// had, with no value farther out.
pub spec fn is_eased_move(
  problem: Problem,
  at: Int,
  place: Int,
  plain: [Step],
  proposed: [Step],
) -> Bool {
  0 <= at <= place < plain.size == proposed.size and every index, step in proposed {
    is_no_harsher(problem, plain[index_before(at, place, index)], step)
  }
}

// Whether `proposed` is what the mark should make of the order `plain`. The marked write can go no
// later in it, and is at least as late as it could have gone in `plain`.
pub spec fn honors_mark(problem: Problem, plain: [Step], proposed: [Step]) -> Bool {
  is_marked_late(problem, proposed)
    and if is_marked_late(problem, plain) {
      proposed == plain
    } else {
      any at in 0..plain.size {
        is_marked_write(problem, plain, at) and any place in at + 1..plain.size {
          is_eased_move(problem, at, place, plain, proposed)
            and every later in place + 1..plain.size { not can_move(problem, plain, at, later) }
        }
      }
    }
}

// Whether `moved` is an order with the marked write moved to the end, and is accepted in full.
pub spec fn is_accepted_move(problem: Problem, steps: [Step], moved: [Step]) -> Bool {
  is_path(problem, moved) and any at in 0..steps.size {
    is_marked_write(problem, steps, at) and is_moved(at, steps.size - 1, steps, moved)
  }
}

pub spec fn is_at_desired(problem: Problem, values: [Value], at: Int) -> Bool {
  problem.settings.get(at) is some(setting) and values.get(at) == setting.desired
}

// Whether `other` is accepted, and leaves each desired value that `steps` leave.
pub spec fn gets_as_far(problem: Problem, steps: [Step], other: [Step]) -> Bool {
  is_path(problem, other) and every at in 0..problem.settings.size {
    if is_at_desired(problem, end_of(problem, steps), at) {
      is_at_desired(problem, end_of(problem, other), at)
    }
  }
}

pub spec fn is_change(problem: Problem, at: Int) -> Bool {
  problem.settings.get(at) is some(setting) and setting.current != setting.desired
}

pub spec fn is_unmade(problem: Problem, values: [Value], at: Int) -> Bool {
  is_change(problem, at) and not is_at_desired(problem, values, at)
}

pub spec fn changes_to_make(problem: Problem, values: [Value]) -> Int {
  range_list(0, problem.settings.size).count(at => is_unmade(problem, values, at))
}

pub spec fn detours_to_undo(problem: Problem, values: [Value]) -> Int {
  range_list(0, problem.settings.size)
    .count(at => not is_change(problem, at) and not is_at_desired(problem, values, at))
}

// A configuration is closer if it has made more of the changes, or else has fewer detours to undo.
pub spec fn is_as_close(problem: Problem, one: [Value], other: [Value]) -> Bool {
  changes_to_make(problem, one) < changes_to_make(problem, other)
    or (changes_to_make(problem, one) == changes_to_make(problem, other)
      and detours_to_undo(problem, one) <= detours_to_undo(problem, other))
}

// Whether a configuration has made the change that's asked for, if one is.
pub spec fn has_made(problem: Problem, values: [Value], done: Size?) -> Bool {
  if done is some(at) { is_at_desired(problem, values, at) }
}

// No writes that the controller accepts get closer, and have made the change `done`.
pub spec fn is_closest(problem: Problem, values: [Value], done: Size?) -> Bool {
  has_made(problem, values, done) and every steps: List<Step> {
    end = end_of(problem, steps)
    if is_path(problem, steps) and has_made(problem, end, done) {
      is_as_close(problem, values, end)
    }
  }
}

// The controller rejects each desired value that's still to be written.
pub spec fn is_dead_end(problem: Problem, values: [Value]) -> Bool {
  every at, setting in problem.settings {
    is_at_desired(problem, values, at) or not can_write(problem, values, at, setting.desired)
  }
}

// Whether one more write would still fit in a List, which is true of any writes that fit in memory.
// The proof that eased writes still end at a dead end has to ask what one more write would do, so
// whatever eases them claims this.
pub spec fn can_be_extended(steps: [Step]) -> Bool { steps.size < Size.max_items() }

// Whether `steps` get as close as any that make the change `done`, and can then go no further.
pub spec fn is_best_try(problem: Problem, steps: [Step], done: Size?) -> Bool {
  is_path(problem, steps)
    and is_closest(problem, end_of(problem, steps), done)
    and is_dead_end(problem, end_of(problem, steps))
}

pub spec fn can_be_made(problem: Problem, setting: Int) -> Bool {
  any steps: List<Step> {
    is_path(problem, steps) and is_at_desired(problem, end_of(problem, steps), setting)
  }
}

// Whether `rivals` are the best tries at each change that `closest` misses and that can be made.
pub spec fn are_rivals(problem: Problem, closest: [Value], rivals: [List<Step>]) -> Bool {
  (every rival in rivals {
    any setting: Size {
      is_unmade(problem, closest, setting) and is_best_try(problem, rival, setting)
    }
  })
    and every setting: Size {
      if is_unmade(problem, closest, setting) and can_be_made(problem, setting) {
        any rival in rivals { is_best_try(problem, rival, setting) }
      }
    }
}

// Whether these are "the closest you can get" and each "Or you could write".
pub spec fn are_dead_ends(problem: Problem, closest: [Step], rivals: [List<Step>]) -> Bool {
  is_best_try(problem, closest, none) and are_rivals(problem, end_of(problem, closest), rivals)
}

pub spec fn has_order(problem: Problem) -> Bool {
  any steps: List<Step> { is_workable(problem, steps) }
}

// Whether `changed` is the problem with some choice of Detour switches.
pub spec fn differs_only_in_detours(problem: Problem, changed: Problem) -> Bool {
  changed.clauses == problem.clauses
    and changed.settings.size == problem.settings.size
    and every at, setting in changed.settings {
      setting == Setting { ..problem.settings[at], may_detour: setting.may_detour }
    }
}

// Whether `changed` is the problem with some choice of Detour switches and of limits.
pub spec fn differs_only_in_leeway(problem: Problem, changed: Problem) -> Bool {
  changed.clauses == problem.clauses
    and changed.settings.size == problem.settings.size
    and every at, setting in changed.settings {
      is_same_but_for_leeway(setting, problem.settings[at])
    }
}

spec fn is_same_but_for_leeway(one: Setting, other: Setting) -> Bool {
  Setting { ..one, may_detour: false, limits: no_limits }
    == Setting { ..other, may_detour: false, limits: no_limits }
}

// Whether `changed` is the problem with the clause at `off` switched off.
pub spec fn has_clause_off(problem: Problem, off: Int, changed: Problem) -> Bool {
  changed.settings == problem.settings
    and changed.clauses.size == problem.clauses.size
    and every at, clause in problem.clauses {
      changed.clauses[at] == Clause { ..clause, is_on: clause.is_on and at != off }
    }
}

// There's no order if just the settings in `extra` are allowed to detour as well, or any fewer.
pub spec fn are_too_few(problem: Problem, extra: [Size]) -> Bool {
  every changed: Problem {
    if differs_only_in_detours(problem, changed) and every at, setting in changed.settings {
      if setting.may_detour { problem.settings[at].may_detour or extra.has(at) }
    } {
      not has_order(changed)
    }
  }
}

// There's no order with any Detour switches and limits that give more leeway only to the `freed`.
pub spec fn are_too_few_to_free(problem: Problem, freed: [Size]) -> Bool {
  every changed: Problem {
    if differs_only_in_leeway(problem, changed) and every at, setting in changed.settings {
      freed.has(at) or every value: Value {
        if may_pass(setting, value) { may_pass(problem.settings[at], value) }
      }
    } {
      not has_order(changed)
    }
  }
}

// There's still no order with the clause at `off` switched off.
pub spec fn is_no_help(problem: Problem, off: Int) -> Bool {
  every changed: Problem {
    if has_clause_off(problem, off, changed) { not has_order(changed) }
  }
}

// No choice of Detour switches and limits gives an order, nor does switching off any one clause.
pub spec fn is_hopeless(problem: Problem) -> Bool {
  every changed: Problem {
    if differs_only_in_leeway(problem, changed)
        or any off in 0..problem.clauses.size { has_clause_off(problem, off, changed) } {
      not has_order(changed)
    }
  }
}
